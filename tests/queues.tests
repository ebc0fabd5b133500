// How often a steady queue is split, with the default options.

import hotranges { Options, Splitter }
import random
import ./helpers { confirm_all, defaults }

// In each window, the consumer reads `pace` keys, and the producer writes those that are `backlog`
// further on. If `scans` isn't 0, the consumer reads them by that many scans, at the window's end.
// With a direction of -1, every key is negated.
data Queue { backlog: Int, read: Int, write: Int, scans: Int = 0, pace: Int, direction: Int = 1 }

// Confirms every proposal, and counts the splits.
fn Queue.splits(self, seed: Int, windows: Int) -> Int {
  var splitter = Splitter<Int>.new(Options { ..defaults, seed }), splits = 0
  for window in 0..windows {
    for key in @pace * window..@pace * (window + 1) {
      if @scans == 0 { splitter.record(@direction * key, @read) }
      splitter.record(@direction * (key + @backlog), @write)
    }

    for scan in 0..@scans {
      size = @pace / @scans
      first = @pace * window + size * scan
      start = if @direction > 0 { first } else { 1 - first - size }
      splitter.record_scan(start, start + size, @read * size)
    }

    splitter.end_window(1s)
    splits += confirm_all(edit splitter).count(each => each.action == :split)
  }

  splits
}

test "a queue that's three and a half windows behind is split once at most" {
  (read, write, scans) = each((2, 3, 0), (1, 1, 0), (1, 1, 1), (2, 3, 1))
  queue = Queue { backlog: 5250, read, write, scans, pace: 1500 }
  for seed in 0..100 {
    expect queue.splits(seed, if seed == 0 { 300 } else { 20 }) <= 1
  }
}

// These weigh under 128 in a window, so their samples are whole, and the answer is exact.
test "nor is any queue that's up to that far behind, however it's read and written" (seed: Int) {
  var rng = random.new(seed)
  (read, write) = each((1, 1), (2, 3), (1, 2), (2, 5), (1, 3), (3, 1))
  pace = 127 / (read + write) / 6 * 6
  queue = Queue {
    backlog: [7 * pace / 2 - rng.below(3), rng.below(7 * pace / 2)][rng.below(2)],
    read,
    write,
    scans: rng.below(4),
    pace,
    direction: [1, -1][rng.below(2)],
  }

  expect queue.splits(seed, 20) <= 1
}

test "a queue that's ten windows behind goes on being split, however it's read and written" {
  (read, write, scans) = each((2, 3, 0), (1, 1, 0), (1, 1, 1), (2, 3, 1))
  queue = Queue { backlog: 15_000, read, write, scans, pace: 1500, direction: each(1, -1) }
  expect queue.splits(0, 200) >= 15
}

// Reports a window's traffic of a queue that's three windows behind.
fn record_short_queue(edit splitter: Splitter<Int>, window: Int) {
  for key in 150 * window..150 * (window + 1) {
    splitter.record(key, weight: 10)
    splitter.record(key + 450, weight: 10)
  }
}

test "a queue that has no room stays at the limit, though its split would be useless" {
  var splitter = Splitter<Int>.new(Options { ..defaults, max_ranges: 1 })
  for window in 0..30 {
    record_short_queue(edit splitter, window)
    splitter.end_window(1s)
    expect splitter.range_of(0).status == if window < 2 { :busy } else { :at_limit }
  }
}

test "scans of everything can keep a queue's useless splits from failing" {
  (scan_weight, expected) = each((300, 1), (500, 33))
  var splitter = Splitter<Int>.new(defaults), splits = 0
  for window in 0..100 {
    record_short_queue(edit splitter, window)
    splitter.record_scan(none, none, scan_weight)
    splitter.end_window(1s)
    splits += confirm_all(edit splitter).count(each => each.action == :split)
  }

  expect splits == expected
}
