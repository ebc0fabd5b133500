// Queues, whose producer and consumer are two tails with a steady backlog between them.

import hotranges { Options, Proposal, Splitter }
import random
import ./helpers { defaults, only_proposal, options, run, setting_apart }
import ./workloads { Queue }

fn splits_of(queue: Queue, settings: Options, windows: Int) -> List<Proposal<Int>> {
  var splitter = Splitter<Int>.new(settings)
  queue.splits(edit splitter, windows)
}

test "a queue is a tail, and isn't split, when its consumer is two windows behind its producer" {
  var splitter = Splitter<Int>.new(Options { ..options, seed: each(0..10) })
  for window in 0..10 {
    run(edit splitter, 1, 500, n => 500 * window + n - n % 2 * 1000)
    expect splitter.proposals().is_empty()
    expect window < 2 or splitter.range_of(0).status == :unsplittable(:advancing_tail)
  }
}

test "a queue's consumer is split from its producer, with the backlog on the consumer's side" {
  var splitter = Splitter<Int>.new(Options { ..options, seed: each(0..10) })
  run(edit splitter, 3, 1000, n => if n % 5 < 3 { n } else { 1_000_000 + n })
  expect only_proposal(splitter).at >= 1_000_000
}

// At four windows, some other seeds split it again.
test "with the default seed, a queue three or four windows behind is split once, then called a tail" {
  var splitter = Splitter<Int>.new(defaults)
  expect Queue { backlog: each(4500, 5250, 6000) }.splits(edit splitter, 200).size == 1
  expect splitter.range_of(Int.max_value()).status == :unsplittable(:advancing_tail)
}

test "a queue that's three and a half windows behind is split once at most" {
  (read_weight, write_weight, scans) = each((2, 3, 0), (1, 1, 0), (1, 1, 1), (2, 3, 1))
  queue = Queue { backlog: 5250, read_weight, write_weight, scans }
  for seed in 0..100 {
    expect splits_of(queue, Options { ..defaults, seed }, if seed == 0 { 300 } else { 20 }).size
      <= 1
  }
}

// These weigh under 128 in a window, so their samples are whole, and the answer is exact.
test "nor is any queue that's up to that far behind, however it's read and written" (seed: Int) {
  var rng = random.new(seed)
  (read_weight, write_weight) = each((1, 1), (2, 3), (1, 2), (2, 5), (1, 3), (3, 1))
  pace = 127 / (read_weight + write_weight) / 6 * 6
  queue = Queue {
    backlog: [7 * pace / 2 - rng.below(3), rng.below(7 * pace / 2)][rng.below(2)],
    read_weight,
    write_weight,
    scans: rng.below(4),
    pace,
    direction: [1, -1][rng.below(2)],
  }

  expect splits_of(queue, Options { ..defaults, seed }, 20).size <= 1
}

test "a queue that's ten windows behind goes on being split, however it's read and written" {
  (read_weight, write_weight, scans) = each((2, 3, 0), (1, 1, 0), (1, 1, 1), (2, 3, 1))
  queue = Queue { backlog: 15_000, read_weight, write_weight, scans, direction: each(1, -1) }
  expect splits_of(queue, defaults, 200).size >= 15
}

const three_behind = Queue { backlog: 450, pace: 150, read_weight: 10, write_weight: 10 }

test "a queue that has no room stays at the limit, though its split would be useless" {
  var splitter = Splitter<Int>.new(Options { ..defaults, max_ranges: 1 })
  for window in 1..=30 {
    three_behind.run(edit splitter, window)
    expect splitter.range_of(0).status == if window < 3 { :busy } else { :at_limit }
  }
}

test "scans of everything can keep a queue's useless splits from failing" {
  (full_scan_weight, expected) = each((300, 1), (500, 33))
  expect splits_of(Queue { ..three_behind, full_scan_weight }, defaults, 100).size == expected
}

test "with the default seed, set_apart_load adds no split to a queue three or four windows behind" {
  expect splits_of(Queue { backlog: 4500 }, setting_apart, 200).map(each => each.set_apart is none)
    == [true]
  splits = splits_of(Queue { backlog: 6000 }, setting_apart, 200)
  expect splits.size <= 1 and splits.all(each => each.set_apart is none)
}

test "no queue that's up to four windows behind is split any differently with it" (seed: Int) {
  var rng = random.new(seed)
  keys = [1, 2, 30, 200][rng.below(4)]
  queue = Queue {
    backlog: [4 * keys, rng.below(4 * keys)][rng.below(2)],
    direction: [1, -1][rng.below(2)],
    pace: keys,
    write_weight: [1, 5, 1000][rng.below(3)],
    read_weight: [1, 5, 1000][rng.below(3)],
  }

  unset = Options { busy_load: 1, quiet_load: 1, busy_windows: 3 + rng.below(4), seed }
  expect splits_of(queue, Options { ..unset, set_apart_load: 1 }, 40) == splits_of(queue, unset, 40)
}

test "a reader that trails a tail by more than a count is parted from it" {
  (busy_windows, lag) = each((3, 5), (4, 5), (10, 11))
  queue = Queue { backlog: lag * 1500, direction: each(1, -1), write_weight: 20 }
  splits = splits_of(queue, Options { ..setting_apart, busy_windows }, 2 * busy_windows + 2)
  expect splits.map(each => each.set_apart?.obstacle == :advancing_tail) == [true]
}

test "a queue is parted from the keys behind it, though its consumer is among them at first" {
  var splitter = Splitter<Int>.new(Options { ..setting_apart, seed: each(0..3) })
  queue = Queue { backlog: each(1, 2) * 2700, pace: 2700, direction: each(1, -1) }
  for window in 1..=6 {
    for key in -300..0 { splitter.record(queue.direction * key) }
    queue.run(edit splitter, window)
  }

  expect only_proposal(splitter).set_apart?.obstacle == :advancing_tail
}
