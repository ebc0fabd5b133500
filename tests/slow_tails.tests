// Tails whose key only moves every few windows.

import hotranges { Options, Proposal, Splitter }
import random
import ./helpers { full_splitter, make_room, only_proposal, setting_apart }
import ./workloads { Tail }

// Each window takes just one of its keys, so that key is heavy.
const slow = Tail { weight: 2700 }

test "a key that moves on every few windows is parted from the keys behind it" {
  (direction, pace) = (each(1, -1), each(1..11))
  for seed in 0..100 {
    var splitter = Splitter<Int>.new(Options { ..setting_apart, seed })
    for window in 1..=30 {
      Tail { ..slow, direction }.run_from(edit splitter, 10_000 + window / pace, count: 1)
      if not splitter.proposals().is_empty() { break }
    }

    proposal = only_proposal(splitter)
    side = proposal.set_apart?.side else panic("it's an ordinary split")
    moves = [0, 299, 10_000 + proposal.window / pace].map(key => {
      (direction * key < proposal.at) == (side == :below)
    })

    expect moves == [true, true, false]
  }
}

test "with no other traffic, it's never split" {
  (direction, pace) = (each(1, -1), each(1..11))
  var splitter = Splitter<Int>.new(Options { ..setting_apart, seed: each(0..3) })
  for window in 1..=200 {
    Tail { ..slow, direction, behind: 0 }.run_from(edit splitter, 10_000 + window / pace, count: 1)
    expect splitter.proposals().is_empty()
  }
}

// A window is this many ticks of the clock that the heavy key follows.
const ticks = 10

test "whatever its pace, a key with most of the load is set apart, unless it's alone" (seed: Int) {
  var rng = random.new(seed)
  options = Options {
    ..setting_apart,
    busy_windows: [3, 3, 4, 6, 10][rng.below(5)],
    sample_size: [128, 1000][rng.below(2)],
    seed,
  }

  // The key may move partway through a window, and needn't rest for a whole number of them.
  period = [ticks * (1 + rng.below(25)), 5 + rng.below(8 * ticks)][rng.below(2)]
  phase = [0, rng.below(period)][rng.below(2)]
  (direction, stride) = ([1, -1][rng.below(2)], [1, 60][rng.below(2)])
  (behind, ahead, weight) = each((0, 0, 100), (100, 0, 90), (100, 0, 100_000_000), (100, 100, 45))

  var splitter = Splitter<Int>.new(options)
  for window in 0..4 * period / ticks + 3 * options.busy_windows + 10 {
    keys = List.filled_by(ticks, tick => 10_000 + (ticks * window + tick + phase) / period * stride)
    for key in keys {
      splitter.record(direction * key, weight)
      splitter.record(0, behind / ticks)
      splitter.record(direction * 9_000_000, ahead / ticks)
    }

    splitter.end_window(1s)
    proposal = splitter.proposals().first() else continue
    side = proposal.set_apart?.side else panic("it's an ordinary split")
    moved = keys.count(key => (direction * key < proposal.at) == (side == :below))
    expect behind > 0 and 2 * moved < ticks
    return
  }

  expect behind == 0
}

// Runs a window for each of these heavy keys, and returns the first proposal.
fn first_proposal(heavy_keys: [Int], direction: Int) -> Proposal<Int>? {
  var splitter = Splitter<Int>.new(Options { ..setting_apart, seed: each(0..3) })
  for key in heavy_keys {
    Tail { ..slow, direction }.run_from(edit splitter, 10_000 + key, count: 1)
    if not splitter.proposals().is_empty() { return only_proposal(splitter) }
  }

  none
}

test "a slow tail that comes to rest is set apart as a hot key, and no later than any other" {
  proposal = first_proposal([0, 0, 0, 1, 1, 2, 2, 2, 2, 2], 1) else panic("nothing was proposed")
  expect proposal.at == 10_002 and proposal.set_apart?.obstacle == :hot_key(10_002)
}

test "a key that moves back and forth isn't a slow tail" {
  (rest, places) = (each(2, 3, 4), each(2, 3))
  expect first_proposal(List.filled_by(100, at => at / rest % places), each(1, -1)) is none
}

test "a slow tail that starts over is set apart at a key that it has passed since" {
  direction = each(1, -1)
  restart = each(6..10)
  keys = List.filled_by(30, at => if at < restart { 500 + at / 2 } else { at / 2 })
  proposal = first_proposal(keys, direction) else panic("nothing was proposed")
  expect 10_000 <= direction * proposal.at < 10_000 + keys[proposal.window - 1]
}

test "a slow tail is set apart from behind a scan that stays where it is" {
  var splitter = Splitter<Int>.new(setting_apart)
  pace = each(2, 7, 20)
  for window in 0..4 * pace + 20 {
    splitter.record_scan(5000, none, weight: 200)
    slow.run_from(edit splitter, 10_000 + window / pace, count: 1)
  }

  expect only_proposal(splitter).at == 5000
}

test "a slow tail that's held back gets the room at its next move" {
  var splitter = full_splitter(setting_apart)
  pace = each(2, 3, 4)
  for window in 0..=24 {
    if window == 23 { make_room(edit splitter) }
    slow.run_from(edit splitter, 10_000 + window / pace, count: 1)
  }

  expect only_proposal(splitter).set_apart?.obstacle == :advancing_tail
}

test "until then, it's only at the limit in the windows that it moves in" {
  var splitter = Splitter<Int>.new(Options { ..setting_apart, max_ranges: 1 }), held = List<Int>()
  for window in 1..=30 {
    slow.run_from(edit splitter, 10_000 + window / 3, count: 1)
    expect splitter.proposals().is_empty()
    if splitter.range_of(0).status == :at_limit { held.push(window) }
  }

  expect held == [15, 18, 21, 24, 27, 30]
}
