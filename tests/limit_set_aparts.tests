// Set-aparts that `max_ranges` holds back.

import hotranges { Options, Splitter }
import ./helpers { confirm_all, full_splitter, make_room, only_proposal, setting_apart, statuses }
import ./workloads { HotKey, Tail, sets_hot_key_apart }

const both_sides = HotKey { low: 0, high: 1000 }

// The hot key has two thirds of this load, so an ordinary split would bring relief.
const divisible = HotKey { low: 0, high: 500, weight: 1000 }

test "a hot key with no split due is still reported at the limit" {
  (set_apart_load, traffic) =
    each<(Int?, HotKey)>((none, both_sides), (100, HotKey { low: 401, high: 500 }))

  var splitter = Splitter<Int>.new(Options { ..setting_apart, set_apart_load, max_ranges: 1 })
  expect traffic.first_proposal(edit splitter, 30) is none
  expect statuses(splitter) == [:unsplittable(:hot_key(500))]
}

test "a set-apart takes the last of the room, and both halves stay at the limit" {
  var splitter = Splitter<Int>.new(Options { ..setting_apart, max_ranges: 2, seed: each(0..10) })
  expect sets_hot_key_apart(both_sides.first_proposal(edit splitter, 8), 500, :below)
  _ = confirm_all(edit splitter)
  for window in 1..=30 {
    both_sides.run(edit splitter)
    expect splitter.proposals().is_empty()
    if window >= 8 { expect statuses(splitter) == [:at_limit, :at_limit] }
  }
}

// A test that calls this runs with samples that are full, and with ones that keep everything.
fn new_splitter() -> Splitter<Int> {
  full_splitter(Options { ..setting_apart, sample_size: each(128, 10_000) })
}

test "a hot key's set-apart is proposed in the window after a merge makes room" {
  var splitter = new_splitter()
  for _ in 0..each(10..15) { both_sides.run(edit splitter) }
  make_room(edit splitter)
  expect sets_hot_key_apart(both_sides.first_proposal(edit splitter, 1), 500, :below)
}

test "so is a tail's" {
  var splitter = new_splitter()
  tail = Tail { behind: 200, weight: 40 }
  windows = each(10, 11, 12, 50)
  for window in 0..windows { tail.run_from(edit splitter, 1000 + 100 * window, 100) }
  expect splitter.range_of(0).status == :at_limit
  make_room(edit splitter)

  tail.run_from(edit splitter, 1000 + 100 * windows, 100)
  split = only_proposal(splitter)
  expect split.set_apart == tail.set_apart()
  expect 200 <= split.at < 1000 + 100 * windows
}

test "if the key that was held back stops passing, the other one's count still holds" {
  var splitter = new_splitter()
  for _ in 0..10 { both_sides.run(edit splitter) }
  make_room(edit splitter)
  only_above = HotKey { low: 501, high: 1000 }
  expect sets_hot_key_apart(only_above.first_proposal(edit splitter, 1), 501, :above)
}

test "a set-apart that's held back stops being due in a window that it doesn't pass" {
  var splitter = new_splitter()
  for _ in 0..10 { both_sides.run(edit splitter) }
  make_room(edit splitter)
  expect HotKey { low: 0, high: 0 }.first_proposal(edit splitter, 1) is none
  expect splitter.range_of(0).status == :unsplittable(:hot_key(500))
}

test "an ordinary split that has become due comes before a set-apart that was held back" {
  var splitter = new_splitter()
  for _ in 0..10 { both_sides.run(edit splitter) }
  for _ in 0..3 { HotKey { ..both_sides, weight: 1 }.run(edit splitter) }
  make_room(edit splitter)
  split = HotKey { ..both_sides, weight: 1 }.first_proposal(edit splitter, 1) else never
  expect split.action == :split and split.set_apart is none
}

// Runs each kind of traffic for ten windows, makes room, and runs a window of `both_sides`.
// Returns whether that led to a set-apart.
fn is_set_apart_after(stretches: [HotKey]) -> Bool {
  var splitter = full_splitter(Options { ..setting_apart, sample_size: 10_000 })
  for traffic in stretches {
    for _ in 0..10 { traffic.run(edit splitter) }
    expect splitter.range_of(0).status == :at_limit
  }

  make_room(edit splitter)
  if both_sides.first_proposal(edit splitter, 1) is some(split) {
    expect sets_hot_key_apart(split, 500, :below)
    return true
  }

  expect splitter.range_of(0).status == :unsplittable(:hot_key(500))
  false
}

test "while an ordinary split is held back, a set-apart's count goes on" {
  expect is_set_apart_after([both_sides, divisible])
}

test "but it doesn't start then, and it ends if its obstacle goes" {
  expect not is_set_apart_after([divisible])
  expect not is_set_apart_after([both_sides, HotKey { ..both_sides, weight: 1 }, divisible])
}

test "nor does a tail's start then, even if a hot key's count was going on" {
  options = Options { ..setting_apart, max_ranges: 1, sample_size: 10_000 }
  var splitter = Splitter<Int>.new(options)

  // The hot key moves once. It then gets light enough for an ordinary split, and keeps moving on.
  (heavy, light) = (Tail { weight: 2700 }, Tail { weight: 600 })
  for key in [0, 0, 0, 1, 1] { heavy.run_from(edit splitter, 10_000 + key, count: 1) }
  for key in [1, 1, 1, 2, 2, 3, 3, 4, 4, 5, 5] {
    light.run_from(edit splitter, 10_000 + key, count: 1)
  }

  expect statuses(splitter) == [:at_limit]
  heavy.run_from(edit splitter, 10_006, count: 1)
  expect statuses(splitter) == [:unsplittable(:hot_key(10_006))]
}
