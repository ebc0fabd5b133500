// Limiting the number of ranges.

import hotranges { Options, Outdated, Splitter }
import ./helpers { confirm_all, defaults, only_proposal, statuses }

fn limited_to(max_ranges: Int?, boundaries: [Int] = []) -> Splitter<Int> {
  Splitter.new(Options { ..defaults, max_ranges }, boundaries)
}

// Runs windows that access each of the keys 0 to 999 with the first weight, each of 1,000 to 1,999
// with the second, and so on.
fn run_even(edit splitter: Splitter<Int>, windows: Int, weights: [Int] = [1]) {
  for _ in 0..windows {
    for key in 0..1000 * weights.size { splitter.record(key, weights[key / 1000]) }
    splitter.end_window(1s)
  }
}

test "a range whose split is held back is at the limit, for as long as that split is due" {
  var splitter = limited_to(1)
  for window in 1..=100 {
    run_even(edit splitter, 1)
    expect statuses(splitter) == [if window < 3 { :busy } else { :at_limit }]
    expect splitter.range_of(0).load == 1000.0 and splitter.proposals().is_empty()
  }

  splitter.end_window(1s)
  expect statuses(splitter) == [:quiet]
}

test "even traffic is split up to the limit and no further, even if every proposal is confirmed" {
  max_ranges = each(2..=7)
  var splitter = limited_to(max_ranges)
  for _ in 0..30 {
    run_even(edit splitter, 1)
    _ = confirm_all(edit splitter)
  }

  expect splitter.ranges().size == max_ranges and splitter.proposals().is_empty()
  expect statuses(splitter).all(status => status == :at_limit)
}

test "a limit that's never reached is the same as none" {
  var unlimited = limited_to(none), limited = limited_to(Int.max_value())
  for _ in 0..30 {
    run_even(edit unlimited, 1)
    run_even(edit limited, 1)
    expect limited.ranges() == unlimited.ranges()
    expect confirm_all(edit limited) == confirm_all(edit unlimited)
  }

  expect unlimited.ranges().size > 4
}

// Runs up to the first merge of two quiet ranges, beside one that's at the limit.
fn with_merge_proposed() -> Splitter<Int> {
  var splitter = limited_to(3, [1000, 2000])
  for window in 1..=10 {
    run_even(edit splitter, 1)
    expect (splitter.range_of(0).status == :at_limit) == (window >= 3)
    expect splitter.proposals().is_empty() == (window < 10)
  }

  merge = only_proposal(splitter)
  expect merge.action == :merge and merge.at == 2000
  splitter
}

test "once a merge has made room, the split is proposed at the end of the next window" {
  var splitter = with_merge_proposed()
  _ = confirm_all(edit splitter)
  expect splitter.proposals().is_empty() and splitter.range_of(0).status == :at_limit

  run_even(edit splitter, 1)
  split = only_proposal(splitter)
  expect split.action == :split and split.span.end == 1000 and split.window == 11
  expect splitter.range_of(0).status == :splittable
}

test "a split that's no longer due isn't proposed when there's room" {
  var splitter = with_merge_proposed()
  _ = confirm_all(edit splitter)
  splitter.end_window(1s)
  expect splitter.proposals().is_empty() and splitter.range_of(0).status == :quiet
}

test "a merge makes no room until it's confirmed" {
  var splitter = with_merge_proposed()
  merge = only_proposal(splitter)
  run_even(edit splitter, 10)
  expect splitter.proposals() == [merge] and splitter.range_of(0).status == :at_limit
}

test "no merge is proposed just to make room" {
  var splitter = limited_to(3, [1000, 2000])
  for _ in 0..100 {
    splitter.record(1500, weight: 10)
    splitter.record(2500, weight: 10)
    run_even(edit splitter, 1)
    expect splitter.proposals().is_empty()
  }

  expect statuses(splitter) == [:at_limit, :normal, :normal]
}

test "ranges that start out over the limit are kept, and merged as they go quiet" {
  var splitter = limited_to(2, [1000, 2000, 3000, 4000]), merges = 0
  expect splitter.ranges().size == 5
  for _ in 0..100 {
    run_even(edit splitter, 1)
    for proposal in confirm_all(edit splitter) {
      expect proposal.action == :merge
      merges += 1
    }
  }

  expect merges == 3 and splitter.boundaries() == [1000]
}

test "if there's room for only some splits, the busiest ranges get it, and then the lowest" {
  var splitter = limited_to(6, [1000, 2000, 3000])
  run_even(edit splitter, 3, [1, 2, 2, 3])
  expect statuses(splitter) == [:at_limit, :splittable, :at_limit, :splittable]
  expect confirm_all(edit splitter).size == 2 and splitter.ranges().size == 6
}

// There's room for one split. The upper range's stands, and the lower one has since become busier.
fn with_room_taken() -> Splitter<Int> {
  var splitter = limited_to(3, [1000])
  run_even(edit splitter, 3, [0, 1])
  first = only_proposal(splitter)
  run_even(edit splitter, 5, [9, 1])
  expect splitter.proposals() == [first] and statuses(splitter) == [:at_limit, :splittable]
  splitter
}

test "a split that stands keeps its room until it's declined" {
  var splitter = with_room_taken()
  splitter.decline(only_proposal(splitter))
  expect splitter.proposals().is_empty()
  run_even(edit splitter, 1, [9, 1])
  expect statuses(splitter) == [:splittable, :busy]
}

test "the window that outdates a split gives its room to another" {
  var splitter = with_room_taken()
  first = only_proposal(splitter)
  run_even(edit splitter, 1, [9, 0])
  expect statuses(splitter) == [:splittable, :quiet]
  expect splitter.confirm(first) fails Outdated {}
}

// Runs a window with these weights on the keys from 1,000 up, and `lower` on each of 0 to 999.
fn run_upper_keys(edit splitter: Splitter<Int>, lower: Int, weights: [Int]) {
  for key in 0..1000 { splitter.record(key, lower) }
  for n, weight in weights { splitter.record(1000 + n, weight) }
  splitter.end_window(1s)
}

test "it does so even if the same range has another split that's due at once" {
  max_ranges = each<Int?>(3, none)
  var splitter = limited_to(max_ranges, [1000])
  for _ in 1..=3 { run_upper_keys(edit splitter, 0, [50, 20, 30]) }
  first = only_proposal(splitter)
  expect first.at == 1001 and first.window == 3

  for _ in 4..=6 { run_upper_keys(edit splitter, 1, [50, 20, 30]) }
  expect splitter.stands(first)
  expect statuses(splitter)
    == [if max_ranges is none { :splittable } else { :at_limit }, :splittable]

  run_upper_keys(edit splitter, 1, [20, 50, 30])
  expect not splitter.stands(first)
  expect statuses(splitter)
    == [:splittable, if max_ranges is none { :splittable } else { :at_limit }]
  if max_ranges is none { expect splitter.proposals()[1].at == 1002 }
}

test "a split that's held back can't be confirmed by guessing it" {
  var splitter = limited_to(1), unlimited = limited_to(none)
  run_even(edit splitter, 3)
  run_even(edit unlimited, 3)
  expect splitter.confirm(only_proposal(unlimited)) fails Outdated {}
}
