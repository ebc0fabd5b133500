// Splits that leave nearly all of the load on one half.

import hotranges { Options, Splitter }
import ./helpers { defaults, only_proposal, run, setting_apart }
import ./workloads { HotKey, sets_hot_key_apart }

// The keys from 0 to 999 have just been split near 500.
fn just_split() -> Splitter<Int> {
  var splitter = Splitter<Int>.new(defaults)
  run(edit splitter, 3, 1000, n => n % 1000)
  splitter.confirm(only_proposal(splitter))
  splitter
}

// Runs windows of the keys from 800 to 999, and returns how many it takes to get a split of them.
fn windows_until_split(edit splitter: Splitter<Int>) -> Int? {
  for count in 1..=10 {
    run(edit splitter, 1, 200, n => 800 + n % 200)
    if splitter.proposals().any(each => each.action == :split and each.at > 800) { return count }
    expect splitter.range_of(999).status == :busy
  }

  none
}

test "the half that's left with all of the load takes twice as long to be split" {
  var splitter = just_split()
  expect windows_until_split(edit splitter) == 6
}

test "the halves of a split that helped take the usual time" {
  var splitter = just_split()
  run(edit splitter, 2, 1000, n => n % 1000)
  expect splitter.proposals().is_empty()
  run(edit splitter, 1, 1000, n => n % 1000)
  expect splitter.proposals().map(proposal => proposal.action) == [:split, :split]
}

// Runs a window with these weights on the lowest and the highest keys of the two halves.
fn load_halves(edit splitter: Splitter<Int>, lower: Int, upper: Int) {
  splitter.record(0, lower)
  splitter.record(999, upper)
  splitter.end_window(1s)
}

test "a split fails if either of the first two windows leaves one half under a tenth" {
  (lower_weights, fails_it) = each(
    ([99, 900, 900], true),
    ([900, 99, 900], true),
    ([900, 900, 99], false),
    ([100, 100, 100], false),
  )

  var splitter = just_split()
  for lower in lower_weights { load_halves(edit splitter, lower, 900) }
  expect splitter.range_of(999).status
    == if fails_it { :busy } else { :unsplittable(:hot_key(999)) }
}

test "a split fails if all that a half is left with is scans that have only just reached it" {
  var splitter = just_split()
  (first_scan, own, fails_it) = each((0, 0, true), (1, 0, false), (0, 1, false))
  for (lower, scan) in [(900, first_scan), (own, 200), (own, 200)] {
    splitter.record_scan(none, none, scan)
    load_halves(edit splitter, lower, 900)
  }

  expect splitter.range_of(999).status
    == if fails_it { :busy } else { :unsplittable(:hot_key(999)) }
}

test "the other half keeps the usual count, unless it has its own turn with all of the load" {
  var splitter = just_split()
  has_turn = each(false, true)
  load_halves(edit splitter, 100, 1000)
  load_halves(edit splitter, if has_turn { 1000 } else { 100 }, 100)
  load_halves(edit splitter, 100, 100)
  expect splitter.ranges().map(range => range.status)
    == [if has_turn { :busy } else { :unsplittable(:hot_key(0)) }, :busy]
}

test "a window that doesn't measure the halves isn't one of the two" {
  var splitter = Splitter<Int>.new(defaults)
  run(edit splitter, 3, 1000, n => n % 1000)
  splitter.record(0)
  splitter.confirm(only_proposal(splitter))
  load_halves(edit splitter, 500, 500)
  for _ in 0..3 { splitter.end_window(1us) }
  run(edit splitter, 1, 1000, n => if n < 500 { n } else { 800 + n % 200 })
  expect windows_until_split(edit splitter) == 5
}

test "a window that isn't busy ends the longer wait, and declining doesn't" {
  var splitter = just_split()
  expect windows_until_split(edit splitter) == 6
  splitter.decline(only_proposal(splitter))
  expect windows_until_split(edit splitter) == 6
  load_halves(edit splitter, 0, 99)
  expect windows_until_split(edit splitter) == 3
}

test "the halves of a later split start at the usual count, and never wait more than double" {
  var splitter = just_split()
  expect windows_until_split(edit splitter) == 6
  splitter.confirm(only_proposal(splitter))
  (lowest, windows) = each((800, 3), (960, 6))
  run(edit splitter, windows - 1, 400, n => lowest + n % (1000 - lowest))
  expect splitter.range_of(999).status == :busy
  run(edit splitter, 1, 400, n => lowest + n % (1000 - lowest))
  expect splitter.range_of(999).status == :splittable
}

// The hot key has just been set apart from the keys below it.
fn just_set_apart(traffic: HotKey) -> Splitter<Int> {
  var splitter = Splitter<Int>.new(setting_apart)
  expect sets_hot_key_apart(traffic.first_proposal(edit splitter, 8), 500, :below)
  splitter.confirm(only_proposal(splitter))
  splitter
}

test "a set-apart hasn't failed just because it's lopsided" {
  traffic = HotKey { low: 0, high: 1000, weight: 1_000_000_000 }
  var splitter = just_set_apart(traffic)
  for window in 1..=3 {
    traffic.run(edit splitter)
    expect splitter.range_of(500).status
      == if window < 3 { :busy } else { :unsplittable(:hot_key(500)) }
  }
}

test "a set-apart fails if the other half has under a tenth, and under set_apart_load too" {
  (other, busy, fails_it) = each((99, 4000, true), (100, 4000, false), (99, 891, false))
  is_upper_busy = each(true, false)
  var splitter = just_set_apart(HotKey { low: 400, high: 500 })
  (lower, upper) = if is_upper_busy { (other, busy) } else { (busy, other) }
  for _ in 0..3 { load_halves(edit splitter, lower, upper) }
  expect (splitter.range_of(if is_upper_busy { 999 } else { 0 }).status == :busy) == fails_it
}

test "set_apart_load doesn't save an ordinary split from failing" {
  var splitter = Splitter<Int>.new(setting_apart)
  run(edit splitter, 3, 1000, n => n % 1000)
  splitter.confirm(only_proposal(splitter))
  for _ in 0..5 { load_halves(edit splitter, 100, 4000) }
  expect splitter.range_of(999).status == :busy
}

test "the busy half of a failed set-apart counts double for the next one" {
  var splitter = just_set_apart(HotKey { low: 400, high: 500 })
  traffic = HotKey { low: 600, high: 800 }
  for _ in 0..5 {
    traffic.run(edit splitter)
    expect splitter.range_of(500).status == :busy
  }

  expect sets_hot_key_apart(traffic.first_proposal(edit splitter, 9), 600, :above)
}

test "such a half's key has to pass all of the longer count" {
  var splitter = just_set_apart(HotKey { low: 400, high: 500 })
  for window in 0..60 {
    HotKey { low: 600, high: if window % 6 == 0 { 699 } else { 700 } }.run(edit splitter)
    expect splitter.proposals().is_empty()
  }
}
