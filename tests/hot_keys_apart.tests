// Setting a hot key apart from the rest of its range.

import hotranges { Options, Outdated, Proposal, Range, Span, Splitter }
import random
import ./helpers { confirm_all, defaults, only_proposal, run, setting_apart }
import ./workloads { HotKey, sets_hot_key_apart }

const both_sides = HotKey { low: 0, high: 1000 }
const just_enough = HotKey { low: 400, high: 500 }
const too_little = HotKey { low: 401, high: 500 }

fn new_splitter() -> Splitter<Int> { Splitter.new(Options { ..setting_apart, seed: each(0..3) }) }

test "a hot key is parted from the keys below, then from those above, and merged back once quiet" {
  var splitter = new_splitter()
  traffic = HotKey { ..both_sides, weight: each(4000, 1_000_000_000) }
  var found = List<Proposal<Int>>()
  for _ in 0..60 {
    traffic.run(edit splitter)
    found += confirm_all(edit splitter).filter(each => each.set_apart is not none)
  }

  expect found.size == 2 and found[0].window <= 8
  expect sets_hot_key_apart(found[0], 500, :below) and sets_hot_key_apart(found[1], 501, :above)
  expect splitter.ranges().filter(range => (range.load else 100.0) >= 100.0) == [
    Range {
      span: Span { start: 500, end: 501 },
      load: F64(traffic.weight + 1),
      status: :unsplittable(:hot_key(500)),
    },
  ]

  for _ in 0..100 {
    splitter.end_window(1s)
    expect confirm_all(edit splitter).all(each => each.set_apart is none)
  }

  expect splitter.ranges().size == 1
}

test "nothing is set apart unless the option is set" {
  var splitter = Splitter<Int>.new(defaults)
  expect both_sides.first_proposal(edit splitter, 100) is none
}

test "too little other traffic isn't set apart, and the status stays as it was" {
  var splitter = new_splitter()
  traffic = each(too_little, HotKey { low: 401, high: 600 }, HotKey { low: 0, high: 0 })
  expect traffic.first_proposal(edit splitter, 100) is none
  expect splitter.range_of(0).status == :unsplittable(:hot_key(500))
}

test "a set-apart stands until a window fails it, and then its count starts again" {
  var splitter = new_splitter()
  first = just_enough.first_proposal(edit splitter, 8) else panic("nothing was proposed")
  expect sets_hot_key_apart(first, 500, :below)
  for _ in 0..10 { just_enough.run(edit splitter) }
  expect splitter.proposals() == [first] and splitter.range_of(0).status == :splittable

  too_little.run(edit splitter)
  expect splitter.confirm(first) fails Outdated {}
  expect just_enough.first_proposal(edit splitter, 2) is none
  expect sets_hot_key_apart(just_enough.first_proposal(edit splitter, 6), 500, :below)
  expect not splitter.stands(first)
}

test "a set-apart that's declined has to be earned again" {
  var splitter = new_splitter()
  first = just_enough.first_proposal(edit splitter, 8) else panic("nothing was proposed")
  splitter.decline(first)
  expect just_enough.first_proposal(edit splitter, 2) is none
  expect sets_hot_key_apart(just_enough.first_proposal(edit splitter, 6), 500, :below)
  expect splitter.confirm(first) fails Outdated {}
}

test "the scans that are cut are measured against the lighter half" {
  var few = new_splitter(), many = new_splitter()
  proposal = HotKey { ..just_enough, scan_weight: 33 }.first_proposal(edit few, 8)
  expect sets_hot_key_apart(proposal, 500, :below)
  expect HotKey { ..just_enough, scan_weight: 34 }.first_proposal(edit many, 100) is none
}

test "the nearest higher key may be where a scan starts, and a scan that ends there isn't cut" {
  var splitter = new_splitter()
  for _ in 0..8 {
    splitter.record_scan(500, 550, weight: 90)
    splitter.record_scan(550, none)
    HotKey { low: 600, high: 699, weight: 1_000_000_000 }.run(edit splitter)
  }

  expect sets_hot_key_apart(only_proposal(splitter), 550, :above)
}

test "it may also be a key whose access has no weight" {
  var splitter = Splitter<Int>.new(setting_apart)
  is_accessed = each(true, false)
  for _ in 1..=7 {
    expect splitter.proposals().is_empty()
    if is_accessed { splitter.record(550, weight: 0) }
    HotKey { low: 600, high: 800 }.run(edit splitter)
  }

  expect sets_hot_key_apart(only_proposal(splitter), if is_accessed { 550 } else { 600 }, :above)
}

test "a key that's read by a scan isn't a hot key" {
  var splitter = Splitter<Int>.new(setting_apart)
  for _ in 0..30 {
    for key in 0..1000 { splitter.record(key) }
    splitter.record_scan(500, 501, weight: 4000)
    splitter.end_window(1s)
    expect splitter.proposals().is_empty()
  }

  expect splitter.range_of(500).status == :unsplittable(:long_scans)
}

test "scattered traffic is set apart, though its nearest key is different in every window" {
  var splitter = new_splitter(), rng = random.new(1), nearest = List<Int>()
  for _ in 0..8 {
    keys = List.filled_by(300, _ => 501 + rng.below(1_000_000))
    nearest.push(keys.min() else never)
    for key in keys { splitter.record(key) }
    HotKey { low: 0, high: 0 }.run(edit splitter)
  }

  expect nearest.any(key => sets_hot_key_apart(only_proposal(splitter), key, :above))
}

test "a set-apart stands unchanged once the obstacle has gone, though an ordinary split is due" {
  var splitter = new_splitter()
  first = both_sides.first_proposal(edit splitter, 8) else panic("nothing was proposed")
  run(edit splitter, 5, 1000, n => n % 1000)
  run(edit splitter, 5, 5000, n => if n % 5000 < 1000 { n % 5000 } else { 7 })
  expect splitter.proposals() == [first]
  expect splitter.confirm(Proposal { ..first, set_apart: none }) fails Outdated {}
  splitter.confirm(first)
  expect splitter.boundaries() == [500]
}

test "an ordinary split that's due in the same window wins" {
  var splitter = new_splitter()
  expect both_sides.first_proposal(edit splitter, 3) is none

  // The key is still hot, but the keys below it now bring enough relief.
  proposal = HotKey { low: -2500, high: 500 }.first_proposal(edit splitter, 3)
  expect proposal is some(split) and split.set_apart is none
}

test "a key that cools down before its count is over isn't set apart" {
  var splitter = new_splitter()
  expect both_sides.first_proposal(edit splitter, 5) is none
  for window in 0..20 {
    splitter.record(498 + window % 3 * 2, 20_000)
    splitter.record(500, 1)
    run(edit splitter, 1, 1000, n => n % 1000)
    expect splitter.proposals().is_empty()
  }
}

test "a window that isn't busy outdates a set-apart, even if each side has its load" {
  var splitter = Splitter<Int>.new(Options { ..setting_apart, busy_load: 1000 })
  expect just_enough.first_proposal(edit splitter, 8) is not none
  HotKey { ..just_enough, weight: 899 }.run(edit splitter)
  expect splitter.proposals().is_empty()
  expect just_enough.first_proposal(edit splitter, 5) is none
}

test "a window that min_window keeps open is weighed whole" {
  var splitter = new_splitter()
  (last_part, is_enough) = each((950ms, true), (951ms, false))
  for _ in 0..8 {
    splitter.record(499, 100)
    splitter.end_window(50ms)
    splitter.record(500, 4000)
    splitter.end_window(last_part)
  }

  expect splitter.proposals().size == if is_enough { 1 } else { 0 }
}

test "a key with 60% of the load is parted from twelve times the busy load, in any order" {
  for seed in 0..100 {
    var splitter = Splitter<Int>.new(Options { ..setting_apart, seed }), rng = random.new(seed)
    var splits = List<Proposal<Int>>()
    for _ in 0..20 {
      run(edit splitter, 1, 3000, _ => if rng.chance(0.6) { 500 } else { rng.below(1000) })
      splits += confirm_all(edit splitter)
    }

    expect splits[0].window <= 8
    expect splitter.range_of(500).status == :unsplittable(:hot_key(500))
    expect splitter.range_of(500).span.start is some(start) and start >= 400
    expect splitter.range_of(500).span.end is some(end) and end <= 600
  }
}

test "a hot key of text is parted from the next key that's used" {
  var splitter = Splitter<Text>.new(setting_apart)
  for _ in 0..8 {
    splitter.record("banner", 4000)
    for user in 0..100 { splitter.record("user/{user}") }
    splitter.end_window(1s)
  }

  expect splitter.proposals().map(proposal => proposal.at) == ["user/0"]
}
