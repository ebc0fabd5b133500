// Busy ranges where a split would be useless, and some that only look that way.

import hotranges { Obstacle, Options, Splitter }
import random
import ./helpers { only_proposal, options, run, spread }

// A test that calls this runs with several seeds, so that it can't pass by a lucky sample.
fn new_splitter() -> Splitter<Int> { Splitter.new(Options { ..options, seed: each(0..10) }) }

fn is_stuck(splitter: Splitter<Int>, obstacle: Obstacle<Int>) -> Bool {
  splitter.proposals().is_empty() and splitter.range_of(0).status == :unsplittable(obstacle)
}

test "a hot key is named, and not split, with or without other traffic" {
  var splitter = new_splitter()
  hot = each(0, 500, 2000)
  others_in_ten = each(0, 1)
  run(edit splitter, 3, 1000, n => if n % 10 < others_in_ten { spread(n) } else { hot })
  expect is_stuck(splitter, :hot_key(hot))
}

test "a hot key that has cooled down isn't named" {
  var splitter = new_splitter()
  run(edit splitter, 2, 1000, _ => 1)
  run(edit splitter, 1, 1000, _ => 2)
  expect is_stuck(splitter, :unsettled)
  run(edit splitter, 1, 1000, _ => 2)
  expect is_stuck(splitter, :hot_key(2))
}

test "a key that has cooled down isn't named just because it's still the commonest" {
  var splitter = new_splitter()
  run(edit splitter, 2, 120, _ => 1)
  run(edit splitter, 1, 100_000, n => if n % 10 == 0 { 1 } else { 2 + n })
  expect is_stuck(splitter, :unsettled)
}

test "a hot key is split from traffic that's as heavy" {
  var splitter = new_splitter()
  run(edit splitter, 3, 1000, n => if n % 2 == 0 { -1 } else { spread(n) })
  expect 0 <= only_proposal(splitter).at <= 250
}

test "a tail is never split, whichever way it runs, and even if its keys are a little out of order" {
  var splitter = new_splitter(), rng = random.new(1)
  direction = each(1, -1)
  jitter = each(1, 500)
  for window in 0..10 {
    run(edit splitter, 1, 500, n => direction * (500 * window + n - rng.below(jitter)))
    expect window < 2 or is_stuck(splitter, :advancing_tail)
  }
}

test "a tail isn't split when its traffic reaches four windows back" {
  var splitter = new_splitter(), rng = random.new(1)
  direction = each(1, -1)
  for window in 0..10 {
    run(edit splitter, 1, 500, n => direction * (500 * window + n - rng.below(2000)))
    expect splitter.proposals().is_empty()
  }
}

test "a tail is recognized among a few reads of old keys" {
  var splitter = new_splitter()
  run(edit splitter, 3, 1000, n => if n % 10 == 0 { spread(n) } else { 1000 + n })
  expect is_stuck(splitter, :advancing_tail)
}

test "scans from an advancing cursor are a tail" {
  var splitter = new_splitter()
  for cursor in 0..3000 {
    splitter.record_scan(cursor, none)
    if cursor % 1000 == 999 { splitter.end_window(1s) }
  }

  expect is_stuck(splitter, :advancing_tail)
}

test "a range that those scans only run across isn't called a tail" {
  var splitter = Splitter<Int>.new(Options { ..options, seed: each(0..10) }, [5000])
  direction = each(1, -1)
  for cursor in 0..3000 {
    splitter.record_scan(direction * cursor, none)
    if cursor % 1000 == 999 { splitter.end_window(1s) }
  }

  expect splitter.ranges().map(range => range.status)
    == [:unsplittable(:advancing_tail), :unsplittable(:long_scans)]
}

test "a range isn't called a tail when three quarters of its traffic stays where it is" {
  var splitter = Splitter<Int>.new(options, [0])
  for window in 0..3 {
    splitter.record_scan(-1, none, weight: 30)
    run(edit splitter, 1, 70, n => if n < 25 { 25 * window + n } else { 1000 + n })
  }

  expect is_stuck(splitter, :long_scans)
}

test "scans that any split would cut are reported" {
  var splitter = new_splitter()
  (start, end): (Int?, Int?) = each((some(0), some(1000)), (none, none))
  points = each(0, 1000)
  for _ in 0..3 {
    for _ in 0..1000 { splitter.record_scan(start, end) }
    run(edit splitter, 1, points, spread)
  }

  expect is_stuck(splitter, :long_scans)
}

test "scans are named when there are few enough to cut, but they leave too little relief" {
  var splitter = Splitter<Int>.new(Options { ..options, min_relief_percent: 40 })
  for _ in 0..3 {
    splitter.record_scan(none, none, weight: 22)
    run(edit splitter, 1, 78, n => n)
  }

  expect is_stuck(splitter, :long_scans)
}

test "short scans aren't blamed for a key that has just become hot" {
  var splitter = new_splitter()
  run(edit splitter, 2, 100, spread)
  for n in 0..30 { splitter.record_scan(35 * n, 35 * n + 2) }
  run(edit splitter, 1, 70, _ => 500)
  expect is_stuck(splitter, :unsettled)
}

test "a hot spot that jumps back and forth is neither split nor called a tail" {
  var splitter = new_splitter()
  run(edit splitter, 4, 1000, n => n / 1000 % 2 * 5000 + spread(n))
  expect is_stuck(splitter, :unsettled)
}

test "short scans aren't blamed for a hot spot that jumps" {
  var splitter = new_splitter()
  for base in [0, 5000, 0] {
    for n in 0..1000 { splitter.record_scan(base + spread(n), base + spread(n) + 5) }
    splitter.end_window(1s)
  }

  expect is_stuck(splitter, :unsettled)
}

test "empty scans at one key make it a hot key" {
  var splitter = new_splitter()
  for _ in 0..3 {
    splitter.record_scan(7, 7, weight: 1000)
    splitter.end_window(1s)
  }

  expect is_stuck(splitter, :hot_key(7))
}

test "a range is split once its obstacle is gone" {
  var splitter = new_splitter()
  run(edit splitter, 5, 1000, _ => -1)
  run(edit splitter, 3, 1000, spread)
  expect 400 <= only_proposal(splitter).at <= 600
}
