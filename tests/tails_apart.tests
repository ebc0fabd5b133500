// Setting a tail apart from the traffic behind it.

import hotranges { Options, Proposal, Splitter }
import random
import ./helpers { confirm_all, only_proposal, setting_apart }
import ./workloads { Tail, head }

fn new_splitter() -> Splitter<Int> { Splitter.new(Options { ..setting_apart, seed: each(0..3) }) }

test "a tail is parted from the keys behind it once, whichever way it runs" {
  var splitter = new_splitter(), found = List<Proposal<Int>>()
  tail = Tail { direction: each(1, -1) }
  for window in 1..=200 {
    tail.run(edit splitter, window)
    found += confirm_all(edit splitter).filter(each => each.set_apart is not none)
  }

  expect found.size == 1 and found[0].window <= 8 and tail.is_set_apart_by(found[0])
  last = splitter.range_of(tail.direction * Int.max_value())
  expect last.status == :unsplittable(:advancing_tail) and last.load == 2700.0
}

test "the load behind a tail is weighed exactly, and traffic ahead of it doesn't count" {
  var splitter = new_splitter()
  tail = Tail {
    direction: each(1, -1),
    behind: each(99, 100),
    ahead: each(0, 500),
    weight: each(1, 1_000_000_000),
  }

  for window in 1..=8 { tail.run(edit splitter, window) }
  expect splitter.proposals().size == if tail.behind == 100 { 1 } else { 0 }
  expect splitter.proposals().all(each => tail.is_set_apart_by(each))
}

test "reads that start later, of keys that the tail has passed since, are set apart" {
  var splitter = new_splitter()
  tail = Tail { direction: each(1, -1), behind: 0 }
  for window in 1..=23 {
    expect splitter.proposals().is_empty()
    if window > 20 { splitter.record(tail.direction * head(16), 100) }
    tail.run(edit splitter, window)
  }

  expect tail.is_set_apart_by(only_proposal(splitter))
}

test "appends are parted from reads of any of the older rows" {
  for seed in 0..100 {
    var splitter = Splitter<Int>.new(Options { ..setting_apart, seed }), rng = random.new(seed)
    var rows = 100_000
    for _ in 0..8 {
      for _ in 0..1000 {
        if rng.chance(0.8) {
          rows += 1
          splitter.record(rows)
        } else {
          splitter.record(rng.below(rows))
        }
      }

      splitter.end_window(1s)
    }

    proposal = only_proposal(splitter)
    expect proposal.at > 100_000 and proposal.set_apart?.side == :below
  }
}

test "one key, or a tail with nothing else, is never split by the laxest options" {
  laxest = Options { ..setting_apart, set_apart_load: 1, max_cut_percent: 100, sample_size: 64 }
  var splitter = Splitter<Int>.new(laxest)
  tail = Tail { direction: each(1, 0, -1), behind: 0 }
  for window in 1..=50 {
    tail.run(edit splitter, window)
    expect splitter.proposals().is_empty()
  }
}
