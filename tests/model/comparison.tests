// Drives a splitter and the model together. The other tests in this folder choose the calls.

import hotranges { Options, Outdated, Proposal, Splitter }
import random { Rng }
import ./checks {
  check_held, expect_agreement, expect_new_splits_due, expect_none_dropped, expect_none_missing,
}
import ./model { Keys, Model, key_count }

// An access or a scan, for both the splitter and the model.
pub data Report { keys: Keys, weight: Int, is_scan: Bool = false }

pub fn point(key: Int, weight: Int) -> Report {
  Report { keys: Keys { low: key, high: key + 1 }, weight }
}

// Makes each call on both a splitter and the model, and then checks that they agree.
pub type Comparison { pub readonly splitter: Splitter<Int>, pub readonly model: Model }

pub fn Comparison.new(options: Options, boundaries: [Int] = []) -> Comparison {
  Comparison { splitter: Splitter.new(options, boundaries), model: Model.new(options, boundaries) }
}

// Any merge that the reports outdate has to start again.
pub fn Comparison.record(edit self, reports: [Report]) {
  before = @splitter.proposals()
  for report in reports {
    (low, high) = (report.keys.low, report.keys.high)
    if report.is_scan {
      start: Int? = if low < 0 { none } else { low }
      @splitter.record_scan(start, if high > key_count { none } else { high }, report.weight)
    } else {
      @splitter.record(low, report.weight)
    }

    @model.record(report.keys, report.weight)
  }

  for proposal in before {
    expect @splitter.stands(proposal) == @model.allows(proposal)
    if not @model.allows(proposal) { @model.withdraw(proposal) }
  }

  expect_agreement(@splitter, @model)
}

// Returns whether the window had lasted long enough to end.
pub fn Comparison.end_window(edit self, elapsed: Duration) -> Bool {
  (ranges, before) = (@splitter.ranges(), @splitter.proposals())
  @splitter.end_window(elapsed)
  has_ended = @model.end_window(elapsed)
  if has_ended {
    check_held(before, @splitter, edit @model)
    expect_none_missing(@splitter.proposals(), @model)
  } else {
    expect @splitter.ranges() == ranges and @splitter.proposals() == before
  }

  expect_agreement(@splitter, @model)
  expect_new_splits_due(before, @splitter, @model)
  expect_none_dropped(before, @splitter, @model)
  has_ended
}

// The proposal needn't stand.
pub fn Comparison.confirm(edit self, proposal: Proposal<Int>) {
  before = @splitter.proposals()
  if before.has(proposal) {
    @splitter.confirm(proposal)
    @model.apply(proposal)
  } else {
    expect @splitter.confirm(proposal) fails Outdated {}
  }

  expect @splitter.proposals() == before.filter(each => each != proposal)
  expect_agreement(@splitter, @model)
}

// Nor need this one.
pub fn Comparison.decline(edit self, proposal: Proposal<Int>) {
  before = @splitter.proposals()
  @splitter.decline(proposal)
  if before.has(proposal) { @model.withdraw(proposal) }
  expect @splitter.proposals() == before.filter(each => each != proposal)
  expect_agreement(@splitter, @model)
}

// Confirms some of the proposals, declines a few, and leaves the rest.
pub fn Comparison.settle_some(edit self, edit rng: Rng) {
  for proposal in @splitter.proposals() {
    match rng.below(6) {
      0 | 1 => @confirm(proposal)
      2 => @decline(proposal)
      else => {}
    }
  }
}

// The random calls start with four ranges, so the smallest of these is under that.
pub type SmallLimit = Int where 1 <= it <= 7
