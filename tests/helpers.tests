// The options and steps that many tests share. Hot keys, tails and queues are in workloads.tests.

import hotranges { Options, Proposal, Splitter, Status }

pub const defaults = Options { busy_load: 100, quiet_load: 10 }
pub const options = Options { ..defaults, quiet_windows: 4 }
pub const setting_apart = Options { ..defaults, set_apart_load: 100 }

// Runs windows of one second, each with `count` accesses. `key` is given the number of the access,
// which goes on rising from one window to the next.
pub fn run(edit splitter: Splitter<Int>, windows: Int, count: Int, key: fn(Int) -> Int) {
  for window in 0..windows {
    for at in 0..count { splitter.record(key(window * count + at)) }
    splitter.end_window(1s)
  }
}

// Visits the keys from 0 to 999 equally often, in a scattered order.
pub fn spread(n: Int) -> Int { n * 617 % 1000 }

pub fn only_proposal(splitter: Splitter<Int>) -> Proposal<Int> {
  [proposal] = splitter.proposals() else panic("expected one proposal")
  proposal
}

// Confirms every proposal, and returns them.
pub fn confirm_all(edit splitter: Splitter<Int>) -> List<Proposal<Int>> {
  proposals = splitter.proposals()
  for proposal in proposals { splitter.confirm(proposal) }
  proposals
}

pub fn statuses(splitter: Splitter<Int>) -> List<Status<Int>> {
  splitter.ranges().map(range => range.status)
}

// The lowest range has no room until the other two are merged, which they can be after window 10.
pub fn full_splitter(unlimited: Options) -> Splitter<Int> {
  Splitter.new(Options { ..unlimited, max_ranges: 3 }, [10_000_000, 20_000_000])
}

pub fn make_room(edit splitter: Splitter<Int>) {
  merge = only_proposal(splitter)
  expect merge.action == :merge
  splitter.confirm(merge)
}
