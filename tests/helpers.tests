import hotranges { Options, Proposal, SetApart, Side, Splitter, Status }

pub const options = Options { busy_load: 100, quiet_load: 10, quiet_windows: 4 }

// Runs windows of one second, each with `count` accesses. `key` is given the number of the access,
// which goes on rising from one window to the next.
pub fn run(edit splitter: Splitter<Int>, windows: Int, count: Int, key: fn(Int) -> Int) {
  for window in 0..windows {
    for at in 0..count { splitter.record(key(window * count + at)) }
    splitter.end_window(1s)
  }
}

// Visits the keys from 0 to 999 equally often, in a scattered order.
pub fn spread(n: Int) -> Int { n * 617 % 1000 }

pub fn only_proposal(splitter: Splitter<Int>) -> Proposal<Int> {
  [proposal] = splitter.proposals() else panic("expected one proposal")
  proposal
}

// The options of the tests of set-aparts.
pub const setting_apart = Options { busy_load: 100, quiet_load: 10, set_apart_load: 100 }

// The traffic of one window: a heavy access to key 500, one access to each key from `low` up to
// `high`, and a scan of everything.
pub data HotKey { low: Int, high: Int, weight: Int = 4000, scan_weight: Int = 0 }

pub fn HotKey.run(self, edit splitter: Splitter<Int>) {
  splitter.record(500, @weight)
  for key in @low..@high { splitter.record(key) }
  splitter.record_scan(none, none, @scan_weight)
  splitter.end_window(1s)
}

// Runs at most this many windows, and returns the first proposal.
pub fn HotKey.first_proposal(self, edit splitter: Splitter<Int>, windows: Int) -> Proposal<Int>? {
  for _ in 0..windows {
    @run(edit splitter)
    if not splitter.proposals().is_empty() { return only_proposal(splitter) }
  }

  none
}

pub fn sets_hot_key_apart(proposal: Proposal<Int>?, at: Int, side: Side) -> Bool {
  proposal is some(split)
    and (split.action, split.at) == (:split, at)
    and split.set_apart == SetApart { obstacle: :hot_key(500), side }
}

// Confirms every proposal, and returns them.
pub fn confirm_all(edit splitter: Splitter<Int>) -> List<Proposal<Int>> {
  proposals = splitter.proposals()
  for proposal in proposals { splitter.confirm(proposal) }
  proposals
}

pub fn statuses(splitter: Splitter<Int>) -> List<Status<Int>> {
  splitter.ranges().map(range => range.status)
}
