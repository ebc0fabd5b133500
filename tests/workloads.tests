// The kinds of traffic that the tests run. A window lasts for one second.

import hotranges { Proposal, SetApart, Side, Splitter }
import ./helpers { only_proposal }

// The traffic of one window: a heavy access to key 500, one access to each key from `low` up to
// `high`, and a scan of everything.
pub data HotKey { low: Int, high: Int, weight: Int = 4000, scan_weight: Int = 0 }

pub fn HotKey.run(self, edit splitter: Splitter<Int>) {
  splitter.record(500, @weight)
  for key in @low..@high { splitter.record(key) }
  splitter.record_scan(none, none, @scan_weight)
  splitter.end_window(1s)
}

// Runs at most this many windows, and returns the first proposal.
pub fn HotKey.first_proposal(self, edit splitter: Splitter<Int>, windows: Int) -> Proposal<Int>? {
  for _ in 0..windows {
    @run(edit splitter)
    if not splitter.proposals().is_empty() { return only_proposal(splitter) }
  }

  none
}

pub fn sets_hot_key_apart(proposal: Proposal<Int>?, at: Int, side: Side) -> Bool {
  proposal is some(split)
    and (split.action, split.at) == (:split, at)
    and split.set_apart == SetApart { obstacle: :hot_key(500), side }
}
