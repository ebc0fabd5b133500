// The kinds of traffic that the tests run. A window lasts for one second.

import hotranges { Proposal, SetApart, Side, Splitter }
import ./helpers { confirm_all, only_proposal }

// The traffic of one window: a heavy access to key 500, one access to each key from `low` up to
// `high`, and a scan of everything.
pub data HotKey { low: Int, high: Int, weight: Int = 4000, scan_weight: Int = 0 }

pub fn HotKey.run(self, edit splitter: Splitter<Int>) {
  splitter.record(500, @weight)
  for key in @low..@high { splitter.record(key) }
  splitter.record_scan(none, none, @scan_weight)
  splitter.end_window(1s)
}

// Runs at most this many windows, and returns the first proposal.
pub fn HotKey.first_proposal(self, edit splitter: Splitter<Int>, windows: Int) -> Proposal<Int>? {
  for _ in 0..windows {
    @run(edit splitter)
    if not splitter.proposals().is_empty() { return only_proposal(splitter) }
  }

  none
}

pub fn sets_hot_key_apart(proposal: Proposal<Int>?, at: Int, side: Side) -> Bool {
  proposal is some(split)
    and (split.action, split.at) == (:split, at)
    and split.set_apart == SetApart { obstacle: :hot_key(500), side }
}

// A tail among traffic that stays where it is: so many keys from 0 up, and so many from 9,000,000
// up. With a direction of -1, every key is negated.
pub data Tail {
  direction: Int = 1,
  behind: Int = 300,
  ahead: Int = 0,
  // The weight of each of the tail's own keys.
  weight: Int = 1,
}

// How many keys a steady tail takes in a window.
pub const pace = 2700

// The first of those. Windows are counted from 1, as a proposal's is.
pub fn head(window: Int) -> Int { 10_000 + pace * (window - 1) }

// Runs this window of a steady tail.
pub fn Tail.run(self, edit splitter: Splitter<Int>, window: Int) {
  @run_from(edit splitter, head(window), pace)
}

// Runs a window in which the tail takes `count` keys from `first` up.
pub fn Tail.run_from(self, edit splitter: Splitter<Int>, first: Int, count: Int) {
  for key in 0..@behind { splitter.record(@direction * key) }
  for key in 0..@ahead { splitter.record(@direction * (9_000_000 + key)) }
  for key in first..first + count { splitter.record(@direction * key, @weight) }
  splitter.end_window(1s)
}

// What a proposal that sets it apart says.
pub fn Tail.set_apart(self) -> SetApart<Int> {
  SetApart { obstacle: :advancing_tail, side: if @direction > 0 { :below } else { :above } }
}

// Whether it's a set-apart at a key that a steady tail had passed when it was proposed.
pub fn Tail.is_set_apart_by(self, proposal: Proposal<Int>) -> Bool {
  proposal.set_apart == @set_apart() and head(1) <= @direction * proposal.at < head(proposal.window)
}

// In each window, the consumer reads the next `pace` keys from 0 up, and the producer writes those
// that are `backlog` further on. With a direction of -1, every key is negated.
pub data Queue {
  backlog: Int,
  pace: Int = 1500,
  direction: Int = 1,
  read_weight: Int = 1,
  write_weight: Int = 1,
  // If this isn't 0, the consumer reads by that many scans, at the window's end.
  scans: Int = 0,
  // Each window ends with a scan of everything that has this weight.
  full_scan_weight: Int = 0,
}

// Windows are counted from 1, as a proposal's is.
pub fn Queue.run(self, edit splitter: Splitter<Int>, window: Int) {
  first = @pace * (window - 1)
  for key in first..first + @pace {
    if @scans == 0 { splitter.record(@direction * key, @read_weight) }
    splitter.record(@direction * (key + @backlog), @write_weight)
  }

  for index in 0..@scans {
    size = @pace / @scans
    start = first + size * index
    Scan { start, end: start + size, weight: @read_weight * size }.record(edit splitter, @direction)
  }

  if @full_scan_weight > 0 { splitter.record_scan(none, none, @full_scan_weight) }
  splitter.end_window(1s)
}

// Runs this many windows, confirms every proposal, and returns the splits.
pub fn Queue.splits(self, edit splitter: Splitter<Int>, windows: Int) -> List<Proposal<Int>> {
  var splits = List<Proposal<Int>>()
  for window in 1..=windows {
    @run(edit splitter, window)
    splits += confirm_all(edit splitter).filter(each => each.action == :split)
  }

  splits
}

pub data Scan { start: Int?, end: Int?, weight: Int }

// With a direction of -1, it covers the same keys, negated.
pub fn Scan.record(self, edit splitter: Splitter<Int>, direction: Int) {
  if direction > 0 {
    splitter.record_scan(@start, @end, @weight)
  } else {
    splitter.record_scan(@end.map(key => 1 - key), @start.map(key => 1 - key), @weight)
  }
}
