import hotranges { Options, Proposal, Splitter }

pub const options = Options { busy_load: 100, quiet_load: 10, quiet_windows: 4 }

// Runs windows of one second, each with `count` accesses. `key` is given the number of the access,
// which goes on rising from one window to the next.
pub fn run(edit splitter: Splitter<Int>, windows: Int, count: Int, key: fn(Int) -> Int) {
  for window in 0..windows {
    for at in 0..count { splitter.record(key(window * count + at)) }
    splitter.end_window(1s)
  }
}

// Visits the keys from 0 to 999 equally often, in a scattered order.
pub fn spread(n: Int) -> Int { n * 617 % 1000 }

pub fn only_proposal(splitter: Splitter<Int>) -> Proposal<Int> {
  [proposal] = splitter.proposals() else panic("expected one proposal")
  proposal
}
