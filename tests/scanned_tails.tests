// Setting a tail apart when scans cut the keys that it has passed.

import hotranges { Options, Proposal, SetApart, Side, Splitter }
import random { Rng }
import ./helpers { only_proposal, setting_apart }
import ./workloads { Scan }

// Returns the boundary that a rising tail would have, given that it's a tail's set-apart.
fn rising_key(proposal: Proposal<Int>, direction: Int) -> Int {
  side: Side = if direction > 0 { :below } else { :above }
  expect proposal.set_apart == SetApart<Int> { obstacle: :advancing_tail, side }
  if direction > 0 { proposal.at } else { 1 - proposal.at }
}

// The tail's first key in this window. They're counted from 1.
fn head(window: Int) -> Int { 10_000 + 2700 * (window - 1) }

// Runs a window of the tail, with this many keys from 0 up.
fn run(edit splitter: Splitter<Int>, direction: Int, window: Int, behind: Int, scans: [Scan]) {
  for key in head(window)..head(window + 1) { splitter.record(direction * key) }
  for key in 0..behind { splitter.record(direction * key) }
  for scan in scans { scan.record(edit splitter, direction) }
  splitter.end_window(1s)
}

test "a report on everything since a fixed key doesn't stop a set-apart" {
  direction = each(1, -1)
  weight = each(200, 0)
  for seed in 0..100 {
    var splitter = Splitter<Int>.new(Options { ..setting_apart, seed })
    for window in 1..=20 { run(edit splitter, direction, window, 0, []) }
    for window in 21..=40 {
      run(edit splitter, direction, window, 300, [Scan { start: 30_000, end: none, weight }])
      if not splitter.proposals().is_empty() { break }
    }

    proposal = only_proposal(splitter)
    at = rising_key(proposal, direction)
    if weight > 0 { expect 300 <= at <= 30_000 } else { expect proposal.window == 23 }
  }
}

test "nor does a scan of the tail's first keys, along with one of its latest" {
  direction = each(1, -1)
  for seed in 0..100 {
    var splitter = Splitter<Int>.new(Options { ..setting_apart, seed })
    for window in 1..=30 {
      run(edit splitter, direction, window, 300, [
        Scan { start: 10_000, end: 20_000, weight: 200 },
        Scan { start: head(window - 3), end: head(window + 1), weight: 200 },
      ])

      if not splitter.proposals().is_empty() { break }
    }

    proposal = only_proposal(splitter)
    at = rising_key(proposal, direction)
    expect 300 <= at <= 10_000 or 20_000 <= at <= head(proposal.window - 3)
  }
}

// Its limits are multiples of 100, up to 15,000.
fn any_scan(edit rng: Rng) -> Scan {
  start = 9000 + 100 * rng.below(40)
  Scan {
    start: if rng.below(8) == 0 { none } else { start },
    end: if rng.below(2) == 0 { none } else { start + 100 * (1 + rng.below(20)) },
    weight: [1, 30, 60, 200][rng.below(4)],
  }
}

// Whether this key meets the rule in README.md, once the tail is beyond it.
fn passes(at: Int, traffic: [Scan]) -> Bool {
  behind = traffic.filter(scan => (scan.end else at + 1) <= at).sum(scan => scan.weight)
  beyond = traffic.filter(scan => (scan.start else at - 1) >= at).sum(scan => scan.weight)
  cut = traffic.sum(scan => scan.weight) - behind - beyond
  behind >= 100 and 4 * cut <= behind + cut
}

test "whatever scans stay where they are, a tail is set apart just if some key meets the rule" (
  seed: Int,
) {
  var rng = random.new(seed), splitter = Splitter<Int>.new(Options { ..setting_apart, seed })
  direction = [1, -1][rng.below(2)]

  // The heavier tail leaves no room in a sample for any scan.
  weight = [1000, 1_000_000_000][rng.below(2)]
  follower_weight = [0, 200][rng.below(2)]
  old_key = [0, 0, 10_500][rng.below(3)]
  traffic = List.filled_by(1 + rng.below(6), _ => any_scan(edit rng))
    + [Scan { start: old_key, end: old_key + 1, weight: [100, 300][rng.below(2)] }]

  starts_in = [0, 35][rng.below(2)]
  for window in 0..80 {
    first = 10_000 + 100 * window
    for n in 0..10 { splitter.record(direction * (first + 10 * n), weight) }
    if window >= starts_in {
      for scan in traffic { scan.record(edit splitter, direction) }
      follower = Scan { start: first - 500, end: first + 100, weight: follower_weight }
      follower.record(edit splitter, direction)
    }

    splitter.end_window(1s)
    if splitter.proposals().first() is some(proposal) {
      at = rising_key(proposal, direction)
      expect at <= first and passes(at, traffic)
      return
    }
  }

  for at in 0..=15_000 by 100 { expect not passes(at, traffic) }
}
