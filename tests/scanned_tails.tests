// Setting a tail apart when scans cut the keys that it has passed.

import hotranges { Options, Proposal, Splitter }
import random { Rng }
import ./helpers { only_proposal, setting_apart }
import ./workloads { Scan, Tail, head }

// Returns the boundary that the tail would have if it were rising, given that it's its set-apart.
fn rising_key(proposal: Proposal<Int>, tail: Tail) -> Int {
  expect proposal.set_apart == tail.set_apart()
  if tail.direction > 0 { proposal.at } else { 1 - proposal.at }
}

test "scans of a tail's latest keys, or of its first ones, only hold up a set-apart until they end" {
  var splitter = Splitter<Int>.new(Options { ..setting_apart, seed: each(0..3) })
  tail = Tail {}
  do_scans_follow = each(true, false)
  for window in 1..=12 {
    if do_scans_follow {
      splitter.record_scan(head(window - 6), none, weight: 200)
    } else {
      splitter.record_scan(0, head(7), weight: 200)
    }

    tail.run(edit splitter, window)
  }

  expect tail.is_set_apart_by(only_proposal(splitter))
}

test "a report on everything since a fixed key doesn't stop a set-apart" {
  tail = Tail { direction: each(1, -1) }
  weight = each(200, 0)
  for seed in 0..100 {
    var splitter = Splitter<Int>.new(Options { ..setting_apart, seed })
    for window in 1..=20 { Tail { ..tail, behind: 0 }.run(edit splitter, window) }
    for window in 21..=40 {
      Scan { start: 30_000, end: none, weight }.record(edit splitter, tail.direction)
      tail.run(edit splitter, window)
      if not splitter.proposals().is_empty() { break }
    }

    proposal = only_proposal(splitter)
    at = rising_key(proposal, tail)
    if weight > 0 { expect 300 <= at <= 30_000 } else { expect proposal.window == 23 }
  }
}

test "nor does a scan of the tail's first keys, along with one of its latest" {
  tail = Tail { direction: each(1, -1) }
  for seed in 0..100 {
    var splitter = Splitter<Int>.new(Options { ..setting_apart, seed })
    for window in 1..=30 {
      for (start, end) in [(10_000, 20_000), (head(window - 3), head(window + 1))] {
        Scan { start, end, weight: 200 }.record(edit splitter, tail.direction)
      }

      tail.run(edit splitter, window)
      if not splitter.proposals().is_empty() { break }
    }

    proposal = only_proposal(splitter)
    at = rising_key(proposal, tail)
    expect 300 <= at <= 10_000 or 20_000 <= at <= head(proposal.window - 3)
  }
}

// Its limits are multiples of 100, up to 15,000.
fn any_scan(edit rng: Rng) -> Scan {
  start = 9000 + 100 * rng.below(40)
  Scan {
    start: if rng.below(8) == 0 { none } else { start },
    end: if rng.below(2) == 0 { none } else { start + 100 * (1 + rng.below(20)) },
    weight: [1, 30, 60, 200][rng.below(4)],
  }
}

// Whether this key meets the rule in README.md, once the tail is beyond it.
fn passes(at: Int, traffic: [Scan]) -> Bool {
  behind = traffic.filter(scan => (scan.end else at + 1) <= at).sum(scan => scan.weight)
  beyond = traffic.filter(scan => (scan.start else at - 1) >= at).sum(scan => scan.weight)
  cut = traffic.sum(scan => scan.weight) - behind - beyond
  behind >= 100 and 4 * cut <= behind + cut
}

test "whatever scans stay where they are, a tail is set apart just if some key meets the rule" (
  seed: Int,
) {
  var rng = random.new(seed), splitter = Splitter<Int>.new(Options { ..setting_apart, seed })
  direction = [1, -1][rng.below(2)]

  // The heavier tail leaves no room in a sample for any scan.
  weight = [1000, 1_000_000_000][rng.below(2)]
  follower_weight = [0, 200][rng.below(2)]
  old_key = [0, 0, 10_500][rng.below(3)]
  traffic = List.filled_by(1 + rng.below(6), _ => any_scan(edit rng))
    + [Scan { start: old_key, end: old_key + 1, weight: [100, 300][rng.below(2)] }]

  starts_in = [0, 35][rng.below(2)]
  for window in 0..80 {
    first = 10_000 + 100 * window
    for n in 0..10 { splitter.record(direction * (first + 10 * n), weight) }
    if window >= starts_in {
      for scan in traffic { scan.record(edit splitter, direction) }
      follower = Scan { start: first - 500, end: first + 100, weight: follower_weight }
      follower.record(edit splitter, direction)
    }

    splitter.end_window(1s)
    if splitter.proposals().first() is some(proposal) {
      at = rising_key(proposal, Tail { direction })
      expect at <= first and passes(at, traffic)
      return
    }
  }

  for at in 0..=15_000 by 100 { expect not passes(at, traffic) }
}
