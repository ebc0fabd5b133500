// Compares the splitter with the model on calls of every kind, in any order.

import hotranges { Options, Proposal }
import random { Rng }
import ./comparison { Comparison, Report, SmallLimit, point }
import ./model { Keys, key_count }

// Returns this many accesses and scans near `focus`.
fn any_reports(count: Int, focus: Int, edit rng: Rng) -> List<Report> {
  List.filled_by(count, _ => {
    key = (focus + rng.below(5)) % key_count
    weight = rng.below(4)
    if rng.below(5) > 0 { return point(key, weight) }

    low = if rng.below(8) == 0 { -1 } else { key }
    high = min(key + 1 + rng.below(3), key_count + 1)
    Report { keys: Keys { low, high }, weight, is_scan: true }
  })
}

// Makes random calls on both, and returns the kinds of things that happened.
fn compare(options: Options, edit rng: Rng) -> Set<Text> {
  var both = Comparison.new(options, [3, 6, 9]), events = Set<Text>()

  // Each window has `pace` accesses as well as the bursts, so that a range can stay busy.
  var seen = List<Proposal<Int>>(), outdated = List<Proposal<Int>>(), focus = 0, pace = 0
  for _ in 0..200 {
    before = both.splitter.proposals()
    match rng.below(11) {
      0..=3 => {
        count = rng.below(20)
        both.record(any_reports(count, focus, edit rng))
        if both.splitter.proposals() != before { events.add("surge") }
      }
      4..=6 => {
        both.record(any_reports(pace, focus, edit rng))
        has_ended = both.end_window(any_elapsed(edit rng))
        if not has_ended and not both.splitter.proposals().is_empty() { events.add("short window") }
      }
      7 => {
        focus = rng.below(key_count)
        pace = [0, 0, 10, 60][rng.below(4)]
      }
      else => if rng.choice(seen.last_items(4)) is some(proposal) {
        kind = if before.has(proposal) { proposal.action.name } else { "outdated" }
        if rng.below(3) == 0 {
          both.decline(proposal)
          events.add("decline {kind}")
        } else {
          both.confirm(proposal)
          events.add("confirm {kind}")
        }
      }
    }

    standing = both.splitter.proposals()
    for proposal in standing {
      expect not outdated.has(proposal)
      seen.push_unique(proposal)
      if proposal.action == :split {
        is_whole = both.model.knows_samples(both.model.range_of(proposal))
        events.add(if is_whole { "split of whole samples" } else { "split of full samples" })
      }
    }

    outdated = seen.filter(proposal => not standing.has(proposal))
  }

  events
}

fn any_elapsed(edit rng: Rng) -> Duration {
  if rng.below(4) == 0 { [1us, 40ms, 60ms][rng.below(3)] } else { (1 + rng.below(2)) * 1s }
}

// The percentages and the sample's size are often at the ends of their ranges.
fn any_options(edit rng: Rng) -> Options {
  busy_load = 1 + rng.below(16)
  Options {
    busy_load,
    quiet_load: rng.below(busy_load + 1),
    busy_windows: 3 + rng.below(2),
    quiet_windows: 2 + rng.below(3),
    min_window: [0s, 100ms, 100ms, 2s][rng.below(4)],
    min_relief_percent: [1, 10, 25, 25, 40, 45][rng.below(6)],
    max_cut_percent: [0, 10, 25, 100][rng.below(4)],
    sample_size: [64, 64, 65, Int.max_value()][rng.below(4)],
    seed: rng.below(1000),
  }
}

test "every proposal is allowed, none is missing, and only those that stand are accepted" (
  seed: Int,
) {
  var rng = random.new(seed)
  options = Options {
    busy_load: 8,
    quiet_load: 6,
    busy_windows: 3,
    quiet_windows: 3,
    sample_size: 10_000,
  }

  _ = compare(options, edit rng)
}

test "the same goes for any options" (seed: Int) {
  var rng = random.new(seed)
  options = any_options(edit rng)
  _ = compare(options, edit rng)
}

test "the random calls reach every kind of outcome" {
  var rng = random.new(0), events = Set<Text>()
  for _ in 0..30 {
    options = any_options(edit rng)
    events.add_all(compare(options, edit rng))
  }

  expect events.keys().sorted() == [
    "confirm merge",
    "confirm outdated",
    "confirm split",
    "decline merge",
    "decline outdated",
    "decline split",
    "short window",
    "split of full samples",
    "split of whole samples",
    "surge",
  ]
}

test "with a limit, splits stay within it, and are only held back for lack of room" (
  seed: Int,
  max_ranges: SmallLimit,
) {
  var rng = random.new(seed)
  options = Options { ..any_options(edit rng), max_ranges }
  _ = compare(options, edit rng)
}
