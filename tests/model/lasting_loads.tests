// Compares the splitter with the model on failed splits. Random calls seldom keep a half busy for
// long. Here, each range keeps its load for a few windows at a time, and the loads are often right
// at a tenth of their total or at `busy_load`.

import hotranges { Options }
import random
import ./comparison { Comparison, Report, SmallLimit, point }
import ./model { Keys, key_count }

// Returns this many accesses, shared evenly by the keys.
fn spread_over(keys: Keys, count: Int) -> List<Report> {
  List.filled_by(count, n => point(keys.low + n % (keys.high - keys.low), 1))
}

// Returns whether a split was ever proposed for a half whose own split had failed.
fn compare_lasting_loads(seed: Int, max_ranges: Int? = none) -> Bool {
  var rng = random.new(seed)
  options = Options {
    busy_load: 9,
    quiet_load: 2,
    busy_windows: 3 + rng.below(2),
    quiet_windows: 2,
    max_ranges,
    sample_size: 10_000,
  }

  var both = Comparison.new(options), weights = Map<Keys, Int>(), has_split_again = false
  for _ in 0..60 {
    var reports = List<Report>()
    for range in both.model.ranges {
      if not weights.has(range.keys) or rng.below(6) == 0 {
        weights[range.keys] = [0, 1, 8, 9, 10, 81, 82, 90, 90][rng.below(9)]
      }

      inside = Keys { low: max(range.keys.low, 0), high: min(range.keys.high, key_count) }
      reports += spread_over(inside, weights[range.keys])
    }

    // A proposal that's settled here is partway through a window, and one below is between two.
    both.record(reports)
    both.settle_some(edit rng)
    _ = both.end_window(if rng.below(8) == 0 { 1us } else { 1s })
    if both.splitter.proposals().any(each => both.model.has_failed(both.model.range_of(each))) {
      has_split_again = true
    }

    both.settle_some(edit rng)
  }

  has_split_again
}

test "a split that fails doubles the wait of its busy half, and of no other range" (seed: Int) {
  _ = compare_lasting_loads(seed)
}

test "the lasting loads often get as far as splitting such a half" {
  expect List.filled_by(40, seed => compare_lasting_loads(seed)).count(each => each) >= 10
}

test "with a limit, their splits stay within it, and are only held back for lack of room" (
  seed: Int,
  max_ranges: SmallLimit,
) {
  _ = compare_lasting_loads(seed, max_ranges)
}
