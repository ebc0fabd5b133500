// Compares the splitter with the model on hot keys and tails.

import hotranges { Options, Proposal }
import random { Rng }
import ../helpers { only_proposal }
import ./comparison { Comparison, Report, SmallLimit, point }
import ./model { Keys, Model, ModelRange, key_count }

// The traffic of a stretch of windows. A heavy key moves on by `step` keys in each, and the rest
// stays where it is.
data Stretch { heavy_key: Int, heavy_weight: Int, step: Int, others: List<(Keys, Int)> }

fn any_stretch(edit rng: Rng) -> Stretch {
  step = [0, 0, 1, -1][rng.below(4)]
  Stretch {
    heavy_key: if step == 0 { rng.below(key_count) } else if step > 0 { 2 } else { key_count - 3 },
    heavy_weight: [0, 45, 45, 200][rng.below(4)],
    step,
    others: List.filled_by(rng.below(6), _ => {
      low = [0, key_count - 1, rng.below(key_count)][rng.below(3)]
      high = min(low + [1, 1, 2, 6][rng.below(4)], key_count)
      (Keys { low, high }, [1, 2, 3, 3][rng.below(4)])
    }),
  }
}

fn Stretch.reports(self) -> List<Report> {
  List.filled(@heavy_weight, point(@heavy_key, 1))
    + @others.map(((keys, weight)) => Report { keys, weight, is_scan: true })
}

// The range has had no proposal, and has been called this hot key, for its count and two more
// windows after the first. So no key next to it can have been passing steadily.
fn expect_none_overdue(key: Int, range: ModelRange, model: Model) {
  expect not model.may_set_apart(range, key)
  nearest =
    range.past.last_items(model.busy_windows(range) + 2).map(each => each.nearest_above(key))
  if nearest[0] is some(at) and nearest.all(each => each == at) {
    expect not model.may_set_apart(range, at)
  }
}

// Returns how many windows in a row each key has now been called hot, given the counts before the
// last window. None may have waited too long for its set-apart.
fn count_hot_windows(before: Map<Int, Int>, both: Comparison) -> Map<Int, Int> {
  var counts = Map<Int, Int>()
  for index, shown in both.splitter.ranges() {
    :unsplittable(:hot_key(key)) = shown.status else continue
    counts[key] = (before.get(key) else 0) + 1
    range = both.model.ranges[index]
    if counts[key] > both.model.busy_windows(range) + 2 {
      expect_none_overdue(key, range, both.model)
    }
  }

  counts
}

fn kinds_of(proposal: Proposal<Int>, model: Model) -> List<Text> {
  set_apart = proposal.set_apart else return []
  obstacle = if set_apart.obstacle == :advancing_tail { "tail" } else { "key" }
  var kinds: List<Text> = ["{obstacle} {set_apart.side}"]
  if model.has_failed(model.range_of(proposal)) { kinds.push("after a failure") }
  if model.range_of(proposal).held_for > 0 { kinds.push("after being held back") }
  kinds
}

// Hot keys and tails come and go, among traffic that's often right at `set_apart_load` or at the
// limit on cuts. Returns the kinds of set-apart that were proposed.
fn compare_set_aparts(seed: Int, max_ranges: Int? = none) -> Set<Text> {
  var rng = random.new(seed)
  options = Options {
    busy_load: 20,
    quiet_load: 10,
    busy_windows: 3 + rng.below(2),
    // A merge has to be slower than a set-apart, or it would seldom make room for one that's held.
    quiet_windows: if max_ranges is none { 2 } else { 8 },
    max_cut_percent: [0, 25, 50, 100][rng.below(4)],
    set_apart_load: 1 + rng.below(3),
    max_ranges,
    sample_size: [64, 10_000][rng.below(2)],
    seed,
  }

  var both = Comparison.new(options), kinds = Set<Text>()
  var stretch = any_stretch(edit rng), hot_for = Map<Int, Int>()
  for _ in 0..150 {
    stretch.heavy_key += stretch.step
    if rng.below(15) == 0 or not (0 <= stretch.heavy_key < key_count) {
      stretch = any_stretch(edit rng)
    }

    // The other traffic often moves away just after a split, which may fail it.
    if both.model.ranges.any(range => range.past.is_empty()) and rng.below(2) == 0 {
      stretch.others = any_stretch(edit rng).others
    }

    both.record(stretch.reports())
    if rng.below(4) == 0 { both.settle_some(edit rng) }
    _ = both.end_window(1s)

    hot_for = count_hot_windows(hot_for, both)
    for proposal in both.splitter.proposals() { kinds.extend(kinds_of(proposal, both.model)) }

    both.settle_some(edit rng)
  }

  kinds
}

test "every set-apart is allowed and in its place, and stands for just as long as it passes" (
  seed: Int,
) {
  _ = compare_set_aparts(seed)
}

test "those stretches reach every kind of set-apart" {
  var kinds = Set<Text>()
  for seed in 0..100 { kinds.add_all(compare_set_aparts(seed)) }
  expect kinds.keys().sorted()
    == ["after a failure", "key above", "key below", "tail above", "tail below"]
}

test "with a limit, set-aparts stay within it, and are only held back for lack of room" (
  seed: Int,
  max_ranges: SmallLimit,
) {
  _ = compare_set_aparts(seed, max_ranges)
}

// A long run of the stretches found this.
test "a tail that jumps back just as there's room for its set-apart isn't moved" {
  options = Options {
    busy_load: 20,
    quiet_load: 10,
    busy_windows: 4,
    quiet_windows: 8,
    max_cut_percent: 100,
    set_apart_load: 3,
    max_ranges: 3,
    sample_size: 10_000,
  }

  var both = Comparison.new(options, [9, 11])
  scans = [(4, 6), (6, 12), (0, 1), (11, 12), (2, 8)].map(((low, high)) => (Keys { low, high }, 3))
  for heavy_key in reverse 0..10 {
    both.record(Stretch { heavy_key, heavy_weight: 200, step: -1, others: scans }.reports())
    _ = both.end_window(1s)
  }

  expect both.splitter.range_of(0).status == :at_limit
  merge = only_proposal(both.splitter)
  expect merge.action == :merge
  both.confirm(merge)

  // The set-apart that was held back is at 6, and would have the keys above that moved.
  others = [(4, 10, 3), (10, 11, 2), (0, 1, 3), (11, 12, 1)].map(
    ((low, high, weight)) => (Keys { low, high }, weight)
  )
  both.record(Stretch { heavy_key: 7, heavy_weight: 45, step: 0, others }.reports())
  _ = both.end_window(1s)
  expect both.splitter.proposals().is_empty()
}

test "those stretches reach a set-apart that's proposed after being held back" {
  expect List
    .filled_by(150, seed => seed)
    .any(seed => compare_set_aparts(seed, 3).has("after being held back"))
}
