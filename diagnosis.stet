// Explains why a range that has stayed busy has no split that works. It doesn't decide whether to
// split: that's settled by trying keys, which also rules out patterns that have no name here.

import ./options { Options }
import ./span { Side, Span }
import ./split_point
import ./traffic { Traffic }

pub type Obstacle<K: Ordered + Copy + Owned> =
  // This key takes more than half of the load.
  | hot_key(K)
  // Most of the traffic has moved on to higher keys in every window, or to lower keys in every one.
  | advancing_tail
  // Scans run across every key that could balance the load.
  | long_scans
  // Anything else, such as a hot spot that jumps around.
  | unsettled

type Movement = up | down | still

// The windows are oldest first.
pub fn diagnose<K: Ordered + Copy + Owned>(
  windows: [Traffic<K>],
  range: Span<K>,
  options: Options,
) -> Obstacle<K> {
  require windows.size >= 2

  if hot_key(windows) is some(key) { return :hot_key(key) }
  if is_tail(windows, range) { return :advancing_tail }
  if is_held_by_scans(windows[windows.size - 1], range, options) { return :long_scans }
  :unsettled
}

// The key has to take most of the latest window, so that one that has cooled down isn't named, and
// most of all the samples together, so that a hot spot that jumps around isn't.
fn hot_key<K: Ordered + Copy + Owned>(windows: [Traffic<K>]) -> K? {
  key = try (try windows.last()).heavy_key()
  hits = windows.sum(traffic => i128(traffic.hits(key)))
  if 2 * hits > windows.sum(traffic => i128(traffic.size)) { key } else { none }
}

fn is_tail<K: Ordered + Copy + Owned>(windows: [Traffic<K>], range: Span<K>) -> Bool {
  require windows.size >= 2

  moves = List.filled_by(windows.size - 1, at => {
    (rise, pairs) = steps(windows[at], windows[at + 1], range)
    movement(rise, pairs / 4)
  })

  moves.all(each => each == :up) or moves.all(each => each == :down)
}

// If the traffic is moving on, returns the side that it leaves behind. This takes the last three
// windows together, and asks for less movement than naming a tail does: less by about twice the
// samples' error, but at least half as much.
pub fn side_behind<K: Ordered + Copy + Owned>(windows: [Traffic<K>], range: Span<K>) -> Side? {
  require windows.size >= 3

  last = windows.size - 1
  (first_rise, first_pairs) = steps(windows[last - 2], windows[last - 1], range)
  (second_rise, second_pairs) = steps(windows[last - 1], windows[last], range)
  pairs = first_pairs + second_pairs
  margin = pairs / max(windows[last].size.isqrt(), 8)
  match movement(first_rise + second_rise, pairs / 4 - margin) {
    :up => :below
    :down => :above
    :still => none
  }
}

// Whether the traffic is leaving this side behind, and the last window has moved by more than a
// third as much as the one before did. One long step would be enough for `side_behind` alone.
pub fn is_still_moving<K: Ordered + Copy + Owned>(
  windows: [Traffic<K>],
  range: Span<K>,
  behind: Side,
) -> Bool {
  require windows.size >= 3

  last = windows.size - 1
  side_behind(windows, range) == behind
    and 3.0 * step_away(behind, windows[last - 1], windows[last], range)
      > step_away(behind, windows[last - 2], windows[last - 1], range)
}

// How far the traffic has moved away from this side, from -1 to 1.
fn step_away<K: Ordered + Copy + Owned>(
  behind: Side,
  earlier: Traffic<K>,
  later: Traffic<K>,
  range: Span<K>,
) -> F64 {
  (rise, pairs) = steps(earlier, later, range)
  F64(if behind == :below { rise } else { -rise }) / F64(pairs)
}

fn movement(rise: i128, threshold: i128) -> Movement {
  if rise > threshold { :up } else if rise < -threshold { :down } else { :still }
}

// Pairs each access of one window with each of the next. Returns how many more pairs step up than
// down, and how many there are. Traffic that stays where it is cancels out, so a tail with half of
// the load leaves a quarter of the pairs, wherever it is in the range. A queue's two ends leave
// half.
fn steps<K: Ordered + Copy + Owned>(
  earlier: Traffic<K>,
  later: Traffic<K>,
  range: Span<K>,
) -> (i128, i128) {
  // So those of two steps can be added.
  claim result.0.abs() <= 1 << 112

  before = starts_within(earlier, range).sorted()
  rise = starts_within(later, range).sum(key => {
    below = before.partition_point(each => each < key)
    above = before.size - before.partition_point(each => each <= key)
    i128(below - above)
  })

  (rise, i128(earlier.size) * later.size)
}

// A scan that comes from below enters the range at its start, so it doesn't move within the range.
pub fn starts_within<K: Ordered + Copy + Owned>(traffic: Traffic<K>, range: Span<K>) -> List<K> {
  traffic.starts().filter(key => range.has(key))
}

// Whether no key would split even this one window, and that isn't down to a heavy key. Points can
// be divided anywhere else, so only scans are left to blame.
fn is_held_by_scans<K: Ordered + Copy + Owned>(
  traffic: Traffic<K>,
  range: Span<K>,
  options: Options,
) -> Bool {
  not traffic.points.any(key => is_too_heavy(traffic, key, options))
    and split_point.choose([traffic], range, options) is none
}

// Whether too little is on either side of this key to bring relief, even if a split could count
// every scan that reaches that side.
fn is_too_heavy<K: Ordered + Copy + Owned>(traffic: Traffic<K>, key: K, options: Options) -> Bool {
  division = traffic.divide(key)
  below = division.left + division.cut
  above = division.right + division.cut - traffic.hits(key)
  100 * max(below, above) < options.min_relief_percent * traffic.size
}
