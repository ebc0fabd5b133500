// Explains why a range that has stayed busy has no split that works. It doesn't decide whether to
// split: that's settled by trying keys, which also rules out patterns that have no name here.

import ./options { Options }
import ./span { Span }
import ./split_point
import ./traffic { Traffic }

pub type Obstacle<K: Ordered + Copy + Owned> =
  // This key takes more than half of the load.
  | hot_key(K)
  // The traffic has moved on to higher keys in every window, or to lower keys in every window.
  | advancing_tail
  // Scans run across every key that could balance the load.
  | long_scans
  // Anything else, such as a hot spot that jumps around.
  | unsettled

// The windows are oldest first.
pub fn diagnose<K: Ordered + Copy + Owned>(
  windows: [Traffic<K>],
  range: Span<K>,
  options: Options,
) -> Obstacle<K> {
  require windows.size >= 2

  if hot_key(windows) is some(key) { return :hot_key(key) }
  if is_tail(windows, range) { return :advancing_tail }
  if is_held_by_scans(windows[windows.size - 1], range, options) { return :long_scans }
  :unsettled
}

// The key has to take most of the latest window, so that one that has cooled down isn't named, and
// most of all the samples together, so that a hot spot that jumps around isn't.
fn hot_key<K: Ordered + Copy + Owned>(windows: [Traffic<K>]) -> K? {
  latest = try windows.last()
  key = try latest.points.max_by(point => latest.hits(point))
  if 2 * latest.hits(key) <= latest.size { return none }
  hits = windows.sum(traffic => i128(traffic.hits(key)))
  if 2 * hits > windows.sum(traffic => i128(traffic.size)) { key } else { none }
}

fn is_tail<K: Ordered + Copy + Owned>(windows: [Traffic<K>], range: Span<K>) -> Bool {
  keeps_moving(windows, range, (key, median) => key > median)
    or keeps_moving(windows, range, (key, median) => key < median)
}

// Whether two thirds of each window's accesses start beyond the median of the window before. In
// traffic that stays where it is, at most half would.
fn keeps_moving<K: Ordered + Copy + Owned>(
  windows: [Traffic<K>],
  range: Span<K>,
  is_beyond: fn(K, K) -> Bool,
) -> Bool {
  for index in 1..windows.size {
    earlier = starts_within(windows[index - 1], range).sorted()
    median = earlier.get(earlier.size / 2) else return false
    moved = starts_within(windows[index], range).count(key => is_beyond(key, median))
    if 3 * moved < 2 * windows[index].size { return false }
  }

  true
}

// A scan that comes from below enters the range at its start, wherever it began.
fn starts_within<K: Ordered + Copy + Owned>(traffic: Traffic<K>, range: Span<K>) -> List<K> {
  var starts = traffic.starts()
  if range.start is some(first) {
    for edit key in starts {
      if key < first { key = first }
    }
  }

  starts
}

// Whether no key would split even this one window, and that isn't down to a heavy key. Points can
// be divided anywhere else, so only scans are left to blame.
fn is_held_by_scans<K: Ordered + Copy + Owned>(
  traffic: Traffic<K>,
  range: Span<K>,
  options: Options,
) -> Bool {
  not traffic.points.any(key => is_too_heavy(traffic, key, options))
    and split_point.choose([traffic], range, options) is none
}

// Whether too little is on either side of this key to bring relief, even if a split could count
// every scan that reaches that side.
fn is_too_heavy<K: Ordered + Copy + Owned>(traffic: Traffic<K>, key: K, options: Options) -> Bool {
  division = traffic.divide(key)
  below = division.left + division.cut
  above = division.right + division.cut - traffic.hits(key)
  100 * max(below, above) < options.min_relief_percent * traffic.size
}
