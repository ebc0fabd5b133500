// Explains why a range that has stayed busy has no split that works. It doesn't decide whether to
// split: that's settled by trying keys, which also rules out patterns that have no name here.

import ./movement { direction, steps }
import ./options { Options }
import ./span { Span }
import ./split_point
import ./traffic { Traffic }

pub type Obstacle<K: Ordered + Copy + Owned> =
  // This key takes more than half of the load.
  | hot_key(K)
  // Most of the traffic has moved on to higher keys in every window, or to lower keys in every one.
  | advancing_tail
  // Scans run across every key that could balance the load.
  | long_scans
  // Anything else, such as a hot spot that jumps around.
  | unsettled

// The windows are oldest first.
pub fn diagnose<K: Ordered + Copy + Owned>(
  windows: [Traffic<K>],
  range: Span<K>,
  options: Options,
) -> Obstacle<K> {
  require windows.size >= 2

  if hot_key(windows) is some(key) { return :hot_key(key) }
  if is_tail(windows, range) { return :advancing_tail }
  if is_held_by_scans(windows[windows.size - 1], range, options) { return :long_scans }
  :unsettled
}

// The key has to take most of the latest window, so that one that has cooled down isn't named, and
// most of all the samples together, so that a hot spot that jumps around isn't.
fn hot_key<K: Ordered + Copy + Owned>(windows: [Traffic<K>]) -> K? {
  key = try (try windows.last()).heavy_key()
  hits = windows.sum(traffic => i128(traffic.hits(key)))
  if 2 * hits > windows.sum(traffic => i128(traffic.size)) { key } else { none }
}

fn is_tail<K: Ordered + Copy + Owned>(windows: [Traffic<K>], range: Span<K>) -> Bool {
  require windows.size >= 2

  moves = List.filled_by(windows.size - 1, at => {
    (rise, pairs) = steps(windows[at], windows[at + 1], range)
    direction(rise, pairs / 4)
  })

  moves.all(each => each == :up) or moves.all(each => each == :down)
}

// Whether no key would split even this one window, and that isn't down to a heavy key. Points can
// be divided anywhere else, so only scans are left to blame.
fn is_held_by_scans<K: Ordered + Copy + Owned>(
  traffic: Traffic<K>,
  range: Span<K>,
  options: Options,
) -> Bool {
  not traffic.points.any(key => is_too_heavy(traffic, key, options))
    and split_point.choose([traffic], range, options) is none
}

// Whether too little is on either side of this key to bring relief, even if a split could count
// every scan that reaches that side.
fn is_too_heavy<K: Ordered + Copy + Owned>(traffic: Traffic<K>, key: K, options: Options) -> Bool {
  division = traffic.divide(key)
  below = division.left + division.cut
  above = division.right + division.cut - traffic.hits(key)
  100 * max(below, above) < options.min_relief_percent * traffic.size
}
