// Chooses where to split a busy range, from the samples of its last few windows, oldest first.

import ./options { Options }
import ./span { Span }
import ./traffic { Division, Traffic }

// Returns the key that best balances the load and spares the scans, of those that work.
//
// Only the oldest window supplies candidates, so that the later ones are a fair trial of them. A
// key from the latest window may be one that a tail has only just passed. It would seem to divide
// the traffic, and yet all of that tail's next accesses would land on its other side.
pub fn choose<K: Ordered + Copy + Owned>(
  windows: [Traffic<K>],
  range: Span<K>,
  options: Options,
) -> K? {
  claim if result is some(at) { range.can_split_at(at) and works(windows, at, options) }

  oldest = try windows.first()
  (oldest.starts() + oldest.scan_ends)
    .filter(at => range.can_split_at(at) and works(windows, at, options))
    .max_by(at => score(windows, at))
}

// A key has to work in each window separately. Taken together, the windows of a moving hot spot
// look like traffic that's evenly spread.
pub fn works<K: Ordered + Copy + Owned>(windows: [Traffic<K>], at: K, options: Options) -> Bool {
  claim result == every traffic in windows { traffic.is_divided_by(at, options) }

  windows.all(traffic => is_worthwhile(traffic.divide(at), traffic.size, options))
}

// A scan that's cut loads both sides, so the busier side is only spared the accesses that go wholly
// to the other.
fn is_worthwhile(division: Division, size: Size, options: Options) -> Bool {
  proved require 0 <= division.left <= size,
    0 <= division.right <= size,
    -size <= division.cut <= size

  relief = min(division.left, division.right)
  100 * relief >= options.min_relief_percent * size
    and 100 * division.cut <= options.max_cut_percent * size
}

// The accesses that the busier side is spared, less one for each scan that has to be served twice.
fn score<K: Ordered + Copy + Owned>(windows: [Traffic<K>], at: K) -> i128 {
  var left: i128 = 0, right: i128 = 0, cut: i128 = 0
  for traffic in windows {
    division = traffic.divide(at)
    left += division.left
    right += division.right
    cut += division.cut
  }

  min(left, right) - cut
}
