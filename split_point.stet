// Chooses where to split a busy range, from the samples of its last few windows, oldest first.

import ./options { Options }
import ./span { Span }
import ./traffic { Division, Traffic }

// A forecast doubles a sample's error, so asking it for more relief than this would turn down the
// keys of traffic that isn't moving at all.
const max_forecast_percent = 25

// So many of a sample's accesses.
data Share { count: Size, size: Size }

fn Share.is_below(self, other: Share) -> Bool {
  i128(@count) * other.size < i128(other.count) * @size
}

// Returns the key that best balances the load and spares the scans, of those that work and look set
// to go on working.
//
// Only the oldest window supplies candidates, so that the later ones are a fair trial of them. A
// key from the latest window may be one that a tail has only just passed. It would seem to divide
// the traffic, and yet all of that tail's next accesses would land on its other side.
pub fn choose<K: Ordered + Copy + Owned>(
  windows: [Traffic<K>],
  range: Span<K>,
  options: Options,
) -> K? {
  claim if result is some(at) { range.can_split_at(at) and works(windows, at, options) }

  oldest = try windows.first()
  (oldest.starts() + oldest.scan_ends)
    .filter(at => range.can_split_at(at) and works(windows, at, options))
    .filter(at => not is_being_passed(windows, at, options))
    .max_by(at => score(windows, at))
}

// A key has to work in each window separately. Taken together, the windows of a moving hot spot
// look like traffic that's evenly spread.
pub fn works<K: Ordered + Copy + Owned>(windows: [Traffic<K>], at: K, options: Options) -> Bool {
  claim result == every traffic in windows { traffic.is_divided_by(at, options) }

  windows.all(traffic => is_worthwhile(traffic.divide(at), traffic.size, options))
}

// A scan that's cut loads both sides, so the busier side is only spared the accesses that go wholly
// to the other.
fn is_worthwhile(division: Division, size: Size, options: Options) -> Bool {
  proved require 0 <= division.left <= size,
    0 <= division.right <= size,
    -size <= division.cut <= size

  relief = min(division.left, division.right)
  100 * relief >= options.min_relief_percent * size
    and 100 * division.cut <= options.max_cut_percent * size
}

// A tail that's a few windows deep is divided by a key in every window that it takes to pass that
// key, and then never again.
fn is_being_passed<K: Ordered + Copy + Owned>(
  windows: [Traffic<K>],
  at: K,
  options: Options,
) -> Bool {
  require not windows.is_empty()

  left = windows.map(traffic => Share { count: traffic.divide(at).left, size: traffic.size })
  right = windows.map(traffic => Share { count: traffic.divide(at).right, size: traffic.size })
  is_draining(left, options) or is_draining(right, options)
}

// Whether a side's share has fallen in every window, and would be too little relief if it fell as
// far again. Load that only swings from side to side doesn't keep falling.
fn is_draining(shares: [Share], options: Options) -> Bool {
  require not shares.is_empty()

  for index in 1..shares.size {
    if not shares[index].is_below(shares[index - 1]) { return false }
  }

  oldest = shares[0]
  latest = shares[shares.size - 1]
  forecast = 2 * i128(latest.count) * oldest.size - i128(oldest.count) * latest.size
  percent = min(options.min_relief_percent, max_forecast_percent)
  100 * forecast < i128(percent) * oldest.size * latest.size
}

// The accesses that the busier side is spared, less one for each scan that has to be served twice.
fn score<K: Ordered + Copy + Owned>(windows: [Traffic<K>], at: K) -> i128 {
  var left: i128 = 0, right: i128 = 0, cut: i128 = 0
  for traffic in windows {
    division = traffic.divide(at)
    left += division.left
    right += division.right
    cut += division.cut
  }

  min(left, right) - cut
}
