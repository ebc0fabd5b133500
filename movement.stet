// Measures how far a range's traffic has moved from one window's sample to the next. Keys can only
// be compared, so that's a count of accesses, and not a distance.

import ./span { Side, Span }
import ./traffic { Traffic }

pub type Direction = up | down | still

pub fn direction(rise: i128, threshold: i128) -> Direction {
  if rise > threshold { :up } else if rise < -threshold { :down } else { :still }
}

// Pairs each access of one window with each of the next. Returns how many more pairs step up than
// down, and how many there are. Traffic that stays where it is cancels out, so a tail with half of
// the load leaves a quarter of the pairs, wherever it is in the range. A queue's two ends leave
// half.
pub fn steps<K: Ordered + Copy + Owned>(
  earlier: Traffic<K>,
  later: Traffic<K>,
  range: Span<K>,
) -> (i128, i128) {
  // So those of two steps can be added.
  claim result.0.abs() <= 1 << 112

  before = starts_within(earlier, range).sorted()
  rise = starts_within(later, range).sum(key => {
    below = before.partition_point(each => each < key)
    above = before.size - before.partition_point(each => each <= key)
    i128(below - above)
  })

  (rise, i128(earlier.size) * later.size)
}

// How far the traffic has moved away from this side, from -1 to 1.
pub fn step_away<K: Ordered + Copy + Owned>(
  behind: Side,
  earlier: Traffic<K>,
  later: Traffic<K>,
  range: Span<K>,
) -> F64 {
  (rise, pairs) = steps(earlier, later, range)
  F64(if behind == :below { rise } else { -rise }) / F64(pairs)
}

// A scan that comes from below enters the range at its start, so it doesn't move within the range.
pub fn starts_within<K: Ordered + Copy + Owned>(traffic: Traffic<K>, range: Span<K>) -> List<K> {
  traffic.starts().filter(key => range.has(key))
}
