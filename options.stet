// The settings of a splitter, and what they count as busy and as quiet.

import ./sample { SampleSize }

// One window can't tell a lasting load from a burst.
pub type WindowCount = Int where it >= 2

// Two samples can't tell a tail from sampling error, or from load that swings from side to side.
pub type BusyWindowCount = Int where it >= 3

pub type Percent = Int where 0 <= it <= 100

// A perfect split takes away half of the load, and a sample needs some room for its error.
pub type ReliefPercent = Int where 1 <= it <= 45

pub type MinWindow = Duration where it >= 0s

// With a load of 0, a key could be set apart from nothing at all.
pub type SetApartLoad = Int where it >= 1

// There's always at least one range.
pub type MaxRanges = Int where it >= 1

pub data Options {
  // A range is busy when its load, in weight per second, is at least this.
  busy_load: Int,
  // A range is quiet when its load is less than this.
  quiet_load: Int,
  // How many windows in a row a range has to be busy before a split is proposed.
  busy_windows: BusyWindowCount = 3,
  // How many windows in a row two neighbors have to be quiet before a merge is proposed.
  quiet_windows: WindowCount = 10,
  // A window stays open until it has lasted this long.
  min_window: MinWindow = 100ms,
  // A split has to take at least this share of the range's load off its busier side.
  min_relief_percent: ReliefPercent = 25,
  // The scans that a split cuts may be at most this share of the range's load.
  max_cut_percent: Percent = 25,
  // If this is set, a hot key or a tail is parted from other traffic that has at least this load.
  set_apart_load: SetApartLoad? = none,
  // If this is set, no split is proposed that could lead to more ranges than this.
  max_ranges: MaxRanges? = none,
  // The most accesses that are kept from one window of one range.
  sample_size: SampleSize = 128,
  // The same seed and the same calls give the same proposals.
  seed: Int = 0,
} where 0 <= quiet_load <= busy_load and busy_load > 0

// These compare products, because loads that were rounded could add up to less than their true
// total, and let through a merge that should be refused.
pub fn Options.is_busy(self, weight: Int, elapsed: Duration) -> Bool {
  claim result == (weight * 1_000_000 >= @busy_load * elapsed.micros())

  has_load(@busy_load, weight, elapsed)
}

pub fn Options.are_busy_together(self, left: Int, right: Int, elapsed: Duration) -> Bool {
  claim result == ((left + right) * 1_000_000 >= @busy_load * elapsed.micros())

  has_load(@busy_load, i128(left) + right, elapsed)
}

pub fn Options.is_quiet(self, weight: Int, elapsed: Duration) -> Bool {
  claim result == (weight * 1_000_000 < @quiet_load * elapsed.micros())

  not has_load(@quiet_load, weight, elapsed)
}

pub fn Options.is_enough_to_set_apart(self, weight: Int, elapsed: Duration) -> Bool {
  claim result == (@set_apart_load is some(load) and weight * 1_000_000 >= load * elapsed.micros())

  @set_apart_load is some(load) and has_load(load, weight, elapsed)
}

// Whether the weight comes to at least this much per second.
inline fn has_load(load: Int, weight: i128, elapsed: Duration) -> Bool {
  weight * 1s.micros() >= i128(load) * elapsed.micros()
}
