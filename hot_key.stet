// Searches for a key at which to set a hot key apart from the rest of its range.

import ./diagnosis { Obstacle }
import ./options { Options }
import ./probe { Probe }
import ./span { Span }
import ./traffic { Access }

pub type HotKeySearch<K: Ordered + Copy + Owned> {
  pub readonly key: K,
  // This is at the hot key, and would part it from the keys below.
  below: Probe<K>,
  // This is at a key just above it, and would part it from those.
  above: Probe<K>? = none,
  // The nearest key above it at which an access of the open window starts.
  next_key: K? = none,
  // Its exact weight in the open window.
  pub readonly weight: Int = 0,
  // Whether that came to more than half of the last window.
  was_hot: Bool = false,
}
  claim @weight >= 0

pub fn HotKeySearch.new(key: K) -> HotKeySearch<K> {
  HotKeySearch { key, below: Probe.new(key, :below) }
}

pub fn HotKeySearch.record(edit self, key: K, weight: Size) {
  claim @has_weighed(:point(key), weight, old self)

  @below.record(key, weight)
  if edit @above is some(probe) { probe.record(key, weight) }
  if key == @key { @weight += weight }
  @note_start(key)
}

pub fn HotKeySearch.record_scan(edit self, scan: Span<K>, weight: Size) {
  claim @has_weighed(:scan(scan), weight, old self)

  @below.record_scan(scan, weight)
  if edit @above is some(probe) { probe.record_scan(scan, weight) }
  if scan.start is some(start) { @note_start(start) }
}

fn HotKeySearch.note_start(edit self, start: K) {
  if start <= @key { return }
  if @next_key is some(next) and next <= start { return }
  @next_key = start
}

// `total` is the weight of the whole window.
pub fn HotKeySearch.end_window(
  edit self,
  total: Int,
  elapsed: Duration,
  needed: Size,
  options: Options,
) {
  @was_hot = 2 * i128(@weight) > total
  @weight = 0
  @below.end_window(elapsed, needed, options)
  if edit @above is some(probe) { probe.end_window(elapsed, needed, options) }
}

// Samples often miss a key that has little more than half of the load. So if the window's obstacle
// is neither a hot key nor a tail, the exact weights decide.
pub fn HotKeySearch.is_still_hot(self, obstacle: Obstacle<K>) -> Bool {
  match obstacle {
    :hot_key(named) => named == @key
    :advancing_tail => false
    :long_scans | :unsettled => @was_hot
  }
}

// Picks the key above to probe in the next window. One that's passing is kept even if a nearer one
// turns up, or scattered traffic, whose nearest key is different in every window, would never
// finish a count.
pub fn HotKeySearch.pick_key_above(edit self) {
  next_key = @next_key.take()
  if @above is some(probe) and probe.passes > 0 { return }
  @above = next_key.map(key => Probe.new(key, :above))
}

// Returns the first probe that meets the test. The keys below are set apart before those above.
pub fn HotKeySearch.first_probe(self, test: pure fn(Probe<K>) -> Bool) -> read Probe<K>? {
  if test(@below) { return @below }
  if @above is some(probe) and test(probe) { probe } else { none }
}

pub spec fn HotKeySearch.all_probes(self, test: pure fn(Probe<K>) -> Bool) -> Bool {
  test(@below) and if @above is some(probe) { test(probe) }
}

// Each probe has gained this access.
pub spec fn HotKeySearch.has_weighed(
  self,
  access: Access<K>,
  weight: Int,
  before: HotKeySearch<K>,
) -> Bool {
  @weight <= before.weight + weight
    and @below.has_weighed(access, weight, before.below)
    and if before.above is some(earlier) {
      @above is some(probe) and probe.has_weighed(access, weight, earlier)
    } else {
      @above is none
    }
}
