// The rules for setting a tail apart from the traffic behind it: which way it's going, which keys
// to probe, and whether it's still there when one of them is due. Naming a tail in a range's status
// is up to diagnosis.stet.
//
// `windows` is always the samples of the range's busy streak, oldest first.

import ./diagnosis { Obstacle }
import ./movement { direction, starts_within, step_away, steps }
import ./options { Options }
import ./probe { Load, Loads, Probe }
import ./span { Side, Span }
import ./traffic { Access, Traffic }

// A queue whose consumer is up to this many windows behind is all one tail.
const max_queue_lag = 4

// A key behind a tail waits this many windows for the scans that cut it to move on.
const max_scan_wait = 8

pub type TailSearch<K: Ordered + Copy + Owned> {
  slow_tail: SlowTail<K> = SlowTail {},
  // The side that the tail is leaving behind, while there's a tail to follow.
  behind: Side? = none,
  // There are none until the samples have shown a key that it has passed.
  probes: Box<TailProbes<K>>? = none,
}

pub fn TailSearch.new() -> TailSearch<K> { TailSearch {} }

pub fn TailSearch.has_tail(self) -> Bool { @behind is not none }

pub fn TailSearch.has_probes(self) -> Bool { @probes is not none }

pub fn TailSearch.record(edit self, key: K, weight: Size) {
  claim @has_weighed(:point(key), weight, old self)

  edit probes = @probes else return
  probes.eager.record(key, weight)
  probes.patient.record(key, weight)
}

pub fn TailSearch.record_scan(edit self, scan: Span<K>, weight: Size) {
  claim @has_weighed(:scan(scan), weight, old self)

  edit probes = @probes else return
  probes.eager.record_scan(scan, weight)
  probes.patient.record_scan(scan, weight)
  if probes.scan_wait == max_scan_wait and weight > 0 { probes.note_edge(scan) }
}

pub fn TailSearch.end_window(edit self, elapsed: Duration, needed: Size, options: Options) {
  edit probes = @probes else return
  probes.eager.end_window(elapsed, needed, options)
  probes.patient.end_window(elapsed, needed, options)
}

// Returns the first probe that meets the test.
pub fn TailSearch.first_probe(self, test: pure fn(Probe<K>) -> Bool) -> read Probe<K>? {
  probes = try @probes
  if test(probes.eager) { return probes.eager }
  if test(probes.patient) { probes.patient } else { none }
}

// Picks the keys to probe in the next window, given the obstacle of the one that has just ended.
// Unless `may_start`, it only follows the tail that it had.
pub fn TailSearch.follow(
  edit self,
  obstacle: Obstacle<K>,
  windows: [Traffic<K>],
  range: Span<K>,
  may_start: Bool,
) {
  require windows.size >= 3

  followed = @behind
  if @has_gone_back(windows.size) { @restart(none) }
  @slow_tail.follow(windows)
  sighting = @sight(obstacle, windows, range) else return @restart(none)
  if not may_start and sighting.behind != followed { return @restart(none) }
  if sighting.behind != @behind { @restart(sighting.behind) }

  passed = sighting.passed else return
  fresh = Probe.new(passed, sighting.behind)
  if edit @probes is some(probes) {
    probes.replace_failed(fresh)
  } else {
    @probes = Box.of(TailProbes { eager: fresh, patient: fresh })
  }
}

fn TailSearch.restart(edit self, behind: Side?) {
  @behind = behind
  @probes = none
}

// Whether it has jumped back behind a key that it had passed, which leaves most of the load on the
// side to move. So may a queue's consumer, but only while the key is passing and not yet due.
fn TailSearch.has_gone_back(self, needed: Size) -> Bool {
  @first_probe(probe => {
    (probe.verdict == :too_light or probe.passes >= needed) and not probe.moves_the_lighter_side()
  }) is not none
}

// The side that a tail is leaving behind, and a key that it has passed, if one is known.
data Sighting<K: Ordered + Copy + Owned> { behind: Side, passed: K? }

// Samples often miss a tail that has little more than half of the load. So one that isn't named is
// still followed, as long as they show it moving the same way.
fn TailSearch.sight(
  self,
  obstacle: Obstacle<K>,
  windows: [Traffic<K>],
  range: Span<K>,
) -> Sighting<K>? {
  require windows.size >= 3

  is_named = obstacle == :advancing_tail
  if not is_named and @slow_tail.sighting() is some(slow) { return slow }
  if obstacle is :hot_key(_) or not (is_named or @has_tail()) { return none }

  behind = try side_behind(windows, range)
  if not is_named and behind != @behind { return none }
  Sighting { behind, passed: passed_key(windows, range, behind) }
}

// If the traffic is moving on, returns the side that it leaves behind. This takes the last three
// windows together, and asks for less movement than naming a tail does: less by about twice the
// samples' error, but at least half as much.
fn side_behind<K: Ordered + Copy + Owned>(windows: [Traffic<K>], range: Span<K>) -> Side? {
  require windows.size >= 3

  last = windows.size - 1
  (first_rise, first_pairs) = steps(windows[last - 2], windows[last - 1], range)
  (second_rise, second_pairs) = steps(windows[last - 1], windows[last], range)
  pairs = first_pairs + second_pairs
  margin = pairs / max(windows[last].size.isqrt(), 8)
  match direction(first_rise + second_rise, pairs / 4 - margin) {
    :up => :below
    :down => :above
    :still => none
  }
}

// Returns the key that the largest share of the traffic has crossed since the oldest window, and of
// several such keys, the one that's furthest on. Traffic that stays where it is crosses no key, so
// it doesn't matter how much of that is behind the tail or ahead of it.
fn passed_key<K: Ordered + Copy + Owned>(
  windows: [Traffic<K>],
  range: Span<K>,
  behind: Side,
) -> K? {
  require windows.size >= 3

  // The key's count will take `windows.size` more windows. It comes from far enough back that a
  // queue's consumer is past it before the last of those, and so isn't parted from its producer.
  age = max(max_queue_lag + 1 - windows.size, 1)
  var keys = starts_within(windows[windows.size - 1 - age], range).sorted()
  if behind == :below { keys.reverse() }

  (oldest, latest) = (windows[0], windows[windows.size - 1])
  before = starts_within(oldest, range).sorted()
  now = starts_within(latest, range).sorted()
  keys.max_by(key => {
    i128(count_past(now, key, behind)) * oldest.size
      - i128(count_past(before, key, behind)) * latest.size
  })
}

// Counts the sorted keys that are further on than this one.
fn count_past<K: Ordered>(keys: [K], key: K, behind: Side) -> Size {
  match behind {
    :below => keys.size - keys.partition_point(each => each <= key)
    :above => keys.partition_point(each => each < key)
  }
}

// Two keys that the tail has passed.
data TailProbes<K: Ordered + Copy + Owned> {
  // This moves up to the tail whenever it fails.
  eager: Probe<K>,
  // This only does so if it lacks load, since it may just have to wait for scans of the latest keys
  // to move on.
  patient: Probe<K>,
  // How many windows it has waited for that.
  scan_wait: Int = 0,
  // The nearest key behind it at which one of the open window's scans stops being cut.
  scan_edge: K? = none,
}

// `fresh` is at the key that the tail has just passed.
//
// If the scans don't move on, the patient probe steps back to the nearest edge of one. That skips
// no key that would have passed, since those in between cut all of the same scans, and have no more
// load behind them.
fn TailProbes.replace_failed(edit self, fresh: Probe<K>) {
  edge = @scan_edge.take()
  if @eager.passes == 0 { @eager = fresh }
  match @patient.verdict {
    some(:too_light) => @patient = fresh
    some(:cuts_too_much) if @scan_wait < max_scan_wait => @scan_wait += 1
    some(:cuts_too_much) => @patient = Probe.new(edge else fresh.at, fresh.side)
    some(:passed) | none => {}
  }
}

fn TailProbes.note_edge(edit self, scan: Span<K>) {
  if not scan.can_split_at(@patient.at) { return }
  edge = (if @patient.side == :below { scan.start } else { scan.end }) else return
  if @scan_edge is some(nearest) and not @patient.side.is_further(nearest, than: edge) { return }
  @scan_edge = edge
}

// Whether the last window had a tail on the side that stays. The samples can't tell alone: when a
// tail goes, the traffic ahead of it takes over its share, which looks like a step onward.
pub fn TailSearch.is_beyond(self, probe: Probe<K>, windows: [Traffic<K>], range: Span<K>) -> Bool {
  require windows.size >= 3
  claim if result { probe.moves_the_lighter_side() }

  if not probe.moves_the_lighter_side() { return false }
  if has_staying_load_halved(probe.loads) or has_load_crossed_back(probe.loads) { return false }
  match @slow_tail.last_step {
    :moved if @slow_tail.sighting() is not none => true
    :rested => false
    :moved | :unseen => is_still_moving(windows, range, probe.side)
  }
}

// Whether the side that stays has lately lost half of its load or more, as it does if a tail goes.
fn has_staying_load_halved(loads: [Loads]) -> Bool {
  now = loads.last() else return false
  loads.any(before => {
    (staying, stayed) = scaled(now.staying, before.staying)
    2 * staying <= stayed
  })
}

// Whether that side lost load in the last window while the other's more than doubled, as it does if
// a tail starts over partway through.
fn has_load_crossed_back(loads: [Loads]) -> Bool {
  [before, now] = loads.last_items(2) else return false
  (staying, stayed) = scaled(now.staying, before.staying)
  (moving, moved) = scaled(now.moving, before.moving)
  staying < stayed and moving > 2 * moved
}

// Cross-multiplies two loads, so that they can be compared exactly.
fn scaled(a: Load, b: Load) -> (i128, i128) {
  (i128(a.weight) * b.elapsed.micros(), i128(b.weight) * a.elapsed.micros())
}

// Whether the traffic is leaving this side behind, and the last window has moved by more than a
// third as much as the one before did. One long step would be enough for `side_behind` alone.
fn is_still_moving<K: Ordered + Copy + Owned>(
  windows: [Traffic<K>],
  range: Span<K>,
  behind: Side,
) -> Bool {
  require windows.size >= 3

  last = windows.size - 1
  side_behind(windows, range) == behind
    and 3.0 * step_away(behind, windows[last - 1], windows[last], range)
      > step_away(behind, windows[last - 2], windows[last - 1], range)
}

// What the heavy key did in a window. It's unseen if no key had most of that sample.
type Step = moved | rested | unseen

// Recognizes a tail that's a single key, however seldom that key moves. It may rest for longer than
// a range's samples go back, so this remembers where it has been.
type SlowTail<K: Ordered + Copy + Owned> {
  // The last three places of the heavy key, oldest first.
  keys: List<K> = [],
  last_step: Step = :unseen,
}
  claim @keys.size <= 3

// Takes in the last of these windows.
fn SlowTail.follow(edit self, windows: [Traffic<K>]) {
  key = windows.last()?.heavy_key() else {
    // A window that the key moves in is shared by two keys, and a sample may miss a narrow one.
    if windows.last_items(3).all(traffic => traffic.heavy_key() is none) { @keys.clear() }
    @last_step = :unseen
    return
  }

  @last_step = if @keys.last() == key { :rested } else { :moved }
  if @last_step == :moved { @keys = @keys.last_items(2) + [key] }
}

// It's a tail if its last two moves went the same way, and the key that it has passed is where it
// was before them. A queue's consumer will be past that key before a count is over.
fn SlowTail.sighting(self) -> Sighting<K>? {
  [first, second, third] = @keys else return none
  if first < second < third { return Sighting { behind: :below, passed: first } }
  if first > second > third { Sighting { behind: :above, passed: first } } else { none }
}

pub spec fn TailSearch.all_probes(self, test: pure fn(Probe<K>) -> Bool) -> Bool {
  if @probes is some(probes) { test(probes.eager) and test(probes.patient) }
}

// Each probe has gained this access.
pub spec fn TailSearch.has_weighed(
  self,
  access: Access<K>,
  weight: Int,
  before: TailSearch<K>,
) -> Bool {
  earlier = before.probes else return @probes is none
  @probes is some(probes)
    and probes.eager.has_weighed(access, weight, earlier.eager)
    and probes.patient.has_weighed(access, weight, earlier.patient)
}
