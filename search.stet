// Looks for a key at which to set a hot key or a tail apart from the rest of its range.
//
// Exact weights can only be kept for keys that are known in advance. So once the obstacle has been
// reported, this picks two keys and probes them in the windows that follow. A key that rests
// between moves may be a slow tail or may have stopped for good, so it's searched for as both.

import ./diagnosis { Obstacle, diagnose, is_still_moving, side_behind }
import ./history { History }
import ./options { Options }
import ./probe { Probe }
import ./slow_tail { SlowTail }
import ./span { Side, Span }
import ./tail { passed_key }
import ./traffic { Access, Traffic }

// Why a set-apart was proposed, and which side of its boundary has the traffic to move away.
pub data SetApart<K: Ordered + Copy + Owned> { obstacle: Obstacle<K>, side: Side }

// A key behind a tail waits this many windows for the scans that cut it to move on.
const max_scan_wait = 8

data HotKey<K: Ordered + Copy + Owned> {
  key: K? = none,
  probes: List<Probe<K>> = [],
  // The nearest key above it at which an access of the open window starts.
  next_key: K? = none,
  // Its exact weight in the open window.
  weight: Int = 0,
  // Whether that came to more than half of the last window.
  was_hot: Bool = false,
}

data Tail<K: Ordered + Copy + Owned> {
  behind: Side? = none,
  probes: List<Probe<K>> = [],
  // How many windows the second probe has waited for scans to move on.
  scan_wait: Int = 0,
  // The nearest key behind that probe at which one of the open window's scans stops being cut.
  scan_edge: K? = none,
}

pub type Search<K: Ordered + Copy + Owned> {
  hot: HotKey<K> = HotKey {},
  tail: Tail<K> = Tail {},
  slow_tail: SlowTail<K> = SlowTail.new(),
}
  claim @hot.probes.size <= 2 and @tail.probes.size <= 2 and @hot.weight >= 0

pub fn Search.new() -> Search<K> { Search {} }

// Most ranges have no search, and asking this first spares their accesses a call.
pub fn Search.is_active(self) -> Bool { not (@hot.probes.is_empty() and @tail.probes.is_empty()) }

pub fn Search.record(edit self, key: K, weight: Size) {
  claim @has_weighed(:point(key), weight, old self)

  for edit probe in @hot.probes { probe.record(key, weight) }
  for edit probe in @tail.probes { probe.record(key, weight) }
  if @hot.key is some(hot) and hot == key { @hot.weight += weight }
  @hot.note_start(key)
}

pub fn Search.record_scan(edit self, scan: Span<K>, weight: Size) {
  claim @has_weighed(:scan(scan), weight, old self)

  for edit probe in @hot.probes { probe.record_scan(scan, weight) }
  for edit probe in @tail.probes { probe.record_scan(scan, weight) }
  if scan.start is some(start) { @hot.note_start(start) }
  if @tail.scan_wait == max_scan_wait and weight > 0 { @tail.note_edge(scan) }
}

fn HotKey.note_start(edit self, key: K) {
  if @key is some(hot) and hot < key {
    if @next_key is some(next) and next <= key { return }
    @next_key = key
  }
}

fn Tail.note_edge(edit self, scan: Span<K>) {
  probe = @probes.get(1) else return
  if not scan.can_split_at(probe.at) { return }
  edge = (if probe.side == :below { scan.start } else { scan.end }) else return
  if @scan_edge is some(nearest) and not probe.side.is_further(nearest, than: edge) { return }
  @scan_edge = edge
}

// `weight` is the window's total, and `needed` is how many in a row a key has to pass.
pub fn Search.end_window(
  edit self,
  weight: Int,
  elapsed: Duration,
  needed: Size,
  options: Options,
) {
  claim @fits_in(0)
  claim every history: History<K> {
    every range: Span<K> {
      if (old self).is_true_of(history, range, options) {
        @is_true_of(history.after_window(elapsed), range, options)
      }
    }
  }

  @hot.was_hot = 2 * i128(@hot.weight) > weight
  @hot.weight = 0
  for edit probe in @hot.probes { probe.end_window(elapsed, needed, options) }
  for edit probe in @tail.probes { probe.end_window(elapsed, needed, options) }
}

// Picks the keys to probe in the next window, given the obstacle of the one that has just ended.
//
// Samples often miss an obstacle that has little more than half of the load. Starting again each
// time would put off its set-apart for good, so one that isn't named is kept if it's still there.
pub fn Search.follow(edit self, obstacle: Obstacle<K>, windows: [Traffic<K>], range: Span<K>) {
  require windows.size >= 3
  claim @only_starts_probes_since(old self)

  @hot.follow(obstacle)
  @slow_tail.follow(windows)
  @tail.follow(obstacle, @slow_tail, windows, range)
}

// Like `follow`, for a window whose obstacle isn't reported. So it doesn't take up a new target.
pub fn Search.keep_following(edit self, windows: [Traffic<K>], range: Span<K>, options: Options) {
  require windows.size >= 3
  claim @only_starts_probes_since(old self)

  (key, behind) = (@hot.key, @tail.behind)
  if key is none and behind is none {
    self = Search.new()
    return
  }

  @follow(diagnose(windows, range, options), windows, range)
  if @hot.key != key { @hot = HotKey {} }
  if @tail.behind != behind { @tail = Tail {} }
}

fn HotKey.follow(edit self, obstacle: Obstacle<K>) {
  key: K? = match obstacle {
    :hot_key(named) => named
    :advancing_tail => none
    :long_scans | :unsettled => if @was_hot { @key } else { none }
  }

  if key is none or key != @key { self = HotKey { key } }
  if key is some(hot) { @probe_around(hot) }
}

// A key that's passing is kept even if a nearer one turns up, or scattered traffic, whose nearest
// key is different in every window, would never finish a count.
fn HotKey.probe_around(edit self, hot: K) {
  if @probes.is_empty() { @probes.push(Probe.new(hot, :below)) }
  if @probes.get(1) is some(above) and above.passes == 0 { @probes.truncate(1) }
  if @next_key.take() is some(next) and @probes.size == 1 { @probes.push(Probe.new(next, :above)) }
}

fn Tail.follow(
  edit self,
  obstacle: Obstacle<K>,
  slow_tail: SlowTail<K>,
  windows: [Traffic<K>],
  range: Span<K>,
) {
  require windows.size >= 3

  if @has_gone_back(windows.size) { self = Tail {} }
  if obstacle != :advancing_tail and slow_tail.passed() is some((key, behind)) {
    if behind != @behind { self = Tail { behind } }
    return @probe_behind(key, behind)
  }

  behind: Side? = match obstacle {
    :hot_key(_) => none
    :advancing_tail => side_behind(windows, range)
    :long_scans | :unsettled => {
      if @behind is not none and side_behind(windows, range) == @behind { @behind } else { none }
    }
  }

  if behind is none or behind != @behind { self = Tail { behind } }
  if behind is some(side) and passed_key(windows, range, side) is some(key) {
    @probe_behind(key, side)
  }
}

// Whether it has jumped back behind a key that it had passed, which leaves most of the load on the
// side to move. So may a queue's consumer, but only while the key is passing and not yet due.
fn Tail.has_gone_back(self, needed: Size) -> Bool {
  @probes.any(probe => {
    (probe.verdict == :too_light or probe.passes >= needed) and not probe.moves_the_lighter_side()
  })
}

// The first probe moves up to the tail whenever it fails. The second only does so if it lacks load,
// since it may just have to wait for scans of the latest keys to move on. If they don't, it steps
// back to the nearest edge of one. That skips no key that would have passed, since those in between
// cut all of the same scans, and have no more load behind them.
fn Tail.probe_behind(edit self, passed: K, behind: Side) {
  fresh = Probe.new(passed, behind)
  edge = @scan_edge.take()
  @probes.grow_to(2, fresh)
  if @probes[0].passes == 0 { @probes[0] = fresh }
  match @probes[1].verdict {
    some(:too_light) => @probes[1] = fresh
    some(:cuts_too_much) if @scan_wait < max_scan_wait => @scan_wait += 1
    some(:cuts_too_much) => @probes[1] = Probe.new(edge else passed, behind)
    some(:passed) | none => {}
  }
}

// If a set-apart is due, returns it and its key. A tail's waits, with its count, for a window that
// shows the tail.
pub fn Search.due(
  self,
  obstacle: Obstacle<K>,
  windows: [Traffic<K>],
  range: Span<K>,
) -> (K, SetApart<K>)? {
  require windows.size >= 3
  claim if result is some((at, _)) {
    range.can_split_at(at) and @probe_due_at(at, windows.size) is not none
  }

  claim if result is some((at, why)) and why.obstacle == :advancing_tail {
    any probe in @tail.probes {
      probe.at == at and probe.side == why.side and probe.moves_the_lighter_side()
    }
  }

  if @hot.key is some(key)
      and first_due(@hot.probes, obstacle == :hot_key(key), windows.size, range) is some(probe) {
    return (probe.at, SetApart { obstacle: :hot_key(key), side: probe.side })
  }

  probe = try first_due(@tail.probes, obstacle == :advancing_tail, windows.size, range)
  if not @is_tail_beyond(probe, windows, range) { return none }
  (probe.at, SetApart { obstacle: :advancing_tail, side: probe.side })
}

// If the probes' obstacle hasn't been named in this window, its set-apart waits for one more.
fn first_due<K: Ordered + Copy + Owned>(
  probes: [Probe<K>],
  is_named: Bool,
  needed: Size,
  range: Span<K>,
) -> read Probe<K>? {
  probe = try probes.first_where(each => each.passes >= needed and range.can_split_at(each.at))
  if is_named or probe.passes > needed { probe } else { none }
}

// Whether the last window had a tail on the side that stays. The samples can't tell alone: when a
// tail goes, the traffic ahead of it takes over its share, which looks like a step onward.
fn Search.is_tail_beyond(self, probe: Probe<K>, windows: [Traffic<K>], range: Span<K>) -> Bool {
  require windows.size >= 3

  if not probe.moves_the_lighter_side() { return false }
  if probe.has_staying_load_halved() or probe.has_load_crossed_back() { return false }
  match @slow_tail.last_step {
    :moved if @slow_tail.passed() is not none => true
    :rested => false
    :moved | :unseen => is_still_moving(windows, range, probe.side)
  }
}

// Returns a probe of this key that has passed its count.
pub fn Search.probe_due_at(self, at: K, needed: Size) -> Probe<K>? {
  @hot.probes.first_where(probe => probe.is_due_at(at, needed))
    else @tail.probes.first_where(probe => probe.is_due_at(at, needed))
}

// Every probe has gained this access.
pub spec fn Search.has_weighed(self, access: Access<K>, weight: Int, before: Search<K>) -> Bool {
  @hot.weight <= before.hot.weight + weight
    and have_weighed(@hot.probes, access, weight, before.hot.probes)
    and have_weighed(@tail.probes, access, weight, before.tail.probes)
}

spec fn have_weighed<K: Ordered + Copy + Owned>(
  probes: [Probe<K>],
  access: Access<K>,
  weight: Int,
  before: [Probe<K>],
) -> Bool {
  probes.size == before.size
    and every index, probe in probes { probe.has_weighed(access, weight, before[index]) }
}

// None of its sums for the open window is more than this total.
pub spec fn Search.fits_in(self, total: Int) -> Bool {
  @hot.weight <= total
    and (every probe in @hot.probes { probe.open_weight() <= total })
    and every probe in @tail.probes { probe.open_weight() <= total }
}

pub spec fn Search.is_true_of(self, history: History<K>, range: Span<K>, options: Options) -> Bool {
  (every probe in @hot.probes { probe.is_true_of(history, range, options) })
    and every probe in @tail.probes { probe.is_true_of(history, range, options) }
}

// Each probe is as it was, or else has counted nothing.
spec fn Search.only_starts_probes_since(self, before: Search<K>) -> Bool {
  @hot.weight <= before.hot.weight
    and (every probe in @hot.probes { before.hot.probes.has(probe) or probe.is_new() })
    and every probe in @tail.probes { before.tail.probes.has(probe) or probe.is_new() }
}
