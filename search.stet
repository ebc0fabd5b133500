// Looks for a key at which to set a hot key or a tail apart from the rest of its range.
//
// Exact weights can only be kept for keys that are known in advance. So once the obstacle has been
// reported, this picks two keys and probes them in the windows that follow. A key that rests
// between moves may be a slow tail or may have stopped for good, so it's searched for as both.

import ./diagnosis { Obstacle, diagnose }
import ./history { History }
import ./hot_key { HotKeySearch }
import ./options { Options }
import ./probe { Probe }
import ./span { Side, Span }
import ./tail {
  SlowTail, has_load_crossed_back, has_staying_load_halved, is_still_moving, passed_key,
  side_behind,
}
import ./traffic { Access, Traffic }

// Why a set-apart was proposed, and which side of its boundary has the traffic to move away.
pub data SetApart<K: Ordered + Copy + Owned> { obstacle: Obstacle<K>, side: Side }

// A key behind a tail waits this many windows for the scans that cut it to move on.
const max_scan_wait = 8

data Tail<K: Ordered + Copy + Owned> {
  behind: Side? = none,
  probes: List<Probe<K>> = [],
  // How many windows the second probe has waited for scans to move on.
  scan_wait: Int = 0,
  // The nearest key behind that probe at which one of the open window's scans stops being cut.
  scan_edge: K? = none,
}

pub type Search<K: Ordered + Copy + Owned> {
  hot: Box<HotKeySearch<K>>? = none,
  tail: Tail<K> = Tail {},
  slow_tail: SlowTail<K> = SlowTail.new(),
}
  claim @tail.probes.size <= 2

pub fn Search.new() -> Search<K> { Search {} }

// Most ranges have no search, and asking this first spares their accesses a call.
pub fn Search.is_active(self) -> Bool { @hot is not none or not @tail.probes.is_empty() }

pub fn Search.record(edit self, key: K, weight: Size) {
  claim @has_weighed(:point(key), weight, old self)

  if edit @hot is some(hot) { hot.record(key, weight) }
  for edit probe in @tail.probes { probe.record(key, weight) }
}

pub fn Search.record_scan(edit self, scan: Span<K>, weight: Size) {
  claim @has_weighed(:scan(scan), weight, old self)

  if edit @hot is some(hot) { hot.record_scan(scan, weight) }
  for edit probe in @tail.probes { probe.record_scan(scan, weight) }
  if @tail.scan_wait == max_scan_wait and weight > 0 { @tail.note_edge(scan) }
}

fn Tail.note_edge(edit self, scan: Span<K>) {
  probe = @probes.get(1) else return
  if not scan.can_split_at(probe.at) { return }
  edge = (if probe.side == :below { scan.start } else { scan.end }) else return
  if @scan_edge is some(nearest) and not probe.side.is_further(nearest, than: edge) { return }
  @scan_edge = edge
}

// `weight` is the window's total, and `needed` is how many in a row a key has to pass.
pub fn Search.end_window(
  edit self,
  weight: Int,
  elapsed: Duration,
  needed: Size,
  options: Options,
) {
  claim @fits_in(0)
  claim every history: History<K> {
    every range: Span<K> {
      if (old self).is_true_of(history, range, options) {
        @is_true_of(history.after_window(elapsed), range, options)
      }
    }
  }

  if edit @hot is some(hot) { hot.end_window(weight, elapsed, needed, options) }
  for edit probe in @tail.probes { probe.end_window(elapsed, needed, options) }
}

// Picks the keys to probe in the next window, given the obstacle of the one that has just ended.
//
// Samples often miss an obstacle that has little more than half of the load. Starting again each
// time would put off its set-apart for good, so one that isn't named is kept if it's still there.
pub fn Search.follow(edit self, obstacle: Obstacle<K>, windows: [Traffic<K>], range: Span<K>) {
  require windows.size >= 3
  claim @only_starts_probes_since(old self)

  @keep_hot_key(obstacle)
  if @hot is none and obstacle is :hot_key(key) { @hot = Box.of(HotKeySearch.new(key)) }
  @slow_tail.follow(windows)
  @tail.follow(obstacle, @slow_tail, windows, range)
}

// Like `follow`, for a window whose obstacle isn't reported. So it doesn't take up a new target.
pub fn Search.keep_following(edit self, windows: [Traffic<K>], range: Span<K>, options: Options) {
  require windows.size >= 3
  claim @only_starts_probes_since(old self)

  behind = @tail.behind
  if @hot is none and behind is none {
    self = Search.new()
    return
  }

  obstacle = diagnose(windows, range, options)
  @keep_hot_key(obstacle)
  @slow_tail.follow(windows)
  @tail.follow(obstacle, @slow_tail, windows, range)
  if @tail.behind != behind { @tail = Tail {} }
}

fn Search.keep_hot_key(edit self, obstacle: Obstacle<K>) {
  edit hot = @hot else return
  if hot.is_still_hot(obstacle) { hot.pick_key_above() } else { @hot = none }
}

fn Tail.follow(
  edit self,
  obstacle: Obstacle<K>,
  slow_tail: SlowTail<K>,
  windows: [Traffic<K>],
  range: Span<K>,
) {
  require windows.size >= 3

  if @has_gone_back(windows.size) { self = Tail {} }
  if obstacle != :advancing_tail and slow_tail.passed() is some((key, behind)) {
    if behind != @behind { self = Tail { behind } }
    return @probe_behind(key, behind)
  }

  behind: Side? = match obstacle {
    :hot_key(_) => none
    :advancing_tail => side_behind(windows, range)
    :long_scans | :unsettled => {
      if @behind is not none and side_behind(windows, range) == @behind { @behind } else { none }
    }
  }

  if behind is none or behind != @behind { self = Tail { behind } }
  if behind is some(side) and passed_key(windows, range, side) is some(key) {
    @probe_behind(key, side)
  }
}

// Whether it has jumped back behind a key that it had passed, which leaves most of the load on the
// side to move. So may a queue's consumer, but only while the key is passing and not yet due.
fn Tail.has_gone_back(self, needed: Size) -> Bool {
  @probes.any(probe => {
    (probe.verdict == :too_light or probe.passes >= needed) and not probe.moves_the_lighter_side()
  })
}

// The first probe moves up to the tail whenever it fails. The second only does so if it lacks load,
// since it may just have to wait for scans of the latest keys to move on. If they don't, it steps
// back to the nearest edge of one. That skips no key that would have passed, since those in between
// cut all of the same scans, and have no more load behind them.
fn Tail.probe_behind(edit self, passed: K, behind: Side) {
  fresh = Probe.new(passed, behind)
  edge = @scan_edge.take()
  @probes.grow_to(2, fresh)
  if @probes[0].passes == 0 { @probes[0] = fresh }
  match @probes[1].verdict {
    some(:too_light) => @probes[1] = fresh
    some(:cuts_too_much) if @scan_wait < max_scan_wait => @scan_wait += 1
    some(:cuts_too_much) => @probes[1] = Probe.new(edge else passed, behind)
    some(:passed) | none => {}
  }
}

// If a set-apart is due, returns it and its key. A tail's waits, with its count, for a window that
// shows the tail.
pub fn Search.due(
  self,
  obstacle: Obstacle<K>,
  windows: [Traffic<K>],
  range: Span<K>,
) -> (K, SetApart<K>)? {
  require windows.size >= 3
  claim if result is some((at, _)) {
    range.can_split_at(at) and @probe_due_at(at, windows.size) is not none
  }

  claim if result is some((at, why)) and why.obstacle == :advancing_tail {
    any probe in @tail.probes {
      probe.at == at and probe.side == why.side and probe.moves_the_lighter_side()
    }
  }

  needed = windows.size
  if @hot is some(hot)
      and hot.first_probe(each => each.is_due_in(range, needed)) is some(probe)
      and is_ready(probe, obstacle == :hot_key(hot.key), needed) {
    return (probe.at, SetApart { obstacle: :hot_key(hot.key), side: probe.side })
  }

  probe = try @tail.probes.first_where(each => each.is_due_in(range, needed))
  if not is_ready(probe, obstacle == :advancing_tail, needed) { return none }
  if not @is_tail_beyond(probe, windows, range) { return none }
  (probe.at, SetApart { obstacle: :advancing_tail, side: probe.side })
}

// If a due probe's obstacle hasn't been named in this window, its set-apart waits for one more.
fn is_ready<K: Ordered + Copy + Owned>(probe: Probe<K>, is_named: Bool, needed: Size) -> Bool {
  is_named or probe.passes > needed
}

// Whether the last window had a tail on the side that stays. The samples can't tell alone: when a
// tail goes, the traffic ahead of it takes over its share, which looks like a step onward.
fn Search.is_tail_beyond(self, probe: Probe<K>, windows: [Traffic<K>], range: Span<K>) -> Bool {
  require windows.size >= 3

  if not probe.moves_the_lighter_side() { return false }
  if has_staying_load_halved(probe.loads) or has_load_crossed_back(probe.loads) { return false }
  match @slow_tail.last_step {
    :moved if @slow_tail.passed() is not none => true
    :rested => false
    :moved | :unseen => is_still_moving(windows, range, probe.side)
  }
}

// Returns a probe of this key that has passed its count.
pub fn Search.probe_due_at(self, at: K, needed: Size) -> Probe<K>? {
  if @hot is some(hot) and hot.first_probe(each => each.is_due_at(at, needed)) is some(probe) {
    return probe
  }

  @tail.probes.first_where(each => each.is_due_at(at, needed))
}

// Every probe has gained this access.
pub spec fn Search.has_weighed(self, access: Access<K>, weight: Int, before: Search<K>) -> Bool {
  have_weighed(@tail.probes, access, weight, before.tail.probes)
    and if before.hot is some(earlier) {
      @hot is some(hot) and hot.has_weighed(access, weight, earlier)
    } else {
      @hot is none
    }
}

spec fn have_weighed<K: Ordered + Copy + Owned>(
  probes: [Probe<K>],
  access: Access<K>,
  weight: Int,
  before: [Probe<K>],
) -> Bool {
  probes.size == before.size
    and every index, probe in probes { probe.has_weighed(access, weight, before[index]) }
}

// None of its sums for the open window is more than this total.
pub spec fn Search.fits_in(self, total: Int) -> Bool {
  @hot_weight() <= total and @all_probes(probe => probe.open_weight() <= total)
}

pub spec fn Search.is_true_of(self, history: History<K>, range: Span<K>, options: Options) -> Bool {
  @all_probes(probe => probe.is_true_of(history, range, options))
}

// Each probe is as it was, or else has counted nothing.
spec fn Search.only_starts_probes_since(self, before: Search<K>) -> Bool {
  @hot_weight() <= before.hot_weight()
    and @all_probes(probe => probe.is_new() or not before.all_probes(each => each != probe))
}

spec fn Search.all_probes(self, test: pure fn(Probe<K>) -> Bool) -> Bool {
  (if @hot is some(hot) { hot.all_probes(test) }) and every probe in @tail.probes { test(probe) }
}

spec fn Search.hot_weight(self) -> Int { @hot?.weight else 0 }
