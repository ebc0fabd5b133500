// Looks for a key at which to set a hot key or a tail apart from the rest of its range.
//
// Exact weights can only be kept for keys that are known in advance. So once the obstacle has been
// reported, this picks two keys and probes them in the windows that follow.

import ./diagnosis { Obstacle, diagnose, is_still_moving, side_behind }
import ./history { History }
import ./options { Options }
import ./probe { Probe }
import ./span { Side, Span }
import ./tail { passed_key }
import ./traffic { Access, Traffic }

// Why a set-apart was proposed, and which side of its boundary has the traffic to move away.
pub data SetApart<K: Ordered + Copy + Owned> { obstacle: Obstacle<K>, side: Side }

// A key behind a tail waits this many windows for the scans that cut it to move on.
const max_scan_wait = 8

// What's to be set apart. A tail has the side that's behind it.
type Target<K: Ordered + Copy + Owned> = hot_key(K) | tail(Side)

fn Target.obstacle(self) -> Obstacle<K> {
  match self {
    :hot_key(key) => :hot_key(key)
    :tail(_) => :advancing_tail
  }
}

pub type Search<K: Ordered + Copy + Owned> {
  // There's none once a set-apart has been proposed, and just its probe is left.
  target: Target<K>? = none,
  // If more than one is due, the first wins.
  pub readonly probes: List<Probe<K>> = [],
  // The nearest key above the hot key at which an access of the open window starts.
  next_key: K? = none,
  // The exact weight of the hot key in the open window.
  hot_weight: Int = 0,
  // Whether that came to more than half of the last window.
  was_hot: Bool = false,
  // How many windows a tail's second probe has waited for scans to move on.
  scan_wait: Int = 0,
  // The nearest key behind that probe at which one of the open window's scans stops being cut.
  scan_edge: K? = none,
}
  claim @probes.size <= 2 and @hot_weight >= 0

pub fn Search.new() -> Search<K> { Search {} }

// Most ranges have no search, and asking this first spares their accesses a call.
pub fn Search.is_active(self) -> Bool { not @probes.is_empty() }

pub fn Search.record(edit self, key: K, weight: Size) {
  claim @has_weighed(:point(key), weight, old self)

  for edit probe in @probes { probe.record(key, weight) }
  if @target is some(:hot_key(hot)) and hot == key { @hot_weight += weight }
  @note_start(key)
}

pub fn Search.record_scan(edit self, scan: Span<K>, weight: Size) {
  claim @has_weighed(:scan(scan), weight, old self)

  for edit probe in @probes { probe.record_scan(scan, weight) }
  if scan.start is some(start) { @note_start(start) }
  if @scan_wait == max_scan_wait and weight > 0 { @note_edge(scan) }
}

fn Search.note_edge(edit self, scan: Span<K>) {
  probe = @probes.get(1) else return
  if not scan.can_split_at(probe.at) { return }
  edge = (if probe.side == :below { scan.start } else { scan.end }) else return
  if @scan_edge is some(nearest) and not probe.side.is_further(nearest, than: edge) { return }
  @scan_edge = edge
}

fn Search.note_start(edit self, key: K) {
  if @target is some(:hot_key(hot)) and hot < key {
    if @next_key is some(next) and next <= key { return }
    @next_key = key
  }
}

// `weight` is the window's total, and `needed` is how many in a row a key has to pass.
pub fn Search.end_window(
  edit self,
  weight: Int,
  elapsed: Duration,
  needed: Size,
  options: Options,
) {
  claim @fits_in(0)
  claim every history: History<K> {
    every range: Span<K> {
      if (old self).is_true_of(history, range, options) {
        @is_true_of(history.after_window(elapsed), range, options)
      }
    }
  }

  @was_hot = 2 * i128(@hot_weight) > weight
  @hot_weight = 0
  for edit probe in @probes { probe.end_window(elapsed, needed, options) }
}

pub fn Search.is_due_at(self, at: K, needed: Size) -> Bool {
  @probes.any(probe => probe.at == at and probe.passes >= needed)
}

// Picks the keys to probe in the next window, given the obstacle of the one that has just ended.
pub fn Search.follow(edit self, obstacle: Obstacle<K>, windows: [Traffic<K>], range: Span<K>) {
  require windows.size >= 3
  claim @only_starts_probes_since(old self)

  if @has_tail_gone_back(windows.size) { self = Search.new() }
  target: Target<K>? = match obstacle {
    :hot_key(key) => some(:hot_key(key))
    :advancing_tail => side_behind(windows, range).map(side => Target<K>.tail(side))
    :long_scans | :unsettled => if @is_target_still_there(windows, range) { @target } else { none }
  }

  if target is none or target != @target { self = Search { target } }
  followed = target else return
  match followed {
    :hot_key(key) => @probe_around(key)
    :tail(behind) => if passed_key(windows, range, behind) is some(key) {
      @probe_behind(key, behind)
    }
  }
}

// Like `follow`, for a window whose obstacle isn't reported. So it doesn't take up a new target.
pub fn Search.keep_following(edit self, windows: [Traffic<K>], range: Span<K>, options: Options) {
  require windows.size >= 3
  claim @only_starts_probes_since(old self)

  target = @target
  if target is not none { @follow(diagnose(windows, range, options), windows, range) }
  if target is none or @target != target { self = Search.new() }
}

// Whether a tail has jumped back behind a key that it had passed, which leaves most of the load on
// the side to move. So may a queue's consumer, but only while the key is passing and not yet due.
fn Search.has_tail_gone_back(self, needed: Size) -> Bool {
  @target is some(:tail(_)) and @probes.any(probe => {
    (probe.verdict == :too_light or probe.passes >= needed) and not probe.moves_the_lighter_side()
  })
}

// Samples often miss an obstacle that has little more than half of the load. Starting again each
// time would put off its set-apart for good.
fn Search.is_target_still_there(self, windows: [Traffic<K>], range: Span<K>) -> Bool {
  require windows.size >= 3

  target = @target else return false
  match target {
    :hot_key(_) => @was_hot
    :tail(behind) => side_behind(windows, range) == behind
  }
}

// A key that's passing is kept even if a nearer one turns up, or scattered traffic, whose nearest
// key is different in every window, would never finish a count.
fn Search.probe_around(edit self, hot: K) {
  if @probes.is_empty() { @probes.push(Probe.new(hot, :below)) }
  if @probes.get(1) is some(above) and above.passes == 0 { @probes.truncate(1) }
  if @next_key.take() is some(next) and @probes.size == 1 { @probes.push(Probe.new(next, :above)) }
}

// The first probe moves up to the tail whenever it fails. The second only does so if it lacks load,
// since it may just have to wait for scans of the latest keys to move on. If they don't, it steps
// back to the nearest edge of one. That skips no key that would have passed, since those in between
// cut all of the same scans, and have no more load behind them.
fn Search.probe_behind(edit self, passed: K, behind: Side) {
  fresh = Probe.new(passed, behind)
  edge = @scan_edge.take()
  @probes.grow_to(2, fresh)
  if @probes[0].passes == 0 { @probes[0] = fresh }
  match @probes[1].verdict {
    some(:too_light) => @probes[1] = fresh
    some(:cuts_too_much) if @scan_wait < max_scan_wait => @scan_wait += 1
    some(:cuts_too_much) => @probes[1] = Probe.new(edge else passed, behind)
    some(:passed) | none => {}
  }
}

// If a set-apart is due, returns it and its key. One whose obstacle hasn't been named in this
// window waits for one more. A tail's also waits, with its count, for a window that shows the tail.
pub fn Search.due(
  self,
  obstacle: Obstacle<K>,
  windows: [Traffic<K>],
  range: Span<K>,
) -> (K, SetApart<K>)? {
  require windows.size >= 3
  claim if result is some((at, _)) { range.can_split_at(at) and @is_due_at(at, windows.size) }
  claim if result is some((at, why)) and why.obstacle == :advancing_tail {
    any probe in @probes {
      probe.at == at and probe.side == why.side and probe.moves_the_lighter_side()
    }
  }

  needed = windows.size
  target = try @target
  probe = try @probes.first_where(each => each.passes >= needed and range.can_split_at(each.at))
  if obstacle != target.obstacle() and probe.passes == needed { return none }
  if target is :tail(_) and not is_tail_beyond(probe, windows, range) { return none }
  (probe.at, SetApart { obstacle: target.obstacle(), side: probe.side })
}

// Whether the last window had a tail on the side that stays. The samples can't tell alone: when a
// tail goes, the traffic ahead of it takes over its share, which looks like a step onward.
fn is_tail_beyond<K: Ordered + Copy + Owned>(
  probe: Probe<K>,
  windows: [Traffic<K>],
  range: Span<K>,
) -> Bool {
  require windows.size >= 3

  probe.moves_the_lighter_side()
    and not probe.has_staying_load_halved()
    and is_still_moving(windows, range, probe.side)
}

// The set-apart at this key has been proposed, so from now on only that key is probed.
pub fn Search.settle(edit self, at: K, needed: Size) {
  claim @hot_weight == 0 and every probe in @probes { (old @probes).has(probe) }
  claim @is_due_at(at, needed) == (old self).is_due_at(at, needed)

  var probes = @probes.filter(each => each.at == at and each.passes >= needed)
  probes.truncate(1)
  self = Search { probes }
}

// Every probe has gained this access.
pub spec fn Search.has_weighed(self, access: Access<K>, weight: Int, before: Search<K>) -> Bool {
  @probes.size == before.probes.size
    and @hot_weight <= before.hot_weight + weight
    and every index, probe in @probes { probe.has_weighed(access, weight, before.probes[index]) }
}

// None of its sums for the open window is more than this total.
pub spec fn Search.fits_in(self, total: Int) -> Bool {
  @hot_weight <= total
    and every probe in @probes { probe.open.left + probe.open.right + probe.open.cut <= total }
}

pub spec fn Search.is_true_of(self, history: History<K>, range: Span<K>, options: Options) -> Bool {
  every probe in @probes { probe.is_true_of(history, range, options) }
}

// Each probe is as it was, or else has counted nothing.
spec fn Search.only_starts_probes_since(self, before: Search<K>) -> Bool {
  @hot_weight <= before.hot_weight and every probe in @probes {
    before.probes.has(probe) or probe == Probe.new(probe.at, probe.side)
  }
}
