// Looks for a key at which to set a hot key or a tail apart from the rest of its range.
//
// Exact weights can only be kept for keys that are known in advance. So once the obstacle has been
// reported, its search picks two keys and probes them in the windows that follow. hot_key.stet and
// tail.stet have the rules for each, and this runs them side by side, since a key that rests
// between moves may be a slow tail or may have stopped for good.

import ./diagnosis { Obstacle, diagnose }
import ./history { History }
import ./hot_key { HotKeySearch }
import ./options { Options }
import ./probe { Probe }
import ./span { Side, Span }
import ./tail { TailSearch }
import ./traffic { Access, Traffic }

// Why a set-apart was proposed, and which side of its boundary has the traffic to move away.
pub data SetApart<K: Ordered + Copy + Owned> { obstacle: Obstacle<K>, side: Side }

pub type Search<K: Ordered + Copy + Owned> {
  hot: Box<HotKeySearch<K>>? = none,
  tail: TailSearch<K> = TailSearch.new(),
}

pub fn Search.new() -> Search<K> { Search {} }

// Most ranges have no search, and asking this first spares their accesses a call.
pub fn Search.is_active(self) -> Bool { @hot is not none or @tail.has_probes() }

pub fn Search.record(edit self, key: K, weight: Size) {
  claim @has_weighed(:point(key), weight, old self)

  if edit @hot is some(hot) { hot.record(key, weight) }
  @tail.record(key, weight)
}

pub fn Search.record_scan(edit self, scan: Span<K>, weight: Size) {
  claim @has_weighed(:scan(scan), weight, old self)

  if edit @hot is some(hot) { hot.record_scan(scan, weight) }
  @tail.record_scan(scan, weight)
}

// `weight` is the window's total, and `needed` is how many in a row a key has to pass.
pub fn Search.end_window(
  edit self,
  weight: Int,
  elapsed: Duration,
  needed: Size,
  options: Options,
) {
  claim @fits_in(0)
  claim every history: History<K> {
    every range: Span<K> {
      if (old self).is_true_of(history, range, options) {
        @is_true_of(history.after_window(elapsed), range, options)
      }
    }
  }

  if edit @hot is some(hot) { hot.end_window(weight, elapsed, needed, options) }
  @tail.end_window(elapsed, needed, options)
}

// Picks the keys to probe in the next window, given the obstacle of the one that has just ended.
//
// Samples often miss an obstacle that has little more than half of the load. Starting again each
// time would put off its set-apart for good, so one that isn't named is kept if it's still there.
pub fn Search.follow(edit self, obstacle: Obstacle<K>, windows: [Traffic<K>], range: Span<K>) {
  require windows.size >= 3
  claim @only_starts_probes_since(old self)

  @keep_hot_key(obstacle)
  if @hot is none and obstacle is :hot_key(key) { @hot = Box.of(HotKeySearch.new(key)) }
  @tail.follow(obstacle, windows, range, may_start: true)
}

// Like `follow`, for a window whose obstacle isn't reported. So it doesn't take up a new target.
pub fn Search.keep_following(edit self, windows: [Traffic<K>], range: Span<K>, options: Options) {
  require windows.size >= 3
  claim @only_starts_probes_since(old self)

  if @hot is none and not @tail.has_tail() {
    self = Search.new()
    return
  }

  obstacle = diagnose(windows, range, options)
  @keep_hot_key(obstacle)
  @tail.follow(obstacle, windows, range, may_start: false)
}

fn Search.keep_hot_key(edit self, obstacle: Obstacle<K>) {
  edit hot = @hot else return
  if hot.is_still_hot(obstacle) { hot.pick_key_above() } else { @hot = none }
}

// If a set-apart is due, returns it and its key. A tail's waits, with its count, for a window that
// shows the tail.
pub fn Search.due(
  self,
  obstacle: Obstacle<K>,
  windows: [Traffic<K>],
  range: Span<K>,
) -> (K, SetApart<K>)? {
  require windows.size >= 3
  claim if result is some((at, _)) {
    range.can_split_at(at) and @probe_due_at(at, windows.size) is not none
  }

  claim if result is some((at, why)) and why.obstacle == :advancing_tail {
    @tail.first_probe(
      probe => probe.at == at and probe.side == why.side and probe.moves_the_lighter_side()
    ) is not none
  }

  needed: Size = windows.size
  if @hot is some(hot)
      and hot.first_probe(each => each.is_due_in(range, needed)) is some(probe)
      and is_ready(probe, obstacle == :hot_key(hot.key), needed) {
    return (probe.at, SetApart { obstacle: :hot_key(hot.key), side: probe.side })
  }

  probe = try @tail.first_probe(each => each.is_due_in(range, needed))
  if not is_ready(probe, obstacle == :advancing_tail, needed) { return none }
  if not @tail.is_beyond(probe, windows, range) { return none }
  (probe.at, SetApart { obstacle: :advancing_tail, side: probe.side })
}

// If a due probe's obstacle hasn't been named in this window, its set-apart waits for one more.
fn is_ready<K: Ordered + Copy + Owned>(probe: Probe<K>, is_named: Bool, needed: Size) -> Bool {
  is_named or probe.passes > needed
}

// Returns a probe of this key that has passed its count.
pub fn Search.probe_due_at(self, at: K, needed: Size) -> Probe<K>? {
  if @hot is some(hot) and hot.first_probe(each => each.is_due_at(at, needed)) is some(probe) {
    return probe
  }

  @tail.first_probe(each => each.is_due_at(at, needed))
}

// Every probe has gained this access.
pub spec fn Search.has_weighed(self, access: Access<K>, weight: Int, before: Search<K>) -> Bool {
  @tail.has_weighed(access, weight, before.tail)
    and if before.hot is some(earlier) {
      @hot is some(hot) and hot.has_weighed(access, weight, earlier)
    } else {
      @hot is none
    }
}

// None of its sums for the open window is more than this total.
pub spec fn Search.fits_in(self, total: Int) -> Bool {
  @hot_weight() <= total and @all_probes(probe => probe.open_weight() <= total)
}

pub spec fn Search.is_true_of(self, history: History<K>, range: Span<K>, options: Options) -> Bool {
  @all_probes(probe => probe.is_true_of(history, range, options))
}

// Each probe is as it was, or else has counted nothing.
spec fn Search.only_starts_probes_since(self, before: Search<K>) -> Bool {
  @hot_weight() <= before.hot_weight()
    and @all_probes(probe => probe.is_new() or not before.all_probes(each => each != probe))
}

spec fn Search.all_probes(self, test: pure fn(Probe<K>) -> Bool) -> Bool {
  (if @hot is some(hot) { hot.all_probes(test) }) and @tail.all_probes(test)
}

spec fn Search.hot_weight(self) -> Int { @hot?.weight else 0 }
