// Weighs all of a range's traffic against one key, to see whether a set-apart there would pass. A
// sample can't tell, since a key that's hot enough leaves no room in it for anything else.

import ./history { History, weight_cut_by, weight_left_of, weight_right_of }
import ./options { Options }
import ./span { Side, Span }
import ./traffic { Access, Division, is_cut_by, is_left_of, is_right_of }

const no_traffic = Division { left: 0, right: 0, cut: 0 }

// A tail may stop partway through a window, so its load is compared with more than the one before.
const kept_windows = 3

pub data Load { weight: Int, elapsed: Duration }

// The loads that were wholly on each side of the key in one window.
pub data Loads { staying: Load, moving: Load }

pub type Verdict = passed | too_light | cuts_too_much

// It has to start between two windows, so that it misses none of their traffic.
pub type Probe<K: Ordered + Copy + Owned> {
  pub readonly at: K,
  // Where the traffic to move away is.
  pub readonly side: Side,
  // The exact weights of the open window.
  pub readonly open: Division = no_traffic,
  // The loads of the last few windows that the key was watched in, oldest first.
  pub readonly loads: List<Loads> = [],
  // How the key did in the last window, if it was watched then.
  pub readonly verdict: Verdict? = none,
  // How many windows in a row it has passed, up to one more than it needs.
  pub readonly passes: Int = 0,
}
  claim @open.left >= 0 and @open.right >= 0 and @open.cut >= 0 and @passes >= 0

pub fn Probe.new(take at: K, side: Side) -> Probe<K> { Probe { at, side } }

pub fn Probe.record(edit self, key: K, weight: Size) {
  claim @has_weighed(:point(key), weight, old self)

  if key < @at { @open.left += weight } else { @open.right += weight }
}

pub fn Probe.record_scan(edit self, scan: Span<K>, weight: Size) {
  claim @has_weighed(:scan(scan), weight, old self)

  if scan.end is some(end) and end <= @at {
    @open.left += weight
  } else if scan.start is some(start) and start >= @at {
    @open.right += weight
  } else {
    @open.cut += weight
  }
}

pub fn Probe.end_window(edit self, elapsed: Duration, needed: Size, options: Options) {
  claim @at == old @at and @side == old @side and @open == no_traffic
  claim every history: History<K> {
    every range: Span<K> {
      if (old self).is_true_of(history, range, options) {
        @is_true_of(history.after_window(elapsed), range, options)
      }
    }
  }

  verdict = judge(@open, elapsed, options)
  @passes = if verdict == :passed { min(@passes, needed) + 1 } else { 0 }
  @verdict = verdict
  weights = replace(edit @open, no_traffic)
  (left, right) = (Load { weight: weights.left, elapsed }, Load { weight: weights.right, elapsed })
  (moving, staying) = if @side == :below { (left, right) } else { (right, left) }
  @loads.push(Loads { staying, moving })
  if @loads.size > kept_windows { @loads.remove(0) }
}

pub fn Probe.is_due_at(self, at: K, needed: Size) -> Bool { @at == at and @passes >= needed }

pub fn Probe.is_due_in(self, range: Span<K>, needed: Size) -> Bool {
  @passes >= needed and range.can_split_at(@at)
}

// Whether the side to move had less of the last window's traffic than the side that stays.
pub fn Probe.moves_the_lighter_side(self) -> Bool {
  @loads.last() is some(last) and last.moving.weight < last.staying.weight
}

fn judge(weights: Division, elapsed: Duration, options: Options) -> Verdict {
  lighter = min(weights.left, weights.right)
  if not options.is_enough_to_set_apart(lighter, elapsed) { return :too_light }
  served = i128(lighter) + weights.cut
  if 100 * i128(weights.cut) <= options.max_cut_percent * served { :passed } else { :cuts_too_much }
}

pub spec fn Probe.is_new(self) -> Bool { self == Probe.new(@at, @side) }

pub spec fn Probe.open_weight(self) -> Int { @open.left + @open.right + @open.cut }

// The access has been added to the weights, and nothing else has changed.
pub spec fn Probe.has_weighed(self, access: Access<K>, weight: Int, before: Probe<K>) -> Bool {
  identical(self, Probe { ..before, open: @open })
    and @open.left == before.open.left + (if is_left_of(access, @at) { weight } else { 0 })
    and @open.right
      == before.open.right
        + (if is_right_of(access, @at) and not is_left_of(access, @at) { weight } else { 0 })
    and @open.cut == before.open.cut + (if is_cut_by(access, @at) { weight } else { 0 })
}

// Its weights and its count are those of what was reported to this range.
pub spec fn Probe.is_true_of(self, history: History<K>, range: Span<K>, options: Options) -> Bool {
  @open.left == weight_left_of(history.open, @at, range)
    and @open.right == weight_right_of(history.open, @at, range)
    and @open.cut == weight_cut_by(history.open, @at, range)
    and history.has_passed(@passes, @at, range, options)
    and if @moves_the_lighter_side() {
      history.ended.last() is some(window) and window.is_lighter_on(@side, @at, range)
    }
}
