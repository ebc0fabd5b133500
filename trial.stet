// Judges a split by the first windows that measure its halves. Each half has a trial of its own,
// which it fails if it's left with nearly all of the load.

import ./history { PastWindow }
import ./options { Options }
import ./origins { Half }
import ./span { Side, Span }
import ./traffic { Access, is_cut_by }

const trial_windows = 2

pub type Trial<K: Ordered + Copy + Owned> {
  pub readonly at: K,
  pub readonly other_half: Side,
  pub readonly is_set_apart: Bool,
  pub readonly windows_left: Int = trial_windows,
  // The weight of the open window's scans that the split cuts.
  pub readonly cut_weight: Int = 0,
  // Whether it cut any in the window before.
  was_cut: Bool = false,
}
  claim 1 <= @windows_left <= trial_windows and @cut_weight >= 0

pub fn Trial.new(take at: K, other_half: Side, is_set_apart: Bool) -> Trial<K> {
  Trial { at, other_half, is_set_apart }
}

pub fn Trial.record_scan(edit self, scan: Span<K>, weight: Size) {
  claim @has_weighed(:scan(scan), weight, old self)

  if scan.can_split_at(@at) { @cut_weight += weight }
}

// Whether the other half has less than a tenth of the two halves' weight in the open window. A
// set-apart is lopsided on purpose, so its other half also has to be too light to have been set
// apart.
pub fn Trial.is_failed_by(
  self,
  weight: Int,
  other_weight: Int,
  elapsed: Duration,
  options: Options,
) -> Bool {
  counted = if @is_only_newly_cut(other_weight) { 0 } else { other_weight }
  10 * i128(counted) < i128(weight) + counted
    and not (@is_set_apart and options.is_enough_to_set_apart(counted, elapsed))
}

// The other half counts as empty if all that it has is scans which have only reached the split in
// its second window. A queue's consumer would otherwise seem to stay there, just as it's leaving.
fn Trial.is_only_newly_cut(self, other_weight: Int) -> Bool {
  @windows_left == 1 and not @was_cut and other_weight == @cut_weight
}

// Returns the trial for the next window, or none if it's over. A window that didn't measure the
// halves doesn't count.
pub fn Trial.after_window(self, was_measured: Bool) -> Trial<K>? {
  if not was_measured { return Trial { ..self, cut_weight: 0 } }
  if @windows_left == 1 { return none }
  Trial { ..self, windows_left: @windows_left - 1, cut_weight: 0, was_cut: @cut_weight > 0 }
}

// How many windows have measured the halves.
pub spec fn Trial.age(self) -> Int { trial_windows - @windows_left }

// The access has been added to the cut weight if it's cut, and nothing else has changed.
pub spec fn Trial.has_weighed(self, access: Access<K>, weight: Int, before: Trial<K>) -> Bool {
  identical(self, Trial { ..before, cut_weight: @cut_weight })
    and @cut_weight == before.cut_weight + if is_cut_by(access, @at) { weight } else { 0 }
}

// A range is on trial just if a split made it, and two windows haven't yet measured it.
pub spec fn is_trial_of<K: Ordered + Copy + Owned>(
  trial: Trial<K>?,
  origin: Half<K>?,
  is_partial: Bool,
  ended: [PastWindow<K>],
  range: Span<K>,
) -> Bool {
  half = origin else return trial is none
  open = trial else return not is_partial and half.first_window + trial_windows <= ended.size
  half.at == open.at
    and half.is_set_apart == open.is_set_apart
    and half.first_window >= 0
    and half.first_window + open.age() == ended.size + (if is_partial { 1 } else { 0 })
    and (not is_partial or open.age() == 0)
    and if open.age() == 1 {
      open.was_cut == half.cuts_scans_in(ended[half.first_window], range)
    }
}
