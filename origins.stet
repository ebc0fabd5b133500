// Where each range came from, which only the proofs keep. Together with the history, that says
// whether a split has failed, without looking at anything that the splitter has worked out.

import ./history { History, PastWindow, weight_cut_by, weight_in }
import ./options { Options }
import ./span { Span }

// A half of a split, which is first measured by the window at this index of the history.
pub spec data Half<K: Ordered + Copy + Owned> {
  at: K,
  other: Span<K>,
  first_window: Int,
  is_set_apart: Bool,
}

// A range that a proposal made. It isn't a half if that was a merge.
pub spec data Made<K: Ordered + Copy + Owned> { range: Span<K>, half: Half<K>? }

// The ranges that confirmed proposals have made, oldest first.
pub spec data Origins<K: Ordered + Copy + Owned> { made: List<Made<K>> }

pub spec fn Origins.after_split(
  self,
  whole: Span<K>,
  at: K,
  is_set_apart: Bool,
  history: History<K>,
) -> Origins<K> {
  lower = Span { start: whole.start, end: at }
  upper = Span { start: at, end: whole.end }
  first_window = history.ended.size + if weight_in(history.open, whole) > 0 { 1 } else { 0 }
  @with_range(lower, Half { at, other: upper, first_window, is_set_apart })
    .with_range(upper, Half { at, other: lower, first_window, is_set_apart })
}

pub spec fn Origins.after_merge(self, whole: Span<K>) -> Origins<K> { @with_range(whole, none) }

spec fn Origins.with_range(self, range: Span<K>, half: Half<K>?) -> Origins<K> {
  claim every span: Span<K> {
    result.half(span) == if span == range { half } else { @half(span) }
  }

  Origins { made: @made + [Made { range, half }] }
}

// None unless it was a split that last made this range.
pub spec fn Origins.half(self, range: Span<K>) -> Half<K>? { latest_half(@made, range) }

spec fn latest_half<K: Ordered + Copy + Owned>(made: [Made<K>], range: Span<K>) -> Half<K>? {
  last = try made.last()
  if last.range == range { last.half } else { latest_half(made[..made.size - 1], range) }
}

// Whether the split failed for this half in one of its first two windows, and it has stayed busy.
pub spec fn has_failed<K: Ordered + Copy + Owned>(
  origin: Half<K>?,
  range: Span<K>,
  ended: [PastWindow<K>],
  options: Options,
) -> Bool {
  half = origin else return false
  has_failed_in(half.first_window, range, half, ended, options)
    or has_failed_in(half.first_window + 1, range, half, ended, options)
}

spec fn has_failed_in<K: Ordered + Copy + Owned>(
  index: Int,
  range: Span<K>,
  half: Half<K>,
  ended: [PastWindow<K>],
  options: Options,
) -> Bool {
  window = ended.get(index) else return false
  first = ended.get(half.first_window) else return false
  served = weight_in(window.reports, half.other)
  is_only_newly_cut =
    not half.cuts_scans_in(first, range) and served == weight_cut_by(window.reports, half.at, range)
  other_weight = if is_only_newly_cut { 0 } else { served }
  10 * other_weight < other_weight + weight_in(window.reports, range)
    and (if half.is_set_apart and options.set_apart_load is some(load) {
      other_weight * 1_000_000 < load * window.elapsed.micros()
    })
    and every later in index..ended.size { not ended[later].is_below(options.busy_load, range) }
}

pub spec fn Half.cuts_scans_in(self, window: PastWindow<K>, range: Span<K>) -> Bool {
  weight_cut_by(window.reports, @at, range) > 0
}
