// Everything that a splitter has been told, which only its proofs keep. It knows nothing of ranges,
// so a claim can ask it about any span of keys, including one that a merge would make.

import ./options { Options }
import ./span { Side, Span }
import ./traffic { Access, is_cut_by, is_left_of, is_right_of, is_well_formed, reaches }

pub spec data Report<K: Ordered + Copy + Owned> { access: Access<K>, weight: Size }
  where is_well_formed(access)

pub spec data PastWindow<K: Ordered + Copy + Owned> { reports: List<Report<K>>, elapsed: Duration }

// The windows that have ended are oldest first.
pub spec data History<K: Ordered + Copy + Owned> {
  ended: List<PastWindow<K>>,
  open: List<Report<K>>,
  open_time: Duration,
}

// Whether this range's load in the window was below so much weight per second.
pub spec fn PastWindow.is_below(self, load: Int, range: Span<K>) -> Bool {
  weight_in(@reports, range) * 1_000_000 < load * @elapsed.micros()
}

// Whether the range had an access wholly below this key in the window, and one wholly from it on.
pub spec fn PastWindow.has_traffic_on_both_sides(self, at: K, range: Span<K>) -> Bool {
  (any report in @reports { report.loads(range) and is_left_of(report.access, at) })
    and any report in @reports { report.loads(range) and is_right_of(report.access, at) }
}

// Whether a set-apart at this key passes the window. Each side has `set_apart_load` wholly its own,
// and the scans that are cut are within their share of what the lighter half would have served.
pub spec fn PastWindow.passes(self, at: K, range: Span<K>, options: Options) -> Bool {
  load = options.set_apart_load else return false
  lighter = min(weight_left_of(@reports, at, range), weight_right_of(@reports, at, range))
  cut = weight_cut_by(@reports, at, range)
  lighter * 1_000_000 >= load * @elapsed.micros()
    and 100 * cut <= options.max_cut_percent * (lighter + cut)
}

// Whether less of the range's weight was wholly on this side of the key than wholly on the other.
pub spec fn PastWindow.is_lighter_on(self, side: Side, at: K, range: Span<K>) -> Bool {
  left = weight_left_of(@reports, at, range)
  right = weight_right_of(@reports, at, range)
  if side == :below { left < right } else { right < left }
}

// Whether it passes each of the latest few windows.
pub spec fn History.has_passed(self, count: Int, at: K, range: Span<K>, options: Options) -> Bool {
  0 <= count <= @ended.size
    and every index in @ended.size - count..@ended.size { @ended[index].passes(at, range, options) }
}

// Whether the parts of `whole` on each side of the key were both quiet in each of the latest few
// windows, and `whole` itself was busy in none of them.
pub spec fn History.has_stayed_quiet(
  self,
  count: Int,
  whole: Span<K>,
  at: K,
  options: Options,
) -> Bool {
  0 <= count <= @ended.size and every index in @ended.size - count..@ended.size {
    @ended[index].was_quiet(whole, at, options)
  }
}

pub spec fn PastWindow.was_quiet(self, whole: Span<K>, at: K, options: Options) -> Bool {
  @is_below(options.quiet_load, Span { start: whole.start, end: at })
    and @is_below(options.quiet_load, Span { start: at, end: whole.end })
    and @is_below(options.busy_load, whole)
}

spec fn Report.loads(self, range: Span<K>) -> Bool { @weight > 0 and reaches(@access, range) }

pub spec fn History.empty() -> History<K> { History { ended: [], open: [], open_time: 0s } }

pub spec fn History.after_report(self, access: Access<K>, weight: Size) -> History<K> {
  require is_well_formed(access)

  History { ..self, open: @open + [Report { access, weight }] }
}

// The open window has now lasted this long in all, and stays open.
pub spec fn History.after_wait(self, open_time: Duration) -> History<K> {
  History { ..self, open_time }
}

// The open window ends, having lasted this long in all.
pub spec fn History.after_window(self, elapsed: Duration) -> History<K> {
  History { ended: @ended + [PastWindow { reports: @open, elapsed }], open: [], open_time: 0s }
}

// The window that ended this many windows before the last one did.
pub spec fn History.ago(self, age: Int) -> PastWindow<K> {
  require 0 <= age < @ended.size

  @ended[@ended.size - 1 - age]
}

// The total weight of the reports that this range has to serve.
pub spec fn weight_in<K: Ordered + Copy + Owned>(reports: [Report<K>], range: Span<K>) -> Int {
  claim result >= 0

  reports.sum(report => if reaches(report.access, range) { report.weight } else { 0 })
}

// These three divide that total as a split at this key would.
pub spec fn weight_left_of<K: Ordered + Copy + Owned>(
  reports: [Report<K>],
  at: K,
  range: Span<K>,
) -> Int {
  reports.sum(report => if reaches(report.access, range) and is_left_of(report.access, at) {
    report.weight
  } else {
    0
  })
}

pub spec fn weight_right_of<K: Ordered + Copy + Owned>(
  reports: [Report<K>],
  at: K,
  range: Span<K>,
) -> Int {
  reports.sum(report => if reaches(report.access, range) and is_right_of(report.access, at) {
    report.weight
  } else {
    0
  })
}

pub spec fn weight_cut_by<K: Ordered + Copy + Owned>(
  reports: [Report<K>],
  at: K,
  range: Span<K>,
) -> Int {
  reports.sum(report => if reaches(report.access, range) and is_cut_by(report.access, at) {
    report.weight
  } else {
    0
  })
}

// Whether the sample holds only accesses that were reported, with some weight, to this range.
pub spec fn is_drawn_from<K: Ordered + Copy + Owned>(
  sample: [Access<K>],
  reports: [Report<K>],
  range: Span<K>,
) -> Bool {
  every access in sample { reaches(access, range) and was_reported(access, reports) }
}

pub spec fn was_reported<K: Ordered + Copy + Owned>(
  access: Access<K>,
  reports: [Report<K>],
) -> Bool {
  any report in reports { report.access == access and report.weight > 0 }
}

pub proof fn report_adds<K: Ordered + Copy + Owned>(reports: [Report<K>], report: Report<K>) {
  claim every range: Span<K> {
    added = if reaches(report.access, range) { report.weight } else { 0 }
    weight_in(reports + [report], range) == weight_in(reports, range) + added
  }

  claim if report.weight > 0 { was_reported(report.access, reports + [report]) }
  claim every access: Access<K> {
    if was_reported(access, reports) { was_reported(access, reports + [report]) }
  }
}

pub proof fn report_divides<K: Ordered + Copy + Owned>(reports: [Report<K>], report: Report<K>) {
  claim every range: Span<K> {
    every at: K {
      added = if reaches(report.access, range) and is_left_of(report.access, at) {
        report.weight
      } else {
        0
      }

      weight_left_of(reports + [report], at, range) == weight_left_of(reports, at, range) + added
    }
  }

  claim every range: Span<K> {
    every at: K {
      added = if reaches(report.access, range) and is_right_of(report.access, at) {
        report.weight
      } else {
        0
      }

      weight_right_of(reports + [report], at, range) == weight_right_of(reports, at, range) + added
    }
  }

  claim every range: Span<K> {
    every at: K {
      added = if reaches(report.access, range) and is_cut_by(report.access, at) {
        report.weight
      } else {
        0
      }

      weight_cut_by(reports + [report], at, range) == weight_cut_by(reports, at, range) + added
    }
  }
}

// A key only passes a window that has real traffic on each side of it.
pub proof fn passing_takes_both_sides<K: Ordered + Copy + Owned>(
  window: PastWindow<K>,
  at: K,
  range: Span<K>,
  options: Options,
) {
  require window.elapsed > 0s, window.passes(at, range, options)
  claim window.has_traffic_on_both_sides(at, range)
}

// Each part of a range weighs no more than the whole, and the whole no more than its two parts.
pub proof fn parts_and_whole<K: Ordered + Copy + Owned>(
  reports: [Report<K>],
  whole: Span<K>,
  at: K,
) {
  require whole.can_split_at(at)

  spec left = weight_in(reports, Span { start: whole.start, end: at })
  spec right = weight_in(reports, Span { start: at, end: whole.end })
  claim max(left, right) <= weight_in(reports, whole) <= left + right
}
