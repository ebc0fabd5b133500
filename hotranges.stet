// Watches the load on ranges of ordered keys, and proposes splitting the busy ones and merging the
// quiet ones.

pub module

import ./options
import ./partition { Partition }
import ./span { is_orderable }
import ./watch { Watch }

pub type Options = options.Options
pub type Percent = options.Percent
pub type ReliefPercent = options.ReliefPercent
pub type Span<K: Ordered + Copy + Owned> = span.Span<K>
pub type Status = watch.Status
pub type Weight = watch.Weight
pub type BoundaryOutOfOrder = partition.BoundaryOutOfOrder

// A scan's end is before its start.
pub data BackwardScan {}

BackwardScan is Shown {
  fn text(self) -> Text { "a scan can't end before it starts" }
}

// A window's length is zero or negative.
pub data NoTimePassed {}

NoTimePassed is Shown {
  fn text(self) -> Text { "a window has to last longer than 0s" }
}

// A range as of the last window. Its load is in weight per second, and is none while the range is
// unmeasured.
pub data Range<K: Ordered + Copy + Owned> { span: Span<K>, load: F64?, status: Status }

pub type Splitter<K: Ordered + Copy + Owned> {
  options: Options,
  partition: Partition<K>,
  // There's one for each range, in the order of their keys.
  watches: List<Watch>,
  // The length of the last window.
  elapsed: Duration = 0s,
}
  claim @watches.size == @partition.boundaries.size + 1

// Starts with the ranges that these boundaries divide, or with one range for all keys.
pub fn Splitter.new(options: Options, boundaries: [K] = []) -> Splitter<K>
    fails BoundaryOutOfOrder {
  Splitter {
    options,
    partition: Partition.new(boundaries),
    watches: List.filled(boundaries.size + 1, Watch.new()),
  }
}

// Reports an access to one key.
pub fn Splitter.record(edit self, key: K, weight: Weight = 1) {
  require is_orderable(key)

  @watches[@partition.index_of(key)].record(weight)
}

// Reports a scan from `start` up to but not including `end`, where none means no limit. Each range
// that it reaches has to serve it, so each is charged the whole weight.
pub fn Splitter.record_scan(edit self, start: K?, end: K?, weight: Weight = 1) fails BackwardScan {
  require is_orderable(start), is_orderable(end)

  if start is some(low) and end is some(high) and high < low { fail BackwardScan {} }
  (first, last) = @partition.reached_by(Span { start, end })
  for index in first..=last { @watches[index].record(weight) }
}

// Judges what was reported since the last call, which was `elapsed` ago, and opens a new window.
pub fn Splitter.end_window(edit self, elapsed: Duration) fails NoTimePassed {
  if elapsed <= 0s { fail NoTimePassed {} }
  for edit each in @watches { each.end_window(elapsed, @options) }
  @elapsed = elapsed
}

// Returns the keys at which one range ends and the next starts, in rising order.
pub fn Splitter.boundaries(self) -> [K] { @partition.boundaries }

// Returns all the ranges, in the order of their keys.
pub fn Splitter.ranges(self) -> List<Range<K>> {
  List.filled_by(@watches.size, index => @range_at(index))
}

// Returns the range that has this key.
pub fn Splitter.range_of(self, key: K) -> Range<K> {
  require is_orderable(key)

  @range_at(@partition.index_of(key))
}

fn Splitter.range_at(self, index: Int) -> Range<K> {
  Range {
    span: @partition.span(index),
    load: @watches[index].last_weight.map(weight => F64(weight) / @elapsed.float_seconds()),
    status: @watches[index].status,
  }
}
