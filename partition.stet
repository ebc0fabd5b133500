// Divides the key space into ranges. Only the boundaries between them are stored, so as long as
// those are in order, there's no way to represent a gap or an overlap.

import ./span { Span, is_orderable }

// Range i ends at boundary i, where range i + 1 starts.
pub type Partition<K: Ordered + Copy + Owned> { pub readonly boundaries: List<K> }
  claim is_rising(@boundaries)

pub spec fn is_rising<K: Ordered + Exact>(keys: [K]) -> Bool {
  every j in 0..keys.size {
    every i in 0..j { keys[i] < keys[j] }
  }
}

// The boundary at this index isn't greater than the one before it, or it's a NaN.
pub data BoundaryOutOfOrder { index: Int }

BoundaryOutOfOrder is Shown {
  fn text(self) -> Text { "boundary {@index} is out of order" }
}

pub fn Partition.new(boundaries: [K]) -> Partition<K> fails BoundaryOutOfOrder {
  claim succeeds == (is_rising(boundaries) and boundaries.all(key => is_orderable(key)))
  claim if succeeds { result.boundaries == boundaries }

  for index, key in boundaries {
    is_in_order = index == 0 or boundaries[index - 1] < key
    if not is_in_order or not is_orderable(key) { fail BoundaryOutOfOrder { index } }
  }

  Partition { boundaries: copy boundaries }
}

pub fn Partition.span(self, index: Int) -> Span<K> {
  require 0 <= index <= @boundaries.size

  Span { start: @boundaries.get(index - 1), end: @boundaries.get(index) }
}

// Returns the range that merging the one at this index with the next would make.
pub fn Partition.merged_span(self, index: Int) -> Span<K> {
  require 0 <= index < @boundaries.size

  Span { start: @span(index).start, end: @span(index + 1).end }
}

// Returns the index of the range that has this key.
pub fn Partition.index_of(self, key: K) -> Int {
  claim 0 <= result <= @boundaries.size
  claim every index in 0..=@boundaries.size { @span(index).has(key) == (index == result) }

  @boundaries.partition_point(boundary => boundary <= key)
}

// Returns the indexes of the first and the last range that a scan reaches.
pub fn Partition.reached_by(self, scan: Span<K>) -> (Int, Int) {
  claim 0 <= result.0 <= result.1 <= @boundaries.size
  claim every key: K {
    if scan.has(key) { result.0 <= @index_of(key) <= result.1 }
  }

  claim if scan.is_forward() {
    every index in 0..=@boundaries.size {
      @span(index).overlaps(scan) == (result.0 <= index <= result.1)
    }
  }

  first = if scan.start is some(start) { @index_of(start) } else { 0 }
  end = scan.end else return (first, @boundaries.size)
  (first, first + @boundaries[first..].partition_point(boundary => boundary < end))
}

// Splits the range at this index in two, of which the second starts with `at`.
pub fn Partition.split(edit self, index: Int, at: K) {
  require 0 <= index <= @boundaries.size, @span(index).can_split_at(at)
  claim @boundaries == (old @boundaries)[..index] + [at] + (old @boundaries)[index..]

  @boundaries.insert(index, at)
}

// Merges the range at this index with the next one.
pub fn Partition.merge(edit self, index: Int) {
  require 0 <= index < @boundaries.size
  claim @boundaries == (old @boundaries)[..index] + (old @boundaries)[index + 1..]

  @boundaries.remove(index)
}
