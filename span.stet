// A stretch of the key space, which is the shape of both a range and a scan.

// The keys from `start` up to but not including `end`. A side that's none has no limit.
pub data Span<K: Ordered + Copy + Owned> { start: K?, end: K? }

// A side of a boundary, and the step from one range's index to that of its neighbor on that side.
pub table Side | offset: Int {
  below        | -1
  above        | 1
}

// Whether the key is further to this side than the other.
pub fn Side.is_further<K: Ordered>(self, key: K, than: K) -> Bool {
  if self == :below { key < than } else { key > than }
}

pub fn Span.has(self, key: K) -> Bool {
  claim result
    == ((if @start is some(start) { start <= key }) and (if @end is some(end) { key < end }))

  not @starts_after(key) and not @ends_by(key)
}

// Whether there would be keys on both sides of a boundary here, as far as the order can tell.
pub fn Span.can_split_at(self, key: K) -> Bool { @has(key) and @start != key }

fn Span.starts_after(self, key: K) -> Bool { @start is some(start) and key < start }

fn Span.ends_by(self, key: K) -> Bool { @end is some(end) and end <= key }

// Whether it ends after it starts.
pub spec fn Span.is_forward(self) -> Bool { is_before(@start, @end) }

// Whether each of the two starts before the other ends.
pub spec fn Span.overlaps(self, other: Span<K>) -> Bool {
  is_before(@start, other.end) and is_before(other.start, @end)
}

spec fn is_before<K: Ordered + Copy + Owned>(start: K?, end: K?) -> Bool {
  if start is some(low) and end is some(high) { low < high } else { true }
}

// False only for a key that is or holds a NaN, which has no place in any order.
pub fn is_orderable<K: Equal>(key: K) -> Bool { key == key }
