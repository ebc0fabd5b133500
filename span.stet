// A stretch of the key space, which is the shape of both a range and a scan.

// The keys from `start` up to but not including `end`. A side that's none has no limit.
pub data Span<K: Ordered + Copy + Owned> { start: K?, end: K? }

pub fn Span.has(self, key: K) -> Bool { not @starts_after(key) and not @ends_by(key) }

// Whether there would be keys on both sides of a boundary here, as far as the order can tell.
pub fn Span.can_split_at(self, key: K) -> Bool { @has(key) and @start != key }

fn Span.starts_after(self, key: K) -> Bool { @start is some(start) and key < start }

fn Span.ends_by(self, key: K) -> Bool { @end is some(end) and end <= key }

// False only for a key that is or holds a NaN, which has no place in any order.
pub fn is_orderable<K: Equal>(key: K) -> Bool { key == key }
