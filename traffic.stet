// One window's sample of a range, sorted so that it's quick to tell how a key would divide it.

import ./options { Options }
import ./span { Span }

// A scan here is never empty, so it can't be on both sides of a key.
pub type Access<K: Ordered + Copy + Owned> = point(K) | scan(Span<K>)

pub spec fn is_well_formed<K: Ordered + Copy + Owned>(access: Access<K>) -> Bool {
  if access is :scan(span) { span.is_forward() }
}

// What a scan counts as. One that ends where it starts is an access to that key.
pub spec fn scanned<K: Ordered + Copy + Owned>(start: K?, end: K?) -> Access<K> {
  if start is some(key) and start == end { :point(key) } else { :scan(Span { start, end }) }
}

// Whether this range has to serve the access.
pub spec fn reaches<K: Ordered + Copy + Owned>(access: Access<K>, range: Span<K>) -> Bool {
  match access {
    :point(key) => range.has(key)
    :scan(span) => range.overlaps(span)
  }
}

// How many accesses would go only to the left of a split, only to the right, and to both sides.
pub data Division { left: Int, right: Int, cut: Int }

pub type Traffic<K: Ordered + Copy + Owned> {
  pub readonly size: Size,
  pub readonly points: List<K>,
  // A side of a scan that has no limit is left out of these.
  pub readonly scan_starts: List<K>,
  pub readonly scan_ends: List<K>,
  // The sample that those came from.
  pub readonly accesses: ProofOnly<List<Access<K>>>,
}
  claim @size == @accesses.size
  claim is_ascending(@points) and is_ascending(@scan_starts) and is_ascending(@scan_ends)
  claim every at: K {
    holds_counts(@accesses, @points, @scan_starts, @scan_ends, at)
  }

  claim every key: K { holds_hits(@accesses, @points, key) }

pub fn Traffic.of(accesses: [Access<K>]) -> Traffic<K> {
  claim result.accesses == accesses

  var points = List<K>(), scan_starts = List<K>(), scan_ends = List<K>()
  for index, access in accesses {
    invariant every at: K {
      holds_counts(accesses[..index], points, scan_starts, scan_ends, at)
    }

    invariant every key: K { holds_hits(accesses[..index], points, key) }

    match access {
      :point(key) => points.push(key)
      :scan(span) => {
        if span.start is some(start) { scan_starts.push(start) }
        if span.end is some(end) { scan_ends.push(end) }
      }
    }
  }

  points.sort()
  scan_starts.sort()
  scan_ends.sort()
  Traffic { size: accesses.size, points, scan_starts, scan_ends, accesses: proof_only(accesses) }
}

// Divides the traffic as a split at this key would. The key itself goes to the right.
pub fn Traffic.divide(self, at: K) -> Division {
  claim result.left == @accesses.count(access => is_left_of(access, at))
  claim result.right == @accesses.count(access => is_right_of(access, at))
  claim result.left + result.right + result.cut == @size

  points_left = count_below(@points, at)
  left = points_left + count_up_to(@scan_ends, at)
  right = @points.size - points_left + @scan_starts.size - count_below(@scan_starts, at)
  Division { left, right, cut: @size - left - right }
}

// Counts the point accesses to this key.
pub fn Traffic.hits(self, key: K) -> Size {
  claim result == @accesses.count(access => access == :point(key))

  count_up_to(@points, key) - count_below(@points, key)
}

// Returns the key that takes more than half of the sample, which can only be the median point.
pub fn Traffic.heavy_key(self) -> K? {
  key = try @points.get(@points.size / 2)
  if 2 * @hits(key) > @size { key } else { none }
}

// Returns the first key of each access that has one, in no particular order.
pub fn Traffic.starts(self) -> List<K> { @points + @scan_starts }

fn count_below<K: Ordered>(keys: [K], limit: K) -> Int {
  proved require is_ascending(keys)
  claim result == keys.count(key => key < limit)

  keys.partition_point(key => key < limit)
}

fn count_up_to<K: Ordered>(keys: [K], limit: K) -> Int {
  proved require is_ascending(keys)
  claim result == keys.count(key => key <= limit)

  keys.partition_point(key => key <= limit)
}

// Whether enough of the sample is wholly on each side of the key, and little enough is on both.
pub spec fn Traffic.is_divided_by(self, at: K, options: Options) -> Bool {
  left = @accesses.count(access => is_left_of(access, at))
  right = @accesses.count(access => is_right_of(access, at))
  100 * left >= options.min_relief_percent * @size
    and 100 * right >= options.min_relief_percent * @size
    and 100 * (@size - left - right) <= options.max_cut_percent * @size
}

// Whether more than half of the sample is point accesses to this key.
pub spec fn Traffic.is_mostly(self, key: K) -> Bool {
  2 * @accesses.count(access => access == :point(key)) > @size
}

pub spec fn is_left_of<K: Ordered + Copy + Owned>(access: Access<K>, at: K) -> Bool {
  match access {
    :point(key) => key < at
    :scan(span) => span.end is some(end) and end <= at
  }
}

pub spec fn is_right_of<K: Ordered + Copy + Owned>(access: Access<K>, at: K) -> Bool {
  match access {
    :point(key) => key >= at
    :scan(span) => span.start is some(start) and start >= at
  }
}

pub spec fn is_cut_by<K: Ordered + Copy + Owned>(access: Access<K>, at: K) -> Bool {
  not is_left_of(access, at) and not is_right_of(access, at)
}

// Whether the three lists of keys give the same counts as the accesses do, for a split at this key.
spec fn holds_counts<K: Ordered + Copy + Owned>(
  accesses: [Access<K>],
  points: [K],
  scan_starts: [K],
  scan_ends: [K],
  at: K,
) -> Bool {
  accesses.count(access => is_left_of(access, at))
      == points.count(key => key < at) + scan_ends.count(key => key <= at)
    and accesses.count(access => is_right_of(access, at))
      == points.size
        - points.count(key => key < at)
        + scan_starts.size
        - scan_starts.count(key => key < at)
}

// Whether the list of keys has this one as often as the accesses do.
spec fn holds_hits<K: Ordered + Copy + Owned>(accesses: [Access<K>], points: [K], key: K) -> Bool {
  accesses.count(access => access == :point(key))
    == points.count(point => point <= key) - points.count(point => point < key)
}

spec fn is_ascending<K: Ordered + Exact>(keys: [K]) -> Bool {
  every j in 0..keys.size {
    every i in 0..j { keys[i] <= keys[j] }
  }
}
