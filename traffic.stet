// One window's sample of a range, sorted so that it's quick to tell how a key would divide it.

import ./span { Span }

// A scan here is never empty, so it can't be on both sides of a key.
pub type Access<K: Ordered + Copy + Owned> = point(K) | scan(Span<K>)

// How many accesses would go only to the left of a split, only to the right, and to both sides.
pub data Division { left: Int, right: Int, cut: Int }

pub type Traffic<K: Ordered + Copy + Owned> {
  pub readonly size: Size,
  pub readonly points: List<K>,
  // A side of a scan that has no limit is left out of these.
  pub readonly scan_starts: List<K>,
  pub readonly scan_ends: List<K>,
}

pub fn Traffic.of(accesses: [Access<K>]) -> Traffic<K> {
  var points = List<K>(), scan_starts = List<K>(), scan_ends = List<K>()
  for access in accesses {
    match access {
      :point(key) => points.push(key)
      :scan(span) => {
        if span.start is some(start) { scan_starts.push(start) }
        if span.end is some(end) { scan_ends.push(end) }
      }
    }
  }

  points.sort()
  scan_starts.sort()
  scan_ends.sort()
  Traffic { size: accesses.size, points, scan_starts, scan_ends }
}

// Divides the traffic as a split at this key would. The key itself goes to the right.
pub fn Traffic.divide(self, at: K) -> Division {
  points_left = count_below(@points, at)
  left = points_left + count_up_to(@scan_ends, at)
  right = @points.size - points_left + @scan_starts.size - count_below(@scan_starts, at)
  Division { left, right, cut: @size - left - right }
}

// Counts the point accesses to this key.
pub fn Traffic.hits(self, key: K) -> Int { count_up_to(@points, key) - count_below(@points, key) }

// Returns the first key of each access that has one, in no particular order.
pub fn Traffic.starts(self) -> List<K> { @points + @scan_starts }

// The keys have to be sorted, for both of these.
fn count_below<K: Ordered>(keys: [K], limit: K) -> Int { keys.partition_point(key => key < limit) }

fn count_up_to<K: Ordered>(keys: [K], limit: K) -> Int { keys.partition_point(key => key <= limit) }
