// Finds a key that a tail has passed, from the samples of a range's last few windows, oldest first.

import ./diagnosis { starts_within }
import ./span { Side, Span }
import ./traffic { Traffic }

// A queue whose consumer is up to this many windows behind is all one tail.
const max_queue_lag = 4

// Returns the key that the largest share of the traffic has crossed since the oldest window, and of
// several such keys, the one that's furthest on. Traffic that stays where it is crosses no key, so
// it doesn't matter how much of that is behind the tail or ahead of it.
pub fn passed_key<K: Ordered + Copy + Owned>(
  windows: [Traffic<K>],
  range: Span<K>,
  behind: Side,
) -> K? {
  require windows.size >= 3

  // The key's count will take `windows.size` more windows. It comes from far enough back that a
  // queue's consumer is past it before the last of those, and so isn't parted from its producer.
  age = max(max_queue_lag + 1 - windows.size, 1)
  var keys = starts_within(windows[windows.size - 1 - age], range).sorted()
  if behind == :below { keys.reverse() }

  (oldest, latest) = (windows[0], windows[windows.size - 1])
  before = starts_within(oldest, range).sorted()
  now = starts_within(latest, range).sorted()
  keys.max_by(key => {
    i128(count_past(now, key, behind)) * oldest.size
      - i128(count_past(before, key, behind)) * latest.size
  })
}

// Counts the sorted keys that are further on than this one.
fn count_past<K: Ordered>(keys: [K], key: K, behind: Side) -> Size {
  match behind {
    :below => keys.size - keys.partition_point(each => each <= key)
    :above => keys.partition_point(each => each < key)
  }
}
