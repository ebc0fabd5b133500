// The rules for setting a tail apart. Samples are those of a range's last few windows, oldest
// first.

import ./movement { direction, starts_within, step_away, steps }
import ./probe { Load, Loads }
import ./span { Side, Span }
import ./traffic { Traffic }

// A queue whose consumer is up to this many windows behind is all one tail.
const max_queue_lag = 4

// Returns the key that the largest share of the traffic has crossed since the oldest window, and of
// several such keys, the one that's furthest on. Traffic that stays where it is crosses no key, so
// it doesn't matter how much of that is behind the tail or ahead of it.
pub fn passed_key<K: Ordered + Copy + Owned>(
  windows: [Traffic<K>],
  range: Span<K>,
  behind: Side,
) -> K? {
  require windows.size >= 3

  // The key's count will take `windows.size` more windows. It comes from far enough back that a
  // queue's consumer is past it before the last of those, and so isn't parted from its producer.
  age = max(max_queue_lag + 1 - windows.size, 1)
  var keys = starts_within(windows[windows.size - 1 - age], range).sorted()
  if behind == :below { keys.reverse() }

  (oldest, latest) = (windows[0], windows[windows.size - 1])
  before = starts_within(oldest, range).sorted()
  now = starts_within(latest, range).sorted()
  keys.max_by(key => {
    i128(count_past(now, key, behind)) * oldest.size
      - i128(count_past(before, key, behind)) * latest.size
  })
}

// Counts the sorted keys that are further on than this one.
fn count_past<K: Ordered>(keys: [K], key: K, behind: Side) -> Size {
  match behind {
    :below => keys.size - keys.partition_point(each => each <= key)
    :above => keys.partition_point(each => each < key)
  }
}

// If the traffic is moving on, returns the side that it leaves behind. This takes the last three
// windows together, and asks for less movement than naming a tail does: less by about twice the
// samples' error, but at least half as much.
pub fn side_behind<K: Ordered + Copy + Owned>(windows: [Traffic<K>], range: Span<K>) -> Side? {
  require windows.size >= 3

  last = windows.size - 1
  (first_rise, first_pairs) = steps(windows[last - 2], windows[last - 1], range)
  (second_rise, second_pairs) = steps(windows[last - 1], windows[last], range)
  pairs = first_pairs + second_pairs
  margin = pairs / max(windows[last].size.isqrt(), 8)
  match direction(first_rise + second_rise, pairs / 4 - margin) {
    :up => :below
    :down => :above
    :still => none
  }
}

// Whether the traffic is leaving this side behind, and the last window has moved by more than a
// third as much as the one before did. One long step would be enough for `side_behind` alone.
pub fn is_still_moving<K: Ordered + Copy + Owned>(
  windows: [Traffic<K>],
  range: Span<K>,
  behind: Side,
) -> Bool {
  require windows.size >= 3

  last = windows.size - 1
  side_behind(windows, range) == behind
    and 3.0 * step_away(behind, windows[last - 1], windows[last], range)
      > step_away(behind, windows[last - 2], windows[last - 1], range)
}

// Whether the side that stays has lately lost half of its load or more, as it does if a tail goes.
pub fn has_staying_load_halved(loads: [Loads]) -> Bool {
  now = loads.last() else return false
  loads.any(before => {
    (staying, stayed) = scaled(now.staying, before.staying)
    2 * staying <= stayed
  })
}

// Whether that side lost load in the last window while the other's more than doubled, as it does if
// a tail starts over partway through.
pub fn has_load_crossed_back(loads: [Loads]) -> Bool {
  [before, now] = loads.last_items(2) else return false
  (staying, stayed) = scaled(now.staying, before.staying)
  (moving, moved) = scaled(now.moving, before.moving)
  staying < stayed and moving > 2 * moved
}

// Cross-multiplies two loads, so that they can be compared exactly.
fn scaled(a: Load, b: Load) -> (i128, i128) {
  (i128(a.weight) * b.elapsed.micros(), i128(b.weight) * a.elapsed.micros())
}

// What the heavy key did in a window. It's unseen if no key had most of that sample.
pub type Step = moved | rested | unseen

// Recognizes a tail that's a single key, however seldom that key moves. It may rest for longer than
// a range's samples go back, so this remembers where it has been.
pub type SlowTail<K: Ordered + Copy + Owned> {
  // The last three places of the heavy key, oldest first.
  keys: List<K> = [],
  pub readonly last_step: Step = :unseen,
}
  claim @keys.size <= 3

pub fn SlowTail.new() -> SlowTail<K> { SlowTail {} }

// Takes in the last of these windows.
pub fn SlowTail.follow(edit self, windows: [Traffic<K>]) {
  key = windows.last()?.heavy_key() else {
    // A window that the key moves in is shared by two keys, and a sample may miss a narrow one.
    if windows.last_items(3).all(traffic => traffic.heavy_key() is none) { @keys.clear() }
    @last_step = :unseen
    return
  }

  @last_step = if @keys.last() == key { :rested } else { :moved }
  if @last_step == :moved { @keys = @keys.last_items(2) + [key] }
}

// If the key's last two moves went the same way, returns where it was before them, and the side
// that it's leaving behind. A queue's consumer will be past that key before a count is over.
pub fn SlowTail.passed(self) -> (K, Side)? {
  [first, second, third] = @keys else return none
  if first < second < third { return (first, :below) }
  if first > second > third { (first, :above) } else { none }
}
