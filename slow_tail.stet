// Recognizes a tail that's a single key, however seldom that key moves. It may rest for longer than
// a range's samples go back, so this remembers where it has been.

import ./span { Side }
import ./traffic { Traffic }

// What the heavy key did in a window. It's unseen if no key had most of that sample.
pub type Step = moved | rested | unseen

pub type SlowTail<K: Ordered + Copy + Owned> {
  // The last three places of the heavy key, oldest first.
  keys: List<K> = [],
  pub readonly last_step: Step = :unseen,
}
  claim @keys.size <= 3

pub fn SlowTail.new() -> SlowTail<K> { SlowTail {} }

// Takes in the last of these windows.
pub fn SlowTail.follow(edit self, windows: [Traffic<K>]) {
  key = windows.last()?.heavy_key() else {
    // A window that the key moves in is shared by two keys, and a sample may miss a narrow one.
    if windows.last_items(3).all(traffic => traffic.heavy_key() is none) { @keys.clear() }
    @last_step = :unseen
    return
  }

  @last_step = if @keys.last() == key { :rested } else { :moved }
  if @last_step == :moved { @keys = @keys.last_items(2) + [key] }
}

// If the key's last two moves went the same way, returns where it was before them, and the side
// that it's leaving behind. A queue's consumer will be past that key before a count is over.
pub fn SlowTail.passed(self) -> (K, Side)? {
  [first, second, third] = @keys else return none
  if first < second < third { return (first, :below) }
  if first > second > third { (first, :above) } else { none }
}
