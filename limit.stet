// Shares the room that `max_ranges` leaves among the ranges that have a split due.

import ./options { MaxRanges }
import ./watch { Watch }

// Proposes as many of the splits that are due as there's room for, busiest range first. One that
// stands already has its room, since the caller may confirm them all. A merge makes none until it's
// confirmed, since the caller may not.
pub fn propose_splits<K: Ordered + Copy + Owned>(
  edit watches: [Box<Watch<K>>],
  max_ranges: MaxRanges?,
) {
  most = max_ranges else {
    for edit each in watches {
      if each.status is :at_limit { each.propose_split() }
    }

    return
  }

  var room = most - watches.size - watches.count(each => each.status is :splittable)
  for index in busiest_first(watches) {
    if room > 0 and watches[index].status is :at_limit {
      watches[index].propose_split()
      room -= 1
    }
  }
}

// Returns the ranges' indexes. Those with the same load stay in the order of their keys.
fn busiest_first<K: Ordered + Copy + Owned>(watches: [Box<Watch<K>>]) -> List<Int> {
  var indexes = List.filled_by(watches.size, index => index)
  indexes.sort_by_int(index => -(watches[index].last_weight else 0))
  indexes
}
