// Shares the room that `max_ranges` leaves among the ranges that have a split due.

import ./options { MaxRanges }
import ./watch { Watch }

// Proposes as many of the splits that are due as there's room for, busiest range first. One that
// stands already has its room, since the caller may confirm them all. A merge makes none until it's
// confirmed, since the caller may not.
pub fn propose_splits<K: Ordered + Copy + Owned>(
  edit watches: [Box<Watch<K>>],
  max_ranges: MaxRanges?,
) {
  claim watches.size == old watches.size
  claim every index, each in watches { each.has_at_most_proposed_since((old watches)[index]) }
  claim if has_room_for_its_splits(old watches, max_ranges) {
    has_room_for_its_splits(watches, max_ranges)
  }

  claim only_holds_back_when_full(watches, max_ranges)

  most = max_ranges else {
    for edit each in watches {
      if each.state is :due(_) { each.propose_split() }
    }

    return
  }

  var room = most - watches.size - watches.count(each => each.state is :proposed(_))
  order = busiest_first(watches)
  for done, index in order {
    invariant room == most - watches.size - standing_splits(watches)
    invariant room <= 0 or every at in 0..done { watches[order[at]].state is not :due(_) }

    if room > 0 and watches[index].state is :due(_) {
      watches[index].propose_split()
      room -= 1
    }
  }
}

// Returns the ranges' indexes. Those with the same load stay in the order of their keys.
fn busiest_first<K: Ordered + Copy + Owned>(watches: [Box<Watch<K>>]) -> List<Int> {
  claim every index in result { 0 <= index < watches.size }
  claim every index in 0..watches.size { result.has(index) }

  var indexes = List.filled_by(watches.size, index => index)
  indexes.sort_with((a, b) => (watches[a].last_weight else 0) > (watches[b].last_weight else 0))
  indexes
}

// Confirming every split that stands wouldn't go over the limit.
pub spec fn has_room_for_its_splits<K: Ordered + Copy + Owned>(
  watches: [Box<Watch<K>>],
  max_ranges: MaxRanges?,
) -> Bool {
  most = max_ranges else return true
  standing_splits(watches) == 0 or watches.size + standing_splits(watches) <= most
}

// A range is only held back if a limit is set, and the splits that stand leave no room under it.
pub spec fn only_holds_back_when_full<K: Ordered + Copy + Owned>(
  watches: [Box<Watch<K>>],
  max_ranges: MaxRanges?,
) -> Bool {
  every each in watches {
    if each.state is :due(_) {
      max_ranges is some(most) and watches.size + standing_splits(watches) >= most
    }
  }
}

pub spec fn standing_splits<K: Ordered + Copy + Owned>(watches: [Box<Watch<K>>]) -> Int {
  watches.count(each => each.state is :proposed(_))
}
