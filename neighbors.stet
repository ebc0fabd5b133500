// Tracks how long each two neighboring ranges have been fit to merge, and picks the pairs to
// propose. Pair i is ranges i and i + 1, which meet at boundary i.

import ./options { Options }

pub data Pair {
  // How many windows in a row the two ranges have been fit to merge.
  quiet_streak: Int = 0,
  // The window at whose end a merge was first proposed, if one stands.
  proposed_in: Int? = none,
}

pub type Neighbors { pub readonly pairs: List<Pair> }
  // No range is in two merges.
  claim every index in 1..@pairs.size {
    @pairs[index - 1].proposed_in is none or @pairs[index].proposed_in is none
  }

pub fn Neighbors.new(pair_count: Size) -> Neighbors {
  Neighbors { pairs: List.filled(pair_count, Pair {}) }
}

// Whether two ranges with these weights in a window were both quiet, and wouldn't have been busy as
// one. A scan that reached both is counted twice, which errs toward keeping them apart.
pub fn are_fit_to_merge(left: Int?, right: Int?, elapsed: Duration, options: Options) -> Bool {
  left is some(a)
    and right is some(b)
    and options.is_quiet(a, elapsed)
    and options.is_quiet(b, elapsed)
    and not options.are_busy_together(a, b, elapsed)
}

// `were_fit` says, for each pair, whether it was fit to merge in the window that's ending.
pub fn Neighbors.end_window(edit self, window: Int, were_fit: [Bool], options: Options) {
  require were_fit.size == @pairs.size
  require @pairs.all(pair => pair.quiet_streak < window)
  claim @pairs.size == old @pairs.size
  claim every index, pair in @pairs {
    before = (old @pairs)[index]
    pair.quiet_streak == (if were_fit[index] { before.quiet_streak + 1 } else { 0 })
      and if pair.proposed_in is some(first) {
        were_fit[index]
          and (before.proposed_in == first
            or (first == window and pair.quiet_streak >= options.quiet_windows))
      }
  }

  // A merge that has been earned only waits if one of its ranges is in another.
  claim every index, pair in @pairs {
    if pair.quiet_streak >= options.quiet_windows {
      @is_proposed(index - 1) or @is_proposed(index) or @is_proposed(index + 1)
    }
  }

  for index, was_fit in were_fit {
    if was_fit { @pairs[index].quiet_streak += 1 } else { @restart(index) }
  }

  // A range is in at most one merge, because three ranges may be too much for one even if each two
  // aren't. The merges that already stand come first.
  for index in 0..@pairs.size {
    is_free = not (@is_proposed(index - 1) or @is_proposed(index) or @is_proposed(index + 1))
    if is_free and @pairs[index].quiet_streak >= options.quiet_windows {
      @pairs[index].proposed_in = window
    }
  }
}

// Withdraws the pair's merge, and forgets how long it has been quiet. The pair needn't exist, since
// the first and the last range have only one neighbor.
pub fn Neighbors.restart(edit self, index: Int) {
  if edit @pairs.get(index) is some(pair) { pair = Pair {} }
}

// Follows a new boundary, which changes the pairs on both sides of it too.
pub fn Neighbors.add_boundary(edit self, index: Int) {
  require 0 <= index <= @pairs.size

  @restart(index - 1)
  @restart(index)
  @pairs.insert(index, Pair {})
}

pub fn Neighbors.remove_boundary(edit self, index: Int) {
  require 0 <= index < @pairs.size

  @restart(index - 1)
  @restart(index + 1)
  @pairs.remove(index)
}

fn Neighbors.is_proposed(self, index: Int) -> Bool {
  @pairs.get(index) is some(pair) and pair.proposed_in is not none
}
