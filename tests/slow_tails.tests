// Tails whose key only moves every few windows.

import hotranges { Options, Splitter }
import ./helpers { only_proposal, setting_apart }

// Runs a window with this many light keys from 0 up, and a heavy one. With a direction of -1, every
// key is negated.
fn run(edit splitter: Splitter<Int>, direction: Int, light_keys: Int, heavy_key: Int) {
  for key in 0..light_keys { splitter.record(direction * key) }
  splitter.record(direction * heavy_key, 2700)
  splitter.end_window(1s)
}

test "a key that moves on every few windows is parted from the keys behind it" {
  (direction, pace) = (each(1, -1), each(1..11))
  for seed in 0..100 {
    var splitter = Splitter<Int>.new(Options { ..setting_apart, seed })
    for window in 1..=30 {
      run(edit splitter, direction, 300, 10_000 + window / pace)
      if not splitter.proposals().is_empty() { break }
    }

    proposal = only_proposal(splitter)
    side = proposal.set_apart?.side else panic("it's an ordinary split")
    moves = [0, 299, 10_000 + proposal.window / pace].map(key => {
      (direction * key < proposal.at) == (side == :below)
    })

    expect moves == [true, true, false]
  }
}

test "with no other traffic, it's never split" {
  (direction, pace) = (each(1, -1), each(1..11))
  var splitter = Splitter<Int>.new(Options { ..setting_apart, seed: each(0..3) })
  for window in 1..=200 {
    run(edit splitter, direction, 0, 10_000 + window / pace)
    expect splitter.proposals().is_empty()
  }
}
