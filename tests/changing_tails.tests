// Tails that start over or stop while their set-apart is being counted, or is held back.

import hotranges { Options, Proposal, SetApart, Splitter }
import ./helpers { only_proposal, setting_apart }

// The traffic that stays where it is: so many keys from 0 up, and so many from 9,000,000 up. With a
// direction of -1, every key is negated, including the tail's.
data Scene { direction: Int = 1, behind: Int, ahead: Int }

// Runs a window in which the tail takes `count` keys from `head` up.
fn Scene.run(self, edit splitter: Splitter<Int>, head: Int, count: Int) {
  for key in 0..@behind { splitter.record(@direction * key) }
  for key in 0..@ahead { splitter.record(@direction * (9_000_000 + key)) }
  for key in head..head + count { splitter.record(@direction * key) }
  splitter.end_window(1s)
}

fn Scene.set_apart(self) -> SetApart<Int> {
  SetApart { obstacle: :advancing_tail, side: if @direction > 0 { :below } else { :above } }
}

// There's no room until the two highest ranges are merged, which they can be after window 10.
fn full_splitter(options: Options) -> Splitter<Int> {
  Splitter.new(Options { ..options, max_ranges: 3 }, [10_000_000, 20_000_000])
}

fn make_room(edit splitter: Splitter<Int>) {
  merge = only_proposal(splitter)
  expect merge.action == :merge
  splitter.confirm(merge)
}

test "a tail that starts over is set apart at a key that it has passed since" {
  scene = Scene { direction: each(1, -1), behind: 100, ahead: 100 }
  for seed in 0..100 {
    var splitter = Splitter<Int>.new(Options { ..setting_apart, seed }), head = 1_000_000
    for window in 1..=20 {
      if window == 6 { head = 10_000 }
      count = if window is 5 | 6 { 4000 } else { 3800 }
      scene.run(edit splitter, head, count)
      if not splitter.proposals().is_empty() { break }
      head += count
    }

    proposal = only_proposal(splitter)
    expect proposal.set_apart == scene.set_apart() and proposal.window > 6
    expect 10_000 <= scene.direction * proposal.at < head
  }
}

test "so is one that starts over just as there's room for its set-apart" {
  scene = Scene { direction: each(1, -1), behind: 100, ahead: 600 }
  for seed in 0..100 {
    var splitter = full_splitter(Options { ..setting_apart, seed })
    for window in 0..10 { scene.run(edit splitter, 1_000_000 + 3300 * window, 3300) }
    make_room(edit splitter)
    for window in 0..20 {
      head = 10_000 + 1400 * window
      scene.run(edit splitter, head, 1400)
      for proposal in splitter.proposals() {
        if proposal.set_apart is not none { expect scene.direction * proposal.at < head }
      }
    }
  }
}
