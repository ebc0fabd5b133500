// Tails that start over or stop while their set-apart is being counted, or is held back.

import hotranges { Options, Splitter }
import random { Rng }
import ./helpers { full_splitter, make_room, only_proposal, setting_apart }
import ./workloads { Tail, head, pace }

test "a tail that starts over is set apart at a key that it has passed since" {
  tail = Tail { direction: each(1, -1), behind: 100, ahead: 100 }
  for seed in 0..100 {
    var splitter = Splitter<Int>.new(Options { ..setting_apart, seed }), first = 1_000_000
    for window in 1..=20 {
      if window == 6 { first = 10_000 }
      count = if window is 5 | 6 { 4000 } else { 3800 }
      tail.run_from(edit splitter, first, count)
      if not splitter.proposals().is_empty() { break }
      first += count
    }

    proposal = only_proposal(splitter)
    expect proposal.set_apart == tail.set_apart() and proposal.window > 6
    expect 10_000 <= tail.direction * proposal.at < first
  }
}

test "so is one that starts over just as there's room for its set-apart" {
  tail = Tail { direction: each(1, -1), behind: 100, ahead: 600 }
  for seed in 0..100 {
    var splitter = full_splitter(Options { ..setting_apart, seed })
    for window in 0..10 {
      tail.run_from(edit splitter, 1_000_000 + 3300 * window, 3300)
    }

    make_room(edit splitter)
    for window in 0..20 {
      first = 10_000 + 1400 * window
      tail.run_from(edit splitter, first, 1400)
      expect splitter.proposals()
        .all(each => each.set_apart is none or tail.direction * each.at < first)
    }
  }
}

test "a tail that jumps back while it's held isn't set apart at a key that's now ahead of it" {
  direction = each(1, -1)
  var splitter = full_splitter(Options { ..setting_apart, sample_size: 10_000 })
  for window in 0..20 {
    if window == 10 {
      expect splitter.range_of(0).status == :at_limit
      make_room(edit splitter)
    }

    // It comes back lighter, so the samples' last two steps together still lead onward.
    (start, weight) = if window < 10 { (5000, 40) } else { (0, 10) }
    for n in 0..100 {
      splitter.record(direction * (start + 100 * window + n), weight)
    }

    for key in [0, 50_000] { splitter.record(direction * key, weight: 100) }
    splitter.end_window(1s)
    for proposal in splitter.proposals() {
      if proposal.action == :split { expect direction * proposal.at < start + 100 * window }
    }
  }

  expect only_proposal(splitter).set_apart?.obstacle == :advancing_tail
}

test "a tail that starts over late in the window that its set-apart is due in isn't moved" {
  tail = Tail { direction: each(1, -1), behind: 100, ahead: each(0, 100) }
  var splitter = Splitter<Int>.new(Options { ..setting_apart, seed: each(0..3) })
  restarted = each(101, 500, 1350, 2600)
  for window in 0..5 {
    tail.run_from(edit splitter, 1_000_000 + 2700 * window, 2700)
  }

  for n in 0..2700 - restarted { splitter.record(tail.direction * (1_013_500 + n)) }
  tail.run_from(edit splitter, 10_000, restarted)
  for window in 0..10 {
    tail.run_from(edit splitter, 10_000 + restarted + 2700 * window, 2700)
  }

  expect 10_000 <= tail.direction * only_proposal(splitter).at < 1_000_000
}

test "a tail that turns around starts its count again" {
  var splitter = Splitter<Int>.new(Options { ..setting_apart, seed: each(0..3) })
  tail = Tail { ahead: 300 }
  for window in [21, 22, 23, 24, 25, 20, 19, 18, 17] {
    tail.run(edit splitter, window)
    expect splitter.proposals().is_empty()
  }

  for window in [16, 15, 14] { tail.run(edit splitter, window) }
  expect only_proposal(splitter).set_apart?.side == :above
}

// The keys that a tail takes in one window, and the weight of each.
data Step { first: Int, count: Int, weight: Int }

// Twenty windows of a rising tail, which has most of the load of anything that set_aparts_of puts
// around it.
fn any_steps(edit rng: Rng) -> List<Step> {
  weight = [3, 5, 20, 1_000_000][rng.below(4)]
  List.filled_by(20, at => Step { first: 1_000_000 + 100 * at, count: 45 + rng.below(20), weight })
}

// A tail's set-apart, with the index of the step that led to it, and its key for a rising tail.
data Found { step: Int, at: Int }

// Runs the steps among any other traffic and with any options, and leaves the splits unanswered. If
// `is_full`, there's no room for one until the step at index 10.
fn set_aparts_of(steps: [Step], is_full: Bool, edit rng: Rng) -> List<Found> {
  tail = Tail {
    direction: [1, -1][rng.below(2)],
    behind: 10 + rng.below(20),
    ahead: [0, 10, 60, 60][rng.below(4)],
  }

  options = Options {
    busy_load: 10,
    quiet_load: 10,
    busy_windows: 3 + rng.below(2),
    min_relief_percent: [25, 45][rng.below(2)],
    set_apart_load: 10,
    sample_size: [128, 1000][rng.below(2)],
    seed: rng.below(1000),
  }

  var splitter = if is_full { full_splitter(options) } else { Splitter<Int>.new(options) }
  var found = List<Found>()
  for index, step in steps {
    if is_full and index == 10 { make_room(edit splitter) }
    for key in step.first..step.first + step.count {
      splitter.record(tail.direction * key, step.weight)
    }

    tail.run_from(edit splitter, step.first, 0)
    for proposal in splitter.proposals() {
      if proposal.window == index + 1 and proposal.set_apart?.obstacle == :advancing_tail {
        expect proposal.set_apart == tail.set_apart()
        found.push(Found { step: index, at: tail.direction * proposal.at })
      }
    }
  }

  found
}

// The index of a step that's close to the one that would bring the set-apart.
fn any_late_step(is_full: Bool, edit rng: Rng) -> Int {
  if is_full { [8, 9, 10, 10][rng.below(4)] } else { 3 + rng.below(5) }
}

test "wherever and whenever a tail starts over, its set-apart is at a key that's behind it" (
  seed: Int,
) {
  var rng = random.new(seed), steps = any_steps(edit rng)
  is_full = each(false, true)
  (jump, weight) = ([990_000, 1000, 250][rng.below(3)], each(2, 3, 20))
  for index in any_late_step(is_full, edit rng)..steps.size {
    steps[index] = Step { ..steps[index], first: steps[index].first - jump, weight }
  }

  for found in set_aparts_of(steps, is_full, edit rng) {
    expect found.at < steps[found.step].first + steps[found.step].count
  }
}

test "a tail that has stopped isn't set apart, and what's left gets an ordinary split" {
  tail = Tail { direction: each(1, -1), behind: 100, ahead: 600 }
  for seed in 0..100 {
    var splitter = Splitter<Int>.new(Options { ..setting_apart, seed })
    for window in 1..=20 {
      tail.run_from(edit splitter, head(window), if window <= 5 { pace } else { 0 })
      expect splitter.proposals().all(each => each.set_apart is none)
      if window >= 8 { expect only_proposal(splitter).action == :split }
    }
  }
}

test "nor does it take the room that a merge has just made" {
  tail = Tail { direction: each(1, -1), behind: 300, ahead: 300 }
  for seed in 0..100 {
    var splitter = full_splitter(Options { ..setting_apart, seed })
    for window in 1..=10 { tail.run(edit splitter, window) }
    make_room(edit splitter)
    for _ in 0..3 { tail.run_from(edit splitter, 0, 0) }
    expect only_proposal(splitter).set_apart is none
  }
}

test "a tail that stops before its count is over isn't set apart" {
  busy_windows = each(3, 6)
  var splitter = Splitter<Int>.new(Options { ..setting_apart, busy_windows })
  for window in 1..=30 {
    Tail {}.run(edit splitter, min(window, 2 * busy_windows - 1))
    expect splitter.proposals().all(each => each.set_apart is none)
  }
}

test "a tail that goes on is set apart after window 6, and that stands whatever it does next" {
  tail = Tail { direction: each(1, -1), behind: 100, ahead: 600 }
  for seed in 0..100 {
    var splitter = Splitter<Int>.new(Options { ..setting_apart, seed })
    for window in 1..=6 { tail.run(edit splitter, window) }
    proposal = only_proposal(splitter)
    expect proposal.window == 6 and proposal.set_apart == tail.set_apart()
    for count in [0, 2700, 0] { tail.run_from(edit splitter, 1000, count) }
    expect splitter.stands(proposal)
  }
}

// The ways in which a tail can stop. One that fades has one last window that's a third as heavy.
type Ending = goes | fades | stays_in_place | leaves_a_trickle_behind

test "however and whenever a tail stops, no set-apart is proposed for it afterward" (seed: Int) {
  var rng = random.new(seed), steps = any_steps(edit rng)
  is_full = each(false, true)
  ending = each(Ending.all)
  stop = any_late_step(is_full, edit rng)
  if ending == :fades { steps[stop - 1].count /= 3 }
  for index in stop..steps.size {
    steps[index] = match ending {
      :goes | :fades => Step { ..steps[index], count: 0 }
      :stays_in_place => steps[stop - 1]
      :leaves_a_trickle_behind => Step { first: 10_000 + 10 * index, count: 10, weight: 1 }
    }
  }

  expect set_aparts_of(steps, is_full, edit rng).all(found => found.step < stop)
}

test "a tail that only slows down keeps its deadline" {
  tail = Tail { direction: each(1, -1), behind: 100, ahead: each(0, 100) }
  var splitter = Splitter<Int>.new(setting_apart)
  (slows_in, slower) = (each(4, 5, 6), each(2000, 1000))
  for window in 1..=8 {
    tail.run_from(edit splitter, head(window), if window < slows_in { pace } else { slower })
  }

  expect only_proposal(splitter).set_apart == tail.set_apart()
}
