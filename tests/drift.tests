// Judges the splits of moving traffic by the window that comes after them, which is the first one
// that they can help in. The samples here are whole, so the answers are exact.

import hotranges { Options, Splitter }
import random { Rng }
import ./helpers { confirm_all, defaults }

// In each window, `width` keys in a row are read, and the newest `speed` of them are also written
// `writes` times each. Then the stretch moves on by `speed` keys.
data Drift { width: Int, speed: Int, writes: Int, direction: Int }

fn Drift.keys(self, window: Int) -> List<Int> {
  head = window * @speed
  reads = List.filled_by(@width, age => head - age)
  writes = List.filled_by(@writes * @speed, n => head - n % @speed)
  (reads + writes).map(key => @direction * key)
}

fn any_options(edit rng: Rng) -> Options {
  Options {
    busy_load: 1,
    quiet_load: 0,
    busy_windows: 3 + rng.below(3),
    min_relief_percent: [5, 10, 25, 25, 40][rng.below(5)],
    sample_size: Int.max_value(),
  }
}

// Returns the key that's proposed after the first `busy_windows` windows.
fn first_split(drift: Drift, options: Options) -> Int? {
  var splitter = Splitter<Int>.new(options)
  for window in 0..options.busy_windows {
    for key in drift.keys(window) { splitter.record(key) }
    splitter.end_window(1s)
  }

  splitter.proposals().first()?.at
}

test "a split of moving traffic still brings relief in the next window" (seed: Int) {
  var rng = random.new(seed)
  options = any_options(edit rng)
  speed = 1 + rng.below(20)
  drift = Drift {
    width: speed + rng.below(20 * speed),
    speed,
    writes: rng.below(4),
    direction: [1, -1][rng.below(2)],
  }

  at = first_split(drift, options) else return
  next = drift.keys(options.busy_windows)
  relief = min(next.count(key => key < at), next.count(key => key >= at))
  expect 100 * relief >= min(options.min_relief_percent, 25) * next.size
}

test "traffic that moves slowly enough is split" (seed: Int) {
  var rng = random.new(seed)
  options = any_options(edit rng)
  speed = 1 + rng.below(10)
  drift = Drift {
    width: (6 + rng.below(10)) * options.busy_windows * speed,
    speed,
    writes: 0,
    direction: [1, -1][rng.below(2)],
  }

  expect first_split(drift, options) is not none
}

test "with the defaults, traffic is split if it's eight windows deep, and not if it's seven" {
  (width, expected) = each((105, 0), (120, 20))
  var splitter = Splitter<Int>.new(defaults), splits = 0
  for window in 0..100 {
    for n in 0..width { splitter.record(15 * window + n) }
    splitter.end_window(1s)
    splits += confirm_all(edit splitter).count(each => each.action == :split)
  }

  expect splits == expected
}

test "load that swings from side to side is split within one swing" (seed: Int) {
  var rng = random.new(seed)
  options = any_options(edit rng)
  room = 101 - 2 * options.min_relief_percent
  shares = List.filled_by(2 + rng.below(4), _ => options.min_relief_percent + rng.below(room))

  var splitter = Splitter<Int>.new(options)
  for window in 0..options.busy_windows + shares.size - 1 {
    splitter.record(1, shares[window % shares.size])
    splitter.record(2, 100 - shares[window % shares.size])
    splitter.end_window(1s)
  }

  expect splitter.proposals().map(proposal => proposal.at) == [2]
}
