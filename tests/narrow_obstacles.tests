// Hot keys and tails with little more than half of the load, which a sample often fails to name.

import hotranges { Obstacle, Options, Splitter }
import random { Rng }
import ./helpers { only_proposal, setting_apart }

// No ordinary split of the traffic below brings this much relief.
const strict = Options { ..setting_apart, min_relief_percent: 45 }

// Where the obstacle is, and so where the other traffic is.
type Pattern = lowest_key | middle_key | rising_tail | falling_tail

// Runs a window in which the obstacle has this share of the load. A tenth of the rest is scans.
// The accesses come in a random order, so that the sample's error is as large as it gets.
fn Pattern.run(self, edit splitter: Splitter<Int>, window: Int, percent: Int, edit rng: Rng) {
  var order = List.filled_by(1000, n => n)
  rng.shuffle(edit order)
  for n in order {
    if n < 10 * percent {
      splitter.record(match self {
        :lowest_key => 0
        :middle_key => 5000
        :rising_tail => 4000 + 50 * window + n % 50
        :falling_tail => 6000 - 50 * window - n % 50
      })
    } else if n % 10 == 0 {
      splitter.record_scan(none, none)
    } else if self == :lowest_key {
      splitter.record(n)
    } else {
      splitter.record(if n % 2 == 0 { n } else { 10_000 + n })
    }
  }

  splitter.end_window(1s)
}

fn Pattern.obstacle(self) -> Obstacle<Int> {
  match self {
    :lowest_key => :hot_key(0)
    :middle_key => :hot_key(5000)
    :rising_tail | :falling_tail => :advancing_tail
  }
}

test "a set-apart comes in time, even if the obstacle isn't named in every window" {
  set_time_limit(120s)
  pattern = each(Pattern.all)
  percent = each(57, 60)
  busy_windows = each(3, 6)
  var lapses = 0
  for seed in 0..50 {
    options = Options { ..strict, busy_windows, sample_size: 64, seed }
    var splitter = Splitter<Int>.new(options), rng = random.new(seed), first_named: Int? = none
    for window in 0..40 {
      pattern.run(edit splitter, window, percent, edit rng)
      if not splitter.proposals().is_empty() {
        expect only_proposal(splitter).set_apart?.obstacle == pattern.obstacle()
        break
      }

      is_named = splitter.range_of(0).status == :unsplittable(pattern.obstacle())
      if first_named is some(first) {
        expect window < first + busy_windows + 2
        if not is_named { lapses += 1 }
      } else if is_named {
        first_named = window
      }
    }
  }

  expect lapses > 0
}

test "an obstacle that has really shrunk isn't set apart" {
  pattern = each(Pattern.all)
  var splitter = Splitter<Int>.new(Options { ..strict, sample_size: 10_000 }), rng = random.new(1)
  shrunk = if pattern.obstacle() == :advancing_tail { 30 } else { 50 }
  for window in 0..20 {
    pattern.run(edit splitter, window, if window < 5 { 80 } else { shrunk }, edit rng)
    expect splitter.proposals().all(each => each.set_apart is none)
  }
}
