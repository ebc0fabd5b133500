// Checks when scans are blamed, by comparing traffic with the same traffic but for its long scans.
// The samples here are whole, so the answers are exact.

import hotranges { Options, Splitter, Status }
import random { Rng }

// A weight on key 0, `each_side` small accesses below it and as many above, and scans of every key.
data Mix { on_one_key: Int, each_side: Int, short_scan_percent: Int, long_scans: Int }

fn Mix.record(self, edit splitter: Splitter<Int>) {
  splitter.record(0, @on_one_key)
  splitter.record_scan(none, none, @long_scans)
  for n in 1..=@each_side {
    for key in [-10 * n, 10 * n] {
      if 100 * n <= @short_scan_percent * @each_side {
        splitter.record_scan(key, key + 2)
      } else {
        splitter.record(key)
      }
    }
  }
}

// Returns the status after these windows.
fn status(windows: [Mix], options: Options) -> Status<Int> {
  var splitter = Splitter<Int>.new(options)
  for mix in windows {
    mix.record(edit splitter)
    splitter.end_window(1s)
  }

  splitter.range_of(0).status
}

fn any_options(edit rng: Rng) -> Options {
  Options {
    busy_load: 1,
    quiet_load: 0,
    min_relief_percent: 1 + rng.below(45),
    max_cut_percent: [0, 10, 25, 25, 100][rng.below(5)],
    sample_size: Int.max_value(),
  }
}

fn any_short_mix(edit rng: Rng) -> Mix {
  Mix {
    on_one_key: rng.below(2) * rng.below(100),
    each_side: 1 + rng.below(40),
    short_scan_percent: rng.below(101),
    long_scans: 0,
  }
}

test "scans that no split would cut are never blamed" (seed: Int) {
  var rng = random.new(seed)
  options = any_options(edit rng)
  mix = any_short_mix(edit rng)
  before = Mix { ..mix, on_one_key: 0 }
  expect status([before, before, mix], options) != :unsplittable(:long_scans)
}

test "long scans are blamed if as much load in short accesses would be split" (seed: Int) {
  var rng = random.new(seed)
  options = any_options(edit rng)
  mix = any_short_mix(edit rng)
  pairs = rng.below(mix.each_side)
  shortened = Mix { ..mix, each_side: mix.each_side + pairs }
  if status([shortened; 3], options) != :splittable { return }

  // A hot key is named first.
  is_hot = mix.on_one_key > 2 * shortened.each_side
  obstacle: Status<Int> = :unsplittable(if is_hot { :hot_key(0) } else { :long_scans })
  found = status([Mix { ..mix, long_scans: 2 * pairs }; 3], options)
  expect found == :splittable or found == obstacle
}
