// Checks when a range is called a tail, for traffic of which a known share moves. The samples here
// are whole, so the answers are exact.

import hotranges { Options, Splitter }
import random { Rng }

// The weights of the parts of a window's traffic.
data Mix { moving: Int, steady_below: Int, steady_above: Int, on_one_key: Int, long_scans: Int }

fn Mix.steady(self) -> Int { @steady_below + @steady_above + @on_one_key + @long_scans }

// Each window's moving keys come after those of the last, and are shared by one or two cursors.
fn is_called_a_tail(mix: Mix, cursors: Int, edit rng: Rng) -> Bool {
  // A long scan rules out every key, since no cuts are allowed. So there's always an obstacle.
  require mix.long_scans > 0

  options = Options {
    busy_load: 1,
    quiet_load: 0,
    busy_windows: 3 + rng.below(2),
    min_relief_percent: 45,
    max_cut_percent: 0,
    sample_size: Int.max_value(),
  }

  var splitter = Splitter<Int>.new(options, [-50_000])
  direction = [1, -1][rng.below(2)]
  scan_start: Int? = if rng.below(2) == 0 { none } else { -60_000 }
  for window in 0..options.busy_windows {
    for cursor in 0..cursors {
      for n in 0..mix.moving {
        splitter.record(5000 * cursor + direction * (window * mix.moving + n))
      }
    }

    for n in 0..mix.steady_below { splitter.record(-20_000 + n) }
    for n in 0..mix.steady_above { splitter.record(20_000 + n) }
    splitter.record(30_000, mix.on_one_key)
    splitter.record_scan(scan_start, none, mix.long_scans)
    splitter.end_window(1s)
  }

  splitter.range_of(0).status == :unsplittable(:advancing_tail)
}

test "a range is called a tail just when more than half of its load is one" (seed: Int) {
  var rng = random.new(seed)
  [below, above, on_one_key, scans] =
    List.filled_by(4, _ => rng.below(2) * rng.below(40)) else never
  mix = Mix {
    moving: 2 + rng.below(100),
    steady_below: below,
    steady_above: above,
    on_one_key,
    long_scans: 1 + scans,
  }

  expect is_called_a_tail(mix, 1, edit rng) == (mix.moving > mix.steady())
}

test "two cursors are a tail too, with a little other traffic on either side" (seed: Int) {
  var rng = random.new(seed)
  mix = Mix {
    moving: 30 + rng.below(50),
    steady_below: 2 * rng.below(5),
    steady_above: 2 * rng.below(5) + 1,
    on_one_key: 0,
    long_scans: 1,
  }

  expect is_called_a_tail(mix, 2, edit rng)
}
