// How the far ends of the options behave. README.md's limits sum up these counts, so change the
// two together.

import hotranges { Options, Splitter, Status }
import random { Rng }
import ./helpers { only_proposal, options, run, spread }

const seeds = 200

// Six times the busy load.
const per_window = 600

// The last two have one access in ten spread over other keys.
type Pattern = even | one_key | strict_tail | hot_key | tail

fn Pattern.key(self, n: Int, edit rng: Rng) -> Int {
  is_other = self is :hot_key | :tail and rng.below(10) == 0
  if self == :even or is_other { return rng.below(1000) }
  if self is :one_key | :hot_key { 1000 } else { 1000 + n }
}

data Counts {
  // What the range is called in the first window that could have split it.
  split_at_once: Int = 0,
  called_a_tail: Int = 0,
  called_a_hot_key: Int = 0,
  // Whether a split is proposed in that window or in any of the next nine.
  split_in_ten: Int = 0,
}

fn count_outcomes(base: Options, pattern: Pattern) -> Counts {
  var counts = Counts {}
  for seed in 0..seeds {
    var splitter = Splitter<Int>.new(Options { ..base, seed }), rng = random.new(seeds + seed)
    for window in 1..base.busy_windows + 10 {
      for n in 0..per_window {
        splitter.record(pattern.key(window * per_window + n, edit rng))
      }

      splitter.end_window(1s)
      if window == base.busy_windows { counts.add(splitter.range_of(0).status) }
      if not splitter.proposals().is_empty() {
        counts.split_in_ten += 1
        break
      }
    }
  }

  counts
}

fn Counts.add(edit self, status: Status<Int>) {
  match status {
    :splittable => @split_at_once += 1
    :unsplittable(:advancing_tail) => @called_a_tail += 1
    :unsplittable(:hot_key(_)) => @called_a_hot_key += 1
    else => {}
  }
}

// Of the seeds, how many have even traffic split at once, split within ten windows and called a
// tail, and how many have a hot key and a tail split within ten windows.
fn table_row(sample_size: Int, busy_windows: Int, min_relief_percent: Int) -> [Int; 5] {
  base = Options { ..options, sample_size, busy_windows, min_relief_percent }
  even = count_outcomes(base, :even)
  [
    even.split_at_once,
    even.split_in_ten,
    even.called_a_tail,
    count_outcomes(base, :hot_key).split_in_ten,
    count_outcomes(base, :tail).split_in_ten,
  ]
}

test "a sample of 64 or more judges clear cases rightly, over few windows or many" {
  set_time_limit(120s)
  (sample_size, busy_windows, split_at_once) = each((128, 3, seeds), (64, 3, 198), (128, 30, seeds))

  base = Options { ..options, sample_size, busy_windows }
  expect count_outcomes(base, :even) == Counts { split_at_once, split_in_ten: seeds }
  expect count_outcomes(base, :hot_key) == Counts { called_a_hot_key: seeds }
  expect count_outcomes(base, :tail) == Counts { called_a_tail: seeds }
}

test "the smallest sample sometimes waits to split, and more so over many windows" {
  set_time_limit(120s)
  expect table_row(64, 3, 25) == [198, 200, 0, 0, 0]
  expect table_row(64, 30, 25) == [196, 199, 0, 0, 0]
}

test "the least relief parts a hot key or a tail from a tenth of the load" {
  set_time_limit(120s)
  expect table_row(128, 3, 1) == [200, 200, 0, 200, 200]
}

test "the most relief needs a large sample" {
  set_time_limit(120s)
  expect table_row(64, 3, 45) == [34, 170, 0, 0, 0]
  expect table_row(128, 3, 45) == [111, 199, 0, 0, 0]
  expect table_row(1024, 3, 45) == [200, 200, 0, 0, 0]
}

test "the most relief is met by a whole sample with exactly that much on one side" {
  var splitter = Splitter<Int>.new(Options { ..options, min_relief_percent: 45 })
  run(edit splitter, 3, 100, n => if n % 100 < 44 { 1 } else if n % 100 < 56 { 2 } else { 3 })
  expect splitter.range_of(0).status == :unsplittable(:unsettled)
  run(edit splitter, 3, 100, n => if n % 100 < 45 { 1 } else if n % 100 < 56 { 2 } else { 3 })
  expect only_proposal(splitter).at == 2
}

test "one key or a strict tail is named and never split, even by the laxest options" {
  set_time_limit(120s)
  laxest = Options {
    ..options,
    sample_size: 64,
    busy_windows: 3,
    min_relief_percent: 1,
    max_cut_percent: 100,
  }

  expect count_outcomes(laxest, :one_key) == Counts { called_a_hot_key: seeds }
  expect count_outcomes(laxest, :strict_tail) == Counts { called_a_tail: seeds }
}

// Returns the status after three windows of 100 accesses, of which some are scans of every key.
fn status_with_scans(scans: Int, max_cut_percent: Int) -> Status<Int> {
  var splitter = Splitter<Int>.new(Options { ..options, max_cut_percent })
  for _ in 0..3 {
    splitter.record_scan(none, none, weight: scans)
    run(edit splitter, 1, 100 - scans, n => n)
  }

  splitter.range_of(0).status
}

test "with no cuts allowed, one sampled scan stops a split" {
  expect status_with_scans(0, 0) == :splittable
  expect status_with_scans(1, 0) == :unsplittable(:long_scans)
}

test "with any cuts allowed, a split still has to bring its relief" {
  expect status_with_scans(50, 100) == :splittable
  expect status_with_scans(51, 100) == :unsplittable(:long_scans)
}

test "the most windows mean that nothing is proposed" {
  most = Int.max_value()
  var splitter =
    Splitter<Int>.new(Options { ..options, busy_windows: most, quiet_windows: most }, [1000, 2000])

  run(edit splitter, 50, 1000, spread)
  expect splitter.proposals().is_empty()
  expect splitter.ranges().map(range => range.status) == [:busy, :quiet, :quiet]
}

test "the largest sample keeps everything, whatever the seed" {
  seed = each(Int.min_value(), Int.max_value())
  var splitter = Splitter<Int>.new(Options { ..options, sample_size: Int.max_value(), seed })
  run(edit splitter, 3, 5000, spread)
  expect only_proposal(splitter).at == 500
}

test "the least busy load still needs traffic, however short the window" {
  var splitter = Splitter<Int>.new(Options { busy_load: 1, quiet_load: 1, min_window: 0s }, [10])
  for _ in 0..3 {
    for key in [1, 2] { splitter.record(key) }
    splitter.record(10, weight: 0)
    splitter.end_window(1us)
  }

  expect splitter.ranges().map(range => range.status) == [:splittable, :quiet]
}
