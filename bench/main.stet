// Times each call on small and large partitions.

import hotranges { Options, Splitter }
import random

const accesses = 10_000_000
const options = Options { busy_load: 100, quiet_load: 10, quiet_windows: 2 }

fn report(label: Str, start: MonotonicTime, count: Int) {
  elapsed = Clock.monotonic() - start
  Console.print("  {label}: {elapsed} for {count}, {elapsed.micros() * 1000 / count} ns each")
  _ = Stdout.flush()
}

fn time_calls<K: Ordered + Copy + Owned>(range_count: Int, key: fn(Int) -> K) {
  key_count = 1_000_000
  boundaries = List.filled_by(range_count - 1, at => key((at + 1) * key_count / range_count))
  var splitter = Splitter<K>.new(options, boundaries), rng = random.new(1)
  keys = List.filled_by(key_count, _ => key(rng.below(key_count)))

  for _ in 0..options.busy_windows {
    start = Clock.monotonic()
    for at in 0..accesses { splitter.record(keys[at % key_count]) }
    report("record", start, accesses)

    ending = Clock.monotonic()
    splitter.end_window(100ms)
    report("end_window, by range", ending, range_count)
  }

  confirm_all(edit splitter, "confirm a split")
  for _ in 0..options.quiet_windows { splitter.end_window(1s) }
  confirm_all(edit splitter, "confirm a merge")

  scans = accesses / range_count
  scanning = Clock.monotonic()
  for _ in 0..scans { splitter.record_scan(none, none) }
  report("record_scan of everything, by range", scanning, scans * splitter.ranges().size)
}

// Every range has a hot key with nine accesses in ten, so all are searching for a set-apart.
fn time_set_aparts<K: Ordered + Copy + Owned>(range_count: Int, key: fn(Int) -> K) {
  key_count = 1_000_000
  width = key_count / range_count
  boundaries = List.filled_by(range_count - 1, at => key((at + 1) * width))
  var splitter = Splitter<K>.new(Options { ..options, set_apart_load: 1 }, boundaries)
  var rng = random.new(1)
  for window in 1..=2 * options.busy_windows {
    keys = List.filled_by(key_count, _ => {
      at = rng.below(key_count)
      key(if rng.chance(0.9) { at / width * width + width / 2 } else { at })
    })

    start = Clock.monotonic()
    for at in 0..accesses { splitter.record(keys[at % key_count]) }
    report("record with hot keys, window {window}", start, accesses)

    ending = Clock.monotonic()
    splitter.end_window(100ms)
    report("end_window with hot keys, by range", ending, range_count)
  }

  confirm_all(edit splitter, "confirm a set-apart")
}

// Every range has a split due, and there's only room for one.
fn time_limit<K: Ordered + Copy + Owned>(range_count: Int, key: fn(Int) -> K) {
  key_count = 1_000_000
  boundaries = List.filled_by(range_count - 1, at => key((at + 1) * key_count / range_count))
  var splitter = Splitter<K>.new(Options { ..options, max_ranges: range_count + 1 }, boundaries)
  var rng = random.new(1)
  keys = List.filled_by(key_count, _ => key(rng.below(key_count)))
  for window in 1..=options.busy_windows + 1 {
    for at in 0..accesses { splitter.record(keys[at % key_count]) }
    ending = Clock.monotonic()
    splitter.end_window(100ms)
    report("end_window {window} with a limit, by range", ending, range_count)
  }

  confirm_all(edit splitter, "confirm the split that has room")
}

fn confirm_all<K: Ordered + Copy + Owned>(edit splitter: Splitter<K>, label: Str) {
  start = Clock.monotonic()
  proposals = splitter.proposals()
  for proposal in proposals { splitter.confirm(proposal) }
  report(label, start, proposals.size)
}

fn main() {
  for range_count in [10, 1000, 50_000] {
    Console.print("{range_count} ranges of Int")
    time_calls(range_count, n => n)
    time_set_aparts(range_count, n => n)
    time_limit(range_count, n => n)
    Console.print("{range_count} ranges of Text")
    time_calls(range_count, n => "user/{n.zero_pad(10)}")
    time_set_aparts(range_count, n => "user/{n.zero_pad(10)}")
    time_limit(range_count, n => "user/{n.zero_pad(10)}")
  }
}
