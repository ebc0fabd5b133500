// The mistakes that README.md says panic.

import hotranges { Options, Splitter }
import sim
import tasks
import ./helpers { options }

const nan = 0.0 / 0.0

fn panics(call: concurrent fn()) -> Bool {
  sim.allow_panics(1)
  tasks.isolated(() => call()) catch _ { return true }
  false
}

// The value is a parameter, since the compiler would refuse a constant that's out of range.
fn options_with(name: Str, value: Int) -> Options {
  match name {
    "busy_load" => Options { busy_load: value, quiet_load: 0 }
    "quiet_load" => Options { ..options, quiet_load: value }
    "busy_windows" => Options { ..options, busy_windows: value }
    "quiet_windows" => Options { ..options, quiet_windows: value }
    "min_window" => Options { ..options, min_window: value * 1us }
    "min_relief_percent" => Options { ..options, min_relief_percent: value }
    "max_cut_percent" => Options { ..options, max_cut_percent: value }
    "set_apart_load" => Options { ..options, set_apart_load: value }
    "max_ranges" => Options { ..options, max_ranges: value }
    "sample_size" => Options { ..options, sample_size: value }
    else => panic("there's no option {name}")
  }
}

test "each option is accepted at its limit, and panics just past it" {
  (name, limit, past) = each(
    ("busy_load", 1, 0),
    ("quiet_load", 0, -1),
    ("quiet_load", options.busy_load, options.busy_load + 1),
    ("busy_windows", 3, 2),
    ("quiet_windows", 2, 1),
    ("min_window", 0, -1),
    ("min_relief_percent", 1, 0),
    ("min_relief_percent", 45, 46),
    ("max_cut_percent", 0, -1),
    ("max_cut_percent", 100, 101),
    ("set_apart_load", 1, 0),
    ("max_ranges", 1, 0),
    ("sample_size", 64, 63),
  )

  expect not panics(() => { _ = options_with(name, limit) })
  expect panics(() => { _ = options_with(name, past) })
}

fn record_once(key: F64, weight: Int) {
  var splitter = Splitter<F64>.new(options) catch _ { never }
  splitter.record(key, weight)
}

fn scan_once(start: F64, end: F64, weight: Int) {
  var splitter = Splitter<F64>.new(options) catch _ { never }
  splitter.record_scan(start, end, weight) catch _ { never }
}

test "a weight is accepted at its limit, and panics just past it" {
  (limit, past) = each((0, -1), (0xffff_ffff, 0x1_0000_0000))
  expect not panics(() => record_once(0.0, limit)) and not panics(() => scan_once(0.0, 1.0, limit))
  expect panics(() => record_once(0.0, past)) and panics(() => scan_once(0.0, 1.0, past))
}

test "a NaN panics as a key, even inside a tuple" {
  expect panics(() => record_once(nan, 1))
  expect panics(() => scan_once(nan, 1.0, 1)) and panics(() => scan_once(0.0, nan, 1))
  splitter = Splitter<(Int, F64)>.new(options)
  expect panics(() => { _ = splitter.range_of((1, nan)) })
}
