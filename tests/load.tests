// How accesses and scans add up to each range's load.

import hotranges {
  BackwardScan, BoundaryOutOfOrder, NoTimePassed, Options, Outdated, Span, Splitter,
}
import ./helpers { options }

fn loads(splitter: Splitter<Int>) -> List<F64> { splitter.ranges().filter_map(range => range.load) }

test "a new splitter has one unmeasured range for all keys" {
  [range] = Splitter<Text>.new(options).ranges() else panic("expected one range")
  expect range.span == Span<Text> { start: none, end: none }
  expect range.load is none and range.status == :unmeasured
}

test "load is weight per second, over the last window only" {
  var splitter = Splitter<Int>.new(options, [10])
  splitter.record(9)
  splitter.record(10, weight: 30)
  splitter.end_window(2s)
  expect loads(splitter) == [0.5, 15.0]
  splitter.end_window(2s)
  expect loads(splitter) == [0.0, 0.0]
}

test "a range is quiet below one limit, and busy from the other" {
  var splitter = Splitter<Int>.new(options, [1, 2, 3])
  for key, weight in [29, 30, 299, 300] { splitter.record(key, weight) }
  splitter.end_window(3s)
  expect splitter.ranges().map(range => range.status) == [:quiet, :normal, :normal, :busy]
}

test "a scan loads each range that it reaches" {
  var splitter = Splitter<Int>.new(options, [10, 20, 30])
  splitter.record_scan(5, 20)
  splitter.record_scan(25, none, weight: 10)
  splitter.record_scan(none, none, weight: 100)
  splitter.record_scan(30, 30, weight: 1000)
  splitter.end_window(1s)
  expect loads(splitter) == [101.0, 101.0, 110.0, 1110.0]
}

test "a backward scan and a window with no length are refused, and change nothing" {
  var splitter = Splitter<Int>.new(options)
  splitter.record(1)
  expect splitter.record_scan(2, 1) fails BackwardScan {}
  expect splitter.end_window(each(0s, -1s)) fails NoTimePassed {}
  splitter.end_window(1s)
  expect loads(splitter) == [1.0]
}

test "the largest loads, weights and windows don't overflow" {
  most = Int.max_value()
  var splitter = Splitter<Int>.new(Options { busy_load: most, quiet_load: most, min_window: 0s })
  splitter.record(0, weight: 0xffff_ffff)
  splitter.end_window(each(1us, Duration.from_ms(most)))
  expect splitter.range_of(0).status == :quiet
}

test "keys can be tuples or floats" {
  rows = Splitter<(Text, Int)>.new(options, [("orders", 500)])
  expect rows.range_of(("orders", 499)).span.start is none
  expect rows.range_of(("users", 1)).span.end is none
  expect Splitter<F64>.new(options, [0.5]).range_of(F64.infinity()).span.start == 0.5
}

test "a failure says what was wrong" {
  expect "{BackwardScan {}}" == "a scan can't end before it starts"
  expect "{NoTimePassed {}}" == "a window has to last longer than 0s"
  expect "{Outdated {}}" == "the proposal is outdated"
  expect "{BoundaryOutOfOrder { index: 2 }}" == "boundary 2 is out of order"
}
