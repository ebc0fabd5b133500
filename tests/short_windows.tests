// Calls of end_window that come too soon after the last window to be judged.

import hotranges { NoTimePassed, Options, Splitter }
import ./helpers { defaults, only_proposal, run }

test "a timer that catches up doesn't get busy ranges merged" {
  var splitter = Splitter<Int>.new(defaults, [1000])
  run(edit splitter, 1, 10_000, n => n % 2000)
  for _ in 0..10 { splitter.end_window(1us) }
  expect splitter.proposals().is_empty()
  expect splitter.ranges().map(range => range.status) == [:busy, :busy]
  expect splitter.ranges().filter_map(range => range.load) == [5000.0, 5000.0]
}

test "a very short window doesn't withdraw a split" {
  var splitter = Splitter<Int>.new(defaults)
  run(edit splitter, 3, 1000, n => n % 1000)
  proposal = only_proposal(splitter)
  splitter.end_window(1us)
  expect splitter.proposals() == [proposal]
  expect splitter.confirm(proposal) succeeds
}

test "a few accesses in very short windows don't earn a split" {
  var splitter = Splitter<Int>.new(defaults)
  for _ in 0..3 {
    for key in [1, 2] { splitter.record(key) }
    splitter.end_window(1us)
  }

  expect splitter.proposals().is_empty() and splitter.range_of(0).status == :unmeasured
}

test "a window that stays open keeps its traffic and its time" {
  var splitter = Splitter<Int>.new(defaults)
  for key in 0..30 { splitter.record(key) }
  splitter.end_window(60ms)
  expect splitter.range_of(0).status == :unmeasured
  expect splitter.end_window(each(0s, -1ms)) fails NoTimePassed {}

  for key in 0..10 { splitter.record(key) }
  splitter.end_window(40ms)
  expect splitter.range_of(0).status == :busy and splitter.range_of(0).load == 400.0
}

test "with a min_window of zero, every call ends a window" {
  var splitter = Splitter<Int>.new(Options { ..defaults, min_window: 0s })
  for key in 0..30 { splitter.record(key) }
  splitter.end_window(60ms)
  expect splitter.range_of(0).load == 500.0
  expect splitter.end_window(0s) fails NoTimePassed {}

  for key in 0..10 { splitter.record(key) }
  splitter.end_window(40ms)
  expect splitter.range_of(0).load == 250.0
}

test "a window's time adds up to the longest duration at most, without overflowing" {
  forever = Duration.from_ms(Int.max_value())
  var splitter = Splitter<Int>.new(Options { ..defaults, min_window: forever })
  splitter.end_window(forever - 1us)
  expect splitter.range_of(0).status == :unmeasured
  splitter.end_window(each(1us, forever))
  expect splitter.range_of(0).status == :quiet
}
