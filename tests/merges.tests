import hotranges { Options, Outdated, Span, Splitter }
import ./helpers { defaults, only_proposal, options, run, spread, statuses }

// With these, two quiet ranges can be too much for one.
const narrow = Options { ..options, quiet_load: 80 }

// Runs windows in which key i has the weight at index i.
fn load(edit splitter: Splitter<Int>, windows: Int, weights: [Int], elapsed: Duration = 1s) {
  for _ in 0..windows {
    for key, weight in weights { splitter.record(key, weight) }
    splitter.end_window(elapsed)
  }
}

fn proposed_keys(splitter: Splitter<Int>) -> List<Int> { splitter.proposals().map(each => each.at) }

test "neighbors that stay quiet are merged, once that's confirmed" {
  var splitter = Splitter<Int>.new(options, [1, 2, 3])
  load(edit splitter, 3, [50, 9, 0, 10])
  expect splitter.proposals().is_empty()
  load(edit splitter, 1, [50, 9, 0, 10])
  proposal = only_proposal(splitter)
  expect proposal.action == :merge and proposal.at == 2
  expect proposal.span == Span<Int> { start: 1, end: 3 } and splitter.boundaries() == [1, 2, 3]

  splitter.confirm(proposal)
  expect splitter.boundaries() == [1, 3]
  expect splitter.confirm(proposal) fails Outdated {}
}

test "ranges that would be busy together aren't merged" {
  var splitter = Splitter<Int>.new(narrow, [1])
  load(edit splitter, 10, [50, 50])
  expect splitter.proposals().is_empty()
  load(edit splitter, 3, [50, 49])
  expect splitter.proposals().is_empty()
  load(edit splitter, 1, [50, 49])
  expect proposed_keys(splitter) == [1]
}

test "fractions of the two loads count toward the total" {
  var splitter = Splitter<Int>.new(narrow, [1])
  load(edit splitter, 10, [99, 101], 2s)
  expect splitter.proposals().is_empty()
}

test "three ranges that are too much for one aren't merged two at a time" {
  var splitter = Splitter<Int>.new(narrow, [1, 2])
  for _ in 0..20 {
    load(edit splitter, 1, [35, 35, 35])
    for proposal in splitter.proposals() { splitter.confirm(proposal) }
  }

  expect splitter.boundaries() == [2]
}

test "a merge stands while its ranges stay quiet, even when another neighbor joins them" {
  var splitter = Splitter<Int>.new(options, [1, 2])
  load(edit splitter, 4, [50, 0, 0])
  proposal = only_proposal(splitter)
  load(edit splitter, 10, [0, 0, 0])
  expect splitter.proposals() == [proposal]
}

test "a merge is outdated for good when a range stops being quiet" {
  var splitter = Splitter<Int>.new(options, [1])
  load(edit splitter, 4, [0, 0])
  proposal = only_proposal(splitter)
  load(edit splitter, 1, [0, 10])
  expect splitter.confirm(proposal) fails Outdated {}
  load(edit splitter, 4, [0, 0])
  expect proposed_keys(splitter) == [1]
  expect splitter.confirm(proposal) fails Outdated {}
}

test "a surge outdates a merge before its window has ended" {
  var splitter = Splitter<Int>.new(options, [1])
  load(edit splitter, 4, [0, 0])
  proposal = only_proposal(splitter)
  splitter.record(0, weight: 99)
  expect splitter.stands(proposal)
  splitter.record(1)
  expect splitter.proposals().is_empty()
  expect splitter.confirm(proposal) fails Outdated {}
  splitter.end_window(1h)
  expect splitter.confirm(proposal) fails Outdated {}
}

test "so does a late timer, even if the ranges have stayed quiet" {
  var splitter = Splitter<Int>.new(defaults, [1])
  load(edit splitter, 10, [9, 9])
  merge = only_proposal(splitter)
  load(edit splitter, 1, [54, 54], 6s)
  expect statuses(splitter) == [:quiet, :quiet] and not splitter.stands(merge)
}

test "after a long window, a surge has to be busy for as long" {
  var splitter = Splitter<Int>.new(defaults, [1])
  load(edit splitter, 9, [])
  splitter.end_window(1h)
  merge = only_proposal(splitter)
  splitter.record(0, weight: 359_999)
  expect splitter.stands(merge)
  splitter.record(1)
  expect not splitter.stands(merge)
}

test "one long pause isn't a streak of quiet windows" {
  var splitter = Splitter<Int>.new(options, [1])
  splitter.end_window(1000h)
  expect splitter.proposals().is_empty()
}

test "a quiet load of 0 turns merging off" {
  var splitter = Splitter<Int>.new(Options { ..options, quiet_load: 0 }, [1])
  load(edit splitter, 10, [0, 0])
  expect splitter.proposals().is_empty()
}

test "when the traffic stops, every split is undone, and no old proposal comes back" {
  var splitter = Splitter<Int>.new(options)
  run(edit splitter, 3, 1000, spread)
  first = only_proposal(splitter)
  for window in 0..50 {
    for proposal in splitter.proposals() { splitter.confirm(proposal) }
    run(edit splitter, 1, if window < 10 { 1000 } else { 0 }, spread)
  }

  expect splitter.boundaries().is_empty()
  run(edit splitter, 3, 1000, spread)
  expect splitter.confirm(first) fails Outdated {}
}

test "declining a merge lets its ranges merge with their other neighbors" {
  var splitter = Splitter<Int>.new(options, [1, 2, 3, 4])
  for _ in 0..30 {
    splitter.end_window(1s)
    for proposal in splitter.proposals() {
      if proposal.at == 1 { splitter.decline(proposal) } else { splitter.confirm(proposal) }
    }
  }

  expect splitter.boundaries() == [1]
}

test "every one of thousands of ranges is split, and then they're all merged" {
  var splitter = Splitter<Int>.new(options, List.filled_by(1999, at => 2 * at + 2))
  load(edit splitter, 3, List.filled(4000, 50))
  expect proposed_keys(splitter) == List.filled_by(2000, at => 2 * at + 1)
  for proposal in splitter.proposals() { splitter.confirm(proposal) }

  load(edit splitter, 4, [])
  expect proposed_keys(splitter) == List.filled_by(2000, at => 2 * at + 1)
  for _ in 0..12 {
    for proposal in splitter.proposals() { splitter.confirm(proposal) }
    load(edit splitter, 4, [])
  }

  expect splitter.boundaries().is_empty()
}
