import hotranges { Options, Outdated, Proposal, Span, Splitter }
import ./helpers { only_proposal, options, run, spread }

fn busy_splitter(seed: Int = 0) -> Splitter<Int> {
  var splitter = Splitter<Int>.new(Options { ..options, seed })
  run(edit splitter, 3, 1000, spread)
  splitter
}

test "a range that stays busy is split near the middle of its traffic, once that's confirmed" {
  var splitter = busy_splitter(each(0..20))
  proposal = only_proposal(splitter)
  expect proposal.action == :split and 400 <= proposal.at <= 600
  expect splitter.range_of(0).status == :splittable and splitter.boundaries().is_empty()

  splitter.confirm(proposal)
  expect splitter.ranges().map(range => range.span)
    == [Span<Int> { start: none, end: proposal.at }, Span<Int> { start: proposal.at, end: none }]

  expect splitter.proposals().is_empty()
}

test "bursts that don't last lead to no split" {
  var splitter = Splitter<Int>.new(options)
  for _ in 0..3 {
    run(edit splitter, 2, 1000, spread)
    expect splitter.proposals().is_empty() and splitter.range_of(0).status == :busy
    run(edit splitter, 1, 99, spread)
  }
}

test "the split follows weight, and not the number of accesses" {
  var splitter = Splitter<Int>.new(options)
  for _ in 0..3 {
    for key in 0..1000 {
      splitter.record(key, weight: if key >= 900 { 1000 } else { 1 })
    }

    splitter.end_window(1s)
  }

  expect 940 <= only_proposal(splitter).at <= 960
}

test "the split falls between the prefixes that are scanned" {
  var splitter = Splitter<Text>.new(options)
  for _ in 0..3 {
    for n in 0..1000 {
      user = ["ann", "bo", "cy"][n % 3]
      splitter.record("{user}/{n}")
      splitter.record_scan("{user}/", "{user}0")
    }

    splitter.end_window(1s)
  }

  proposal = try splitter.proposals().first()
  expect proposal.at is "ann0" | "bo/" | "bo0" | "cy/"
}

test "two keys that take turns at being the busier are parted" {
  var splitter = Splitter<Int>.new(options)
  for share in [60, 60, 40] {
    run(edit splitter, 1, 100, n => if n < share { 1 } else { 2 })
  }

  expect only_proposal(splitter).at == 2
}

test "a split stands for as long as it works" {
  var splitter = busy_splitter()
  proposal = only_proposal(splitter)
  run(edit splitter, 10, 1000, spread)
  expect splitter.proposals() == [proposal]
  expect splitter.confirm(proposal) succeeds
}

test "a split can't be confirmed twice" {
  var splitter = busy_splitter()
  proposal = only_proposal(splitter)
  splitter.confirm(proposal)
  expect splitter.confirm(proposal) fails Outdated {}
  expect splitter.boundaries() == [proposal.at]
}

test "a split is outdated for good once its range cools down" {
  var splitter = busy_splitter()
  proposal = only_proposal(splitter)
  run(edit splitter, 1, 50, spread)
  expect splitter.confirm(proposal) fails Outdated {}
  run(edit splitter, 3, 1000, spread)
  expect splitter.confirm(proposal) fails Outdated {}
}

test "a split is outdated when the hot spot moves, and a new one follows it" {
  var splitter = busy_splitter()
  proposal = only_proposal(splitter)
  run(edit splitter, 1, 1000, n => 5000 + spread(n))
  expect splitter.confirm(proposal) fails Outdated {}
  run(edit splitter, 2, 1000, n => 5000 + spread(n))
  expect 5400 <= only_proposal(splitter).at <= 5600
}

test "a proposal that was altered is refused" {
  var splitter = busy_splitter()
  proposal = only_proposal(splitter)
  expect splitter.confirm(Proposal<Int> { ..proposal, at: proposal.at + 1 }) fails Outdated {}
  expect splitter.boundaries().is_empty()
}

test "a range that's made partway through a window isn't judged by that window" {
  var splitter = busy_splitter()
  for n in 0..1000 { splitter.record(spread(n)) }
  splitter.confirm(only_proposal(splitter))
  splitter.end_window(1s)
  expect splitter.ranges().map(range => range.status) == [:unmeasured, :unmeasured]
  run(edit splitter, 1, 1000, spread)
  expect splitter.ranges().map(range => range.status) == [:busy, :busy]
}

test "splitting goes on until no range is busy" {
  var splitter = Splitter<Int>.new(options)
  for _ in 0..20 {
    run(edit splitter, 1, 1000, spread)
    for proposal in splitter.proposals() { splitter.confirm(proposal) }
  }

  expect splitter.ranges().all(range => range.status == :normal)
  expect splitter.ranges().size <= 20
}

test "a declined split is outdated, and another has to be earned" {
  var splitter = busy_splitter()
  declined = only_proposal(splitter)
  splitter.decline(declined)
  run(edit splitter, 2, 1000, spread)
  expect splitter.proposals().is_empty()
  run(edit splitter, 1, 1000, spread)
  expect splitter.confirm(declined) fails Outdated {}

  splitter.decline(declined)
  expect splitter.confirm(only_proposal(splitter)) succeeds
}

// Returns the boundaries after traffic that alternates between two keys.
fn boundaries_after<K: Ordered + Copy + Owned>(low: K, high: K) -> List<K> {
  var splitter = Splitter<K>.new(options)
  for _ in 0..3 {
    for key in [low, high] { splitter.record(key, weight: 500) }
    splitter.end_window(1s)
  }

  for proposal in splitter.proposals() { splitter.confirm(proposal) }
  splitter.boundaries()
}

test "ranges of bytes, floats and tuples are split too" {
  expect boundaries_after<List<u8>>([], [0]) == [[0]]
  expect boundaries_after(-F64.infinity(), 0.5) == [0.5]
  expect boundaries_after((1, 9), (2, 0)) == [(2, 0)]
}
