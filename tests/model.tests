// Checks the splitter against a model that keeps every access, and calls none of its code. Windows
// are small enough to be sampled whole, so the model can say exactly which proposals are allowed.

import hotranges { Options, Outdated, Proposal, Splitter }
import random { Rng }

const key_count = 12

const options = Options {
  busy_load: 8,
  quiet_load: 6,
  busy_windows: 2,
  quiet_windows: 3,
  sample_size: 10_000,
}

// The keys from `low` up to `high`. -1 and key_count + 1 stand for no limit.
data Keys { low: Int, high: Int }

// An access is listed once for each unit of its weight.
data Window { accesses: List<Keys>, seconds: Int }

data ModelRange {
  keys: Keys,
  open: List<Keys> = [],
  is_partial: Bool = false,
  past: List<Window> = [],
}

type Model { ranges: List<ModelRange> }

fn Model.record(edit self, access: Keys, weight: Int) {
  for edit range in @ranges {
    if access.low < range.keys.high and range.keys.low < access.high {
      range.open.grow_by(weight, access)
    }
  }
}

fn Model.end_window(edit self, seconds: Int) {
  for edit range in @ranges {
    if not range.is_partial { range.past.push(Window { accesses: range.open, seconds }) }
    range.open = []
    range.is_partial = false
  }
}

// Replaces the ranges that a proposal covers.
fn Model.apply(edit self, proposal: Proposal<Int>) {
  whole = keys_of(proposal)
  is_partial = @covered(whole).any(range => not range.open.is_empty())
  @ranges.retain(range => range.keys.high <= whole.low or whole.high <= range.keys.low)
  parts: List<Keys> = match proposal.action {
    :split => [Keys { ..whole, high: proposal.at }, Keys { ..whole, low: proposal.at }]
    :merge => [whole]
  }

  for keys in parts { @ranges.push(ModelRange { keys, is_partial }) }
  @ranges.sort_by(range => range.keys.low)
}

fn Model.covered(self, whole: Keys) -> List<ModelRange> {
  @ranges.filter(range => whole.low <= range.keys.low and range.keys.high <= whole.high)
}

fn keys_of(proposal: Proposal<Int>) -> Keys {
  Keys { low: proposal.span.start else -1, high: proposal.span.end else (key_count + 1) }
}

fn may_split(range: ModelRange, at: Int) -> Bool {
  range.past.size >= 2 and range.past.last_items(2).all(window => {
    total = window.accesses.size
    left = window.accesses.count(access => access.low < at)
    right = window.accesses.count(access => access.high > at)
    total >= 8 * window.seconds
      and 4 * max(left, right) <= 3 * total
      and 4 * (left + right - total) <= total
  })
}

fn may_merge(left: ModelRange, right: ModelRange) -> Bool {
  left.past.size >= 3 and right.past.size >= 3 and [1, 2, 3].all(age => {
    seconds = left.past[left.past.size - age].seconds
    a = left.past[left.past.size - age].accesses.size
    b = right.past[right.past.size - age].accesses.size
    a < 6 * seconds and b < 6 * seconds and a + b < 8 * seconds
  })
}

fn expect_same_ranges(splitter: Splitter<Int>, model: Model) {
  expect splitter.ranges().size == model.ranges.size
  for index, range in splitter.ranges() {
    expected = model.ranges[index]
    expect (range.span.start else -1) == expected.keys.low
    expect (range.span.end else (key_count + 1)) == expected.keys.high
    expect range.load == expected.past.last().map(w => F64(w.accesses.size) / F64(w.seconds))
  }
}

fn expect_allowed(proposal: Proposal<Int>, model: Model) {
  covered = model.covered(keys_of(proposal))
  match proposal.action {
    :split => expect covered.size == 1 and may_split(covered[0], proposal.at)
    :merge => {
      expect covered.size == 2 and covered[0].keys.high == proposal.at
      expect may_merge(covered[0], covered[1])
      seconds = covered[0].past[covered[0].past.size - 1].seconds
      expect covered[0].open.size + covered[1].open.size < 8 * seconds
    }
  }
}

// `surged` has the boundaries whose merges were cut short lately, and may still be waiting.
fn expect_none_missing(proposals: [Proposal<Int>], model: Model, surged: [Int]) {
  for index, range in model.ranges {
    is_taken = proposals.any(
      each => keys_of(each).low < range.keys.high and range.keys.low < keys_of(each).high
    )
    if is_taken { continue }

    if range.past.size >= 2 {
      expect not range.past[range.past.size - 2].accesses.any(each => may_split(range, each.low))
    }

    next = model.ranges.get(index + 1) else continue
    if may_merge(range, next) and not surged.has(next.keys.low) {
      expect proposals.any(each => each.action == :merge and each.span.start == next.keys.low)
    }
  }
}

// Reports an access near `focus` to both.
fn record_one(edit splitter: Splitter<Int>, edit model: Model, edit rng: Rng, focus: Int) {
  key = (focus + rng.below(5)) % key_count
  weight = rng.below(4)
  if rng.below(5) > 0 {
    splitter.record(key, weight)
    model.record(Keys { low: key, high: key + 1 }, weight)
    return
  }

  low = if rng.below(8) == 0 { -1 } else { key }
  high = min(key + 1 + rng.below(3), key_count + 1)
  splitter.record_scan(
    if low < 0 { none } else { low },
    if high > key_count { none } else { high },
    weight,
  )

  model.record(Keys { low, high }, weight)
}

test "every proposal is allowed, none is missing, and only those that stand are accepted" (
  seed: Int,
) {
  var rng = random.new(seed), splitter = Splitter<Int>.new(options, [3, 6, 9])
  limits = [-1, 3, 6, 9, key_count + 1]
  var model = Model {
    ranges: List.filled_by(4, at => ModelRange {
      keys: Keys { low: limits[at], high: limits[at + 1] },
    }),
  }

  var seen = List<Proposal<Int>>(), outdated = List<Proposal<Int>>(), focus = 0
  var surges = List<(Int, Int)>(), window = 0
  for _ in 0..150 {
    before = splitter.proposals()
    match rng.below(10) {
      0..=3 => {
        for _ in 0..rng.below(20) { record_one(edit splitter, edit model, edit rng, focus) }
        for each in before {
          if not splitter.stands(each) { surges.push((each.at, window)) }
        }
      }
      4..=6 => {
        seconds = 1 + rng.below(2)
        splitter.end_window(seconds * 1s)
        model.end_window(seconds)
        surged = surges.filter(surge => window - surge.1 < 3).map(surge => surge.0)
        expect_none_missing(splitter.proposals(), model, surged)
        window += 1
      }
      7 => focus = rng.below(key_count)
      else => if rng.choice(seen.last_items(4)) is some(proposal) {
        if before.has(proposal) {
          splitter.confirm(proposal)
          model.apply(proposal)
          expect splitter.proposals() == before.filter(each => each != proposal)
        } else {
          expect splitter.confirm(proposal) fails Outdated {}
          expect splitter.proposals() == before
        }
      }
    }

    expect_same_ranges(splitter, model)
    standing = splitter.proposals()
    for proposal in standing {
      expect_allowed(proposal, model)
      expect not outdated.has(proposal)
      seen.push_unique(proposal)
    }

    outdated = seen.filter(proposal => not standing.has(proposal))
  }
}
