// What a splitter's answers have to be, given the model of the same calls.

import hotranges { Obstacle, Proposal, SetApart, Splitter }
import ./model { Keys, Model, ModelRange, key_count, overlaps }

// The two have the same ranges, loads and statuses, and every proposal is allowed and has room.
pub fn expect_agreement(splitter: Splitter<Int>, model: Model) {
  proposals = splitter.proposals()
  expect proposals.all(proposal => model.allows(proposal))
  expect model.room(proposals) >= 0 or proposals.all(each => each.action == :merge)
  expect splitter.ranges().size == model.ranges.size
  for index, range in splitter.ranges() {
    expected = model.ranges[index]
    expect (range.span.start else -1) == expected.keys.low
    expect (range.span.end else (key_count + 1)) == expected.keys.high
    expect range.load
      == expected.past.last().map(w => F64(w.accesses.size) / w.elapsed.float_seconds())
    expect proposals.count(each => overlaps(each, expected)) <= 1

    if not model.has_stayed_busy(expected) {
      expect range.status == model.status_by_load(expected)
    } else if proposals.any(each => overlaps(each, expected)) {
      expect range.status == :splittable
    } else if expected.is_held {
      expect range.status == :at_limit
    } else {
      :unsplittable(obstacle) = range.status else panic("a busy range has no split and no obstacle")
      expect_true_if_hot_key(obstacle, expected, model)
    }
  }
}

// The model can't tell a point from a scan of one key, so either may count toward a hot key.
fn expect_true_if_hot_key(obstacle: Obstacle<Int>, range: ModelRange, model: Model) {
  :hot_key(key) = obstacle else return
  accesses = model.recent(range).flat_map(window => window.accesses)
  hits = accesses.count(access => access == Keys { low: key, high: key + 1 })
  expect hits > if model.knows_samples(range) { accesses.size / 2 } else { 0 }
}

// Notes which ranges the window that has just ended left at the limit. Each has to have a split
// that's allowed and no room for it, and no new proposal may have gone ahead of it.
pub fn check_held(before: [Proposal<Int>], splitter: Splitter<Int>, edit model: Model) {
  proposals = splitter.proposals()
  for index, shown in splitter.ranges() {
    range = model.ranges[index]
    model.ranges[index].held_for = if range.is_held { range.held_for + 1 } else { 0 }
    model.ranges[index].is_held = shown.status == :at_limit
    if shown.status != :at_limit { continue }

    expect model.room(proposals) <= 0
    expect List
      .filled_by(key_count + 1, key => key)
      .any(key => model.may_split(range, key) or model.may_set_apart(range, key))
    for proposal in proposals {
      if proposal.action == :merge or before.has(proposal) { continue }
      expect model.range_of(proposal).rank() > range.rank()
    }
  }
}

pub fn expect_none_missing(proposals: [Proposal<Int>], model: Model) {
  for index, range in model.ranges {
    if range.is_held or proposals.any(each => overlaps(each, range)) { continue }

    if model.has_stayed_busy(range) and model.knows_samples(range) {
      expect not model.recent(range)[0].accesses.any(each => model.is_split_due(range, each.low))
    }

    next = model.ranges.get(index + 1) else continue
    if model.may_merge(range, next) {
      expect proposals.any(each => each.action == :merge and each.span.start == next.keys.low)
    }
  }
}

pub fn expect_new_splits_due(before: [Proposal<Int>], splitter: Splitter<Int>, model: Model) {
  for proposal in splitter.proposals() {
    if proposal.action == :merge or before.has(proposal) { continue }
    range = model.range_of(proposal)
    if proposal.set_apart is some(set_apart) {
      expect_right_place(set_apart, proposal.at, range, model)
    } else if model.knows_samples(range) {
      expect model.is_split_due(range, proposal.at)
    }
  }
}

// Checks a set-apart that has just been proposed.
fn expect_right_place(set_apart: SetApart<Int>, at: Int, range: ModelRange, model: Model) {
  if model.knows_samples(range) {
    expect not model.recent(range)[0].accesses.any(each => model.is_split_due(range, each.low))
  }

  expect_true_if_hot_key(set_apart.obstacle, range, model)
  lately = range.past.last_items(model.busy_windows(range) + 2 + range.held_for)
  match (set_apart.obstacle, set_apart.side) {
    (:hot_key(key), :below) => expect at == key
    (:hot_key(key), :above) => {
      expect lately.any(window => window.nearest_above(key) == at)
      expect not model.may_set_apart(range, key)
    }
    (:advancing_tail, side) => {
      latest = lately[lately.size - 1].accesses
      expect 2 * latest.count(access => (access.low >= at) == (side == :below)) > latest.size
    }
    else => panic("only a hot key or a tail can be set apart")
  }
}

// Nothing that stood is withdrawn while the model is sure that it's still allowed.
pub fn expect_none_dropped(before: [Proposal<Int>], splitter: Splitter<Int>, model: Model) {
  for proposal in before {
    is_sure = proposal.action == :merge
      or proposal.set_apart is not none
      or model.knows_samples(model.range_of(proposal))
    if is_sure and model.allows(proposal) { expect splitter.stands(proposal) }
  }
}
