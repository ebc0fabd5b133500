// Checks the splitter against a model that keeps every access, and calls none of its code. The
// model can say exactly which proposals are allowed and which are due, except for a split that
// rests on a window too heavy to be sampled whole.

import hotranges { Obstacle, Options, Outdated, Proposal, SetApart, Splitter, Status }
import random { Rng }
import ./helpers { only_proposal }

const key_count = 12

// The keys from `low` up to `high`. -1 and key_count + 1 stand for no limit.
data Keys { low: Int, high: Int }

// An access is listed once for each unit of its weight.
data Window { accesses: List<Keys>, elapsed: Duration }

fn Window.has_load(self, load: Int) -> Bool { @accesses.size * 1s >= load * @elapsed }

data ModelRange {
  keys: Keys,
  open: List<Keys> = [],
  is_partial: Bool = false,
  past: List<Window> = [],
  // The first of the past windows that counts toward a split, and toward a merge with the next
  // range.
  split_from: Int = 0,
  merge_from: Int = 0,
  // If a split made it, the other half, and the first two windows that measured that half.
  other_half: Keys? = none,
  other_past: List<Window> = [],
  was_set_apart: Bool = false,
  // How many windows in a row, before the last, left it at the limit.
  held_for: Int = 0,
  is_held: Bool = false,
}

fn ModelRange.is_reached_by(self, access: Keys) -> Bool {
  access.low < @keys.high and @keys.low < access.high
}

type Model { options: Options, ranges: List<ModelRange>, open_time: Duration = 0s }

fn Model.new(options: Options, boundaries: [Int]) -> Model {
  ranges = List.filled_by(boundaries.size + 1, at => ModelRange {
    keys: Keys {
      low: boundaries.get(at - 1) else -1,
      high: boundaries.get(at) else (key_count + 1),
    },
  })

  Model { options, ranges }
}

fn Model.record(edit self, access: Keys, weight: Int) {
  for edit range in @ranges {
    if range.is_reached_by(access) { range.open.grow_by(weight, access) }
  }
}

// Returns whether the window has lasted long enough to end.
fn Model.end_window(edit self, elapsed: Duration) -> Bool {
  @open_time += elapsed
  if @open_time < @options.min_window { return false }
  for edit range in @ranges {
    if not range.is_partial {
      range.past.push(Window { accesses: range.open, elapsed: @open_time })
    }

    range.open = []
    range.is_partial = false
  }

  for index in 0..@ranges.size {
    other = @ranges.first_where(each => each.keys == @ranges[index].other_half) else continue
    if @ranges[index].past.size <= 2 { @ranges[index].other_past = copy other.past }
  }

  @open_time = 0s
  true
}

// Replaces the ranges that a proposal covers.
fn Model.apply(edit self, proposal: Proposal<Int>) {
  whole = keys_of(proposal)
  is_partial = @covered(whole).any(range => not range.open.is_empty())
  @ranges.retain(range => range.keys.high <= whole.low or whole.high <= range.keys.low)
  parts: List<Keys> = match proposal.action {
    :split => [Keys { ..whole, high: proposal.at }, Keys { ..whole, low: proposal.at }]
    :merge => [whole]
  }

  // The range before them has a new neighbor.
  for edit range in @ranges {
    if range.keys.high == whole.low { range.merge_from = range.past.size }
  }

  for keys in parts {
    @ranges.push(ModelRange {
      keys,
      is_partial,
      other_half: parts.first_where(each => each != keys),
      was_set_apart: proposal.set_apart is not none,
    })
  }

  @ranges.sort_by(range => range.keys.low)
}

// The proposal has to be earned all over again.
fn Model.withdraw(edit self, proposal: Proposal<Int>) {
  edit range = @ranges.first_where(each => each.keys.low == keys_of(proposal).low) else never
  match proposal.action {
    :split => range.split_from = range.past.size
    :merge => range.merge_from = range.past.size
  }
}

fn Model.covered(self, whole: Keys) -> List<ModelRange> {
  @ranges.filter(range => whole.low <= range.keys.low and range.keys.high <= whole.high)
}

// The range to split, or the lower of the two to merge.
fn Model.range_of(self, proposal: Proposal<Int>) -> ModelRange { @covered(keys_of(proposal))[0] }

fn keys_of(proposal: Proposal<Int>) -> Keys {
  Keys { low: proposal.span.start else -1, high: proposal.span.end else (key_count + 1) }
}

// Whether the split that made this range left it nearly all of the load, and it's been busy since.
fn Model.has_failed(self, range: ModelRange) -> Bool {
  for index, window in range.other_past {
    // The other half is empty if it only has scans across the boundary, and at first had none.
    is_empty = window.accesses.all(access => range.is_reached_by(access))
      and not range.other_past[0].accesses.any(access => range.is_reached_by(access))

    other = if is_empty { Window { ..window, accesses: [] } } else { window }
    total = other.accesses.size + range.past[index].accesses.size
    is_still_busy = range.past[index..].all(each => each.has_load(@options.busy_load))
    is_excused = range.was_set_apart and other.has_load(@options.set_apart_load else never)
    if is_still_busy and 10 * other.accesses.size < total and not is_excused { return true }
  }

  false
}

fn Model.busy_windows(self, range: ModelRange) -> Int {
  @options.busy_windows * if @has_failed(range) { 2 } else { 1 }
}

fn Model.has_stayed_busy(self, range: ModelRange) -> Bool {
  range.past.size - range.split_from >= @busy_windows(range)
    and @recent(range).all(window => window.has_load(@options.busy_load))
}

fn Model.recent(self, range: ModelRange) -> List<Window> {
  copy range.past.last_items(@busy_windows(range))
}

fn Model.is_kept_whole(self, window: Window) -> Bool {
  window.accesses.size < @options.sample_size / 2 * 2
}

fn Model.knows_samples(self, range: ModelRange) -> Bool {
  @recent(range).all(window => @is_kept_whole(window))
}

fn Model.may_split(self, range: ModelRange, at: Int) -> Bool {
  range.keys.low < at < range.keys.high
    and @has_stayed_busy(range)
    and @recent(range).all(window => {
      total = window.accesses.size
      left = window.accesses.count(access => access.low < at)
      right = window.accesses.count(access => access.high > at)
      if not @is_kept_whole(window) { return max(left, right) < total }
      100 * max(left, right) <= (100 - @options.min_relief_percent) * total
        and 100 * (left + right - total) <= @options.max_cut_percent * total
    })
}

// A side whose share has fallen in every window has to be able to fall as far again, and still have
// its relief, or a quarter of the load if that's less.
fn Model.is_split_due(self, range: ModelRange, at: Int) -> Bool {
  if not @may_split(range, at) { return false }

  // Every window's total divides this, so the shares are exact.
  var whole: i128 = 100
  for window in @recent(range) { whole *= window.accesses.size }
  [Keys { low: -1, high: at }, Keys { low: at, high: key_count + 1 }].all(side => {
    shares = @recent(range).map(window => {
      count = window.accesses.count(access => side.low <= access.low and access.high <= side.high)
      whole / window.accesses.size * count
    })

    last = shares[shares.size - 1]
    List.filled_by(shares.size - 1, index => shares[index + 1] >= shares[index]).has(true)
      or last - (shares[0] - last) >= whole / 100 * min(@options.min_relief_percent, 25)
  })
}

fn Model.may_set_apart(self, range: ModelRange, at: Int) -> Bool {
  load = @options.set_apart_load else return false
  @has_stayed_busy(range) and @recent(range).all(window => {
    halves = [
      window.accesses.filter(access => access.high <= at),
      window.accesses.filter(access => access.low >= at),
    ]

    cut = window.accesses.count(access => access.low < at < access.high)
    halves.all(accesses => {
      Window { ..window, accesses }.has_load(load)
        and 100 * cut <= @options.max_cut_percent * (accesses.size + cut)
    })
  })
}

fn Model.may_merge(self, left: ModelRange, right: ModelRange) -> Bool {
  count = @options.quiet_windows
  if left.past.size - left.merge_from < count or right.past.size < count { return false }
  for age in 1..=count {
    a = left.past[left.past.size - age]
    b = right.past[right.past.size - age]
    if a.has_load(@options.quiet_load) or b.has_load(@options.quiet_load) { return false }
    if Window { ..a, accesses: a.accesses + b.accesses }.has_load(@options.busy_load) {
      return false
    }
  }

  so_far = Window { ..left.past[left.past.size - 1], accesses: left.open + right.open }
  not so_far.has_load(@options.busy_load)
}

fn Model.allows(self, proposal: Proposal<Int>) -> Bool {
  match (proposal.action, @covered(keys_of(proposal))) {
    (:split, [range]) => range.keys == keys_of(proposal)
      and if proposal.set_apart is none {
        @may_split(range, proposal.at)
      } else {
        @may_set_apart(range, proposal.at)
      }
    (:merge, [left, right]) => {
      Keys { low: left.keys.low, high: right.keys.high } == keys_of(proposal)
        and left.keys.high == proposal.at
        and proposal.set_apart is none
        and @may_merge(left, right)
    }
    else => false
  }
}

fn overlaps(proposal: Proposal<Int>, range: ModelRange) -> Bool {
  keys_of(proposal).low < range.keys.high and range.keys.low < keys_of(proposal).high
}

// How many more splits would fit if all of these were confirmed, and no merge.
fn Model.room(self, proposals: [Proposal<Int>]) -> Int {
  most = @options.max_ranges else return Int.max_value()
  most - @ranges.size - proposals.count(each => each.action == :split)
}

// The two have the same ranges, loads and statuses, and every proposal is allowed and has room.
fn expect_agreement(splitter: Splitter<Int>, model: Model) {
  proposals = splitter.proposals()
  expect proposals.all(proposal => model.allows(proposal))
  expect model.room(proposals) >= 0 or proposals.all(each => each.action == :merge)
  expect splitter.ranges().size == model.ranges.size
  for index, range in splitter.ranges() {
    expected = model.ranges[index]
    expect (range.span.start else -1) == expected.keys.low
    expect (range.span.end else (key_count + 1)) == expected.keys.high
    expect range.load
      == expected.past.last().map(w => F64(w.accesses.size) / w.elapsed.float_seconds())
    expect proposals.count(each => overlaps(each, expected)) <= 1

    if not model.has_stayed_busy(expected) {
      expect range.status == model.status_by_load(expected)
    } else if proposals.any(each => overlaps(each, expected)) {
      expect range.status == :splittable
    } else if expected.is_held {
      expect range.status == :at_limit
    } else {
      :unsplittable(obstacle) = range.status else panic("a busy range has no split and no obstacle")
      expect_true_if_hot_key(obstacle, expected, model)
    }
  }
}

fn Model.status_by_load(self, range: ModelRange) -> Status<Int> {
  window = range.past.last() else return :unmeasured
  if window.has_load(@options.busy_load) { return :busy }
  if window.has_load(@options.quiet_load) { :normal } else { :quiet }
}

// The model can't tell a point from a scan of one key, so either may count toward a hot key.
fn expect_true_if_hot_key(obstacle: Obstacle<Int>, range: ModelRange, model: Model) {
  :hot_key(key) = obstacle else return
  accesses = model.recent(range).flat_map(window => window.accesses)
  hits = accesses.count(access => access == Keys { low: key, high: key + 1 })
  expect hits > if model.knows_samples(range) { accesses.size / 2 } else { 0 }
}

// Notes which ranges the window that has just ended left at the limit. Each has to have a split
// that's allowed and no room for it, and no new proposal may have gone ahead of it.
fn check_held(before: [Proposal<Int>], splitter: Splitter<Int>, edit model: Model) {
  proposals = splitter.proposals()
  for index, shown in splitter.ranges() {
    range = model.ranges[index]
    model.ranges[index].held_for = if range.is_held { range.held_for + 1 } else { 0 }
    model.ranges[index].is_held = shown.status == :at_limit
    if shown.status != :at_limit { continue }

    expect model.room(proposals) <= 0
    expect List
      .filled_by(key_count + 1, key => key)
      .any(key => model.may_split(range, key) or model.may_set_apart(range, key))
    for proposal in proposals {
      if proposal.action == :merge or before.has(proposal) { continue }
      expect model.range_of(proposal).rank() > range.rank()
    }
  }
}

// The higher of two ranges gets room first.
fn ModelRange.rank(self) -> (Int, Int) { (@past[@past.size - 1].accesses.size, -@keys.low) }

fn expect_none_missing(proposals: [Proposal<Int>], model: Model) {
  for index, range in model.ranges {
    if range.is_held or proposals.any(each => overlaps(each, range)) { continue }

    if model.has_stayed_busy(range) and model.knows_samples(range) {
      expect not model.recent(range)[0].accesses.any(each => model.is_split_due(range, each.low))
    }

    next = model.ranges.get(index + 1) else continue
    if model.may_merge(range, next) {
      expect proposals.any(each => each.action == :merge and each.span.start == next.keys.low)
    }
  }
}

fn expect_new_splits_due(before: [Proposal<Int>], splitter: Splitter<Int>, model: Model) {
  for proposal in splitter.proposals() {
    if proposal.action == :merge or before.has(proposal) { continue }
    range = model.range_of(proposal)
    if proposal.set_apart is some(set_apart) {
      expect_right_place(set_apart, proposal.at, range, model)
    } else if model.knows_samples(range) {
      expect model.is_split_due(range, proposal.at)
    }
  }
}

fn Window.nearest_above(self, key: Int) -> Int? {
  @accesses.map(access => access.low).filter(low => low > key).min()
}

// Checks a set-apart that has just been proposed.
fn expect_right_place(set_apart: SetApart<Int>, at: Int, range: ModelRange, model: Model) {
  if model.knows_samples(range) {
    expect not model.recent(range)[0].accesses.any(each => model.is_split_due(range, each.low))
  }

  expect_true_if_hot_key(set_apart.obstacle, range, model)
  lately = range.past.last_items(model.busy_windows(range) + 2 + range.held_for)
  match (set_apart.obstacle, set_apart.side) {
    (:hot_key(key), :below) => expect at == key
    (:hot_key(key), :above) => {
      expect lately.any(window => window.nearest_above(key) == at)
      expect not model.may_set_apart(range, key)
    }
    (:advancing_tail, side) => {
      latest = lately[lately.size - 1].accesses
      expect 2 * latest.count(access => (access.low >= at) == (side == :below)) > latest.size
    }
    else => panic("only a hot key or a tail can be set apart")
  }
}

// Nothing that stood is withdrawn while the model is sure that it's still allowed.
fn expect_none_dropped(before: [Proposal<Int>], splitter: Splitter<Int>, model: Model) {
  for proposal in before {
    is_sure = proposal.action == :merge
      or proposal.set_apart is not none
      or model.knows_samples(model.range_of(proposal))
    if is_sure and model.allows(proposal) { expect splitter.stands(proposal) }
  }
}

// An access or a scan, for both the splitter and the model.
data Report { keys: Keys, weight: Int, is_scan: Bool = false }

fn point(key: Int, weight: Int) -> Report {
  Report { keys: Keys { low: key, high: key + 1 }, weight }
}

// Returns this many accesses, shared evenly by the keys.
fn spread_over(keys: Keys, count: Int) -> List<Report> {
  List.filled_by(count, n => point(keys.low + n % (keys.high - keys.low), 1))
}

// Makes each call on both a splitter and the model, and then checks that they agree.
type Comparison { splitter: Splitter<Int>, model: Model }

fn Comparison.new(options: Options, boundaries: [Int] = []) -> Comparison {
  Comparison { splitter: Splitter.new(options, boundaries), model: Model.new(options, boundaries) }
}

// Any merge that the reports outdate has to start again.
fn Comparison.record(edit self, reports: [Report]) {
  before = @splitter.proposals()
  for report in reports {
    (low, high) = (report.keys.low, report.keys.high)
    if report.is_scan {
      start: Int? = if low < 0 { none } else { low }
      @splitter.record_scan(start, if high > key_count { none } else { high }, report.weight)
    } else {
      @splitter.record(low, report.weight)
    }

    @model.record(report.keys, report.weight)
  }

  for proposal in before {
    expect @splitter.stands(proposal) == @model.allows(proposal)
    if not @model.allows(proposal) { @model.withdraw(proposal) }
  }

  expect_agreement(@splitter, @model)
}

// Returns whether the window had lasted long enough to end.
fn Comparison.end_window(edit self, elapsed: Duration) -> Bool {
  (ranges, before) = (@splitter.ranges(), @splitter.proposals())
  @splitter.end_window(elapsed)
  has_ended = @model.end_window(elapsed)
  if has_ended {
    check_held(before, @splitter, edit @model)
    expect_none_missing(@splitter.proposals(), @model)
  } else {
    expect @splitter.ranges() == ranges and @splitter.proposals() == before
  }

  expect_agreement(@splitter, @model)
  expect_new_splits_due(before, @splitter, @model)
  expect_none_dropped(before, @splitter, @model)
  has_ended
}

// The proposal needn't stand.
fn Comparison.confirm(edit self, proposal: Proposal<Int>) {
  before = @splitter.proposals()
  if before.has(proposal) {
    @splitter.confirm(proposal)
    @model.apply(proposal)
  } else {
    expect @splitter.confirm(proposal) fails Outdated {}
  }

  expect @splitter.proposals() == before.filter(each => each != proposal)
  expect_agreement(@splitter, @model)
}

// Nor need this one.
fn Comparison.decline(edit self, proposal: Proposal<Int>) {
  before = @splitter.proposals()
  @splitter.decline(proposal)
  if before.has(proposal) { @model.withdraw(proposal) }
  expect @splitter.proposals() == before.filter(each => each != proposal)
  expect_agreement(@splitter, @model)
}

// Confirms some of the proposals, declines a few, and leaves the rest.
fn Comparison.settle_some(edit self, edit rng: Rng) {
  for proposal in @splitter.proposals() {
    match rng.below(6) {
      0 | 1 => @confirm(proposal)
      2 => @decline(proposal)
      else => {}
    }
  }
}

// Returns this many accesses and scans near `focus`.
fn any_reports(count: Int, focus: Int, edit rng: Rng) -> List<Report> {
  List.filled_by(count, _ => {
    key = (focus + rng.below(5)) % key_count
    weight = rng.below(4)
    if rng.below(5) > 0 { return point(key, weight) }

    low = if rng.below(8) == 0 { -1 } else { key }
    high = min(key + 1 + rng.below(3), key_count + 1)
    Report { keys: Keys { low, high }, weight, is_scan: true }
  })
}

// Makes random calls on both, and returns the kinds of things that happened.
fn compare(options: Options, edit rng: Rng) -> Set<Text> {
  var both = Comparison.new(options, [3, 6, 9]), events = Set<Text>()

  // Each window has `pace` accesses as well as the bursts, so that a range can stay busy.
  var seen = List<Proposal<Int>>(), outdated = List<Proposal<Int>>(), focus = 0, pace = 0
  for _ in 0..200 {
    before = both.splitter.proposals()
    match rng.below(11) {
      0..=3 => {
        count = rng.below(20)
        both.record(any_reports(count, focus, edit rng))
        if both.splitter.proposals() != before { events.add("surge") }
      }
      4..=6 => {
        both.record(any_reports(pace, focus, edit rng))
        has_ended = both.end_window(any_elapsed(edit rng))
        if not has_ended and not both.splitter.proposals().is_empty() { events.add("short window") }
      }
      7 => {
        focus = rng.below(key_count)
        pace = [0, 0, 10, 60][rng.below(4)]
      }
      else => if rng.choice(seen.last_items(4)) is some(proposal) {
        kind = if before.has(proposal) { proposal.action.name } else { "outdated" }
        if rng.below(3) == 0 {
          both.decline(proposal)
          events.add("decline {kind}")
        } else {
          both.confirm(proposal)
          events.add("confirm {kind}")
        }
      }
    }

    standing = both.splitter.proposals()
    for proposal in standing {
      expect not outdated.has(proposal)
      seen.push_unique(proposal)
      if proposal.action == :split {
        is_whole = both.model.knows_samples(both.model.range_of(proposal))
        events.add(if is_whole { "split of whole samples" } else { "split of full samples" })
      }
    }

    outdated = seen.filter(proposal => not standing.has(proposal))
  }

  events
}

fn any_elapsed(edit rng: Rng) -> Duration {
  if rng.below(4) == 0 { [1us, 40ms, 60ms][rng.below(3)] } else { (1 + rng.below(2)) * 1s }
}

// The percentages and the sample's size are often at the ends of their ranges.
fn any_options(edit rng: Rng) -> Options {
  busy_load = 1 + rng.below(16)
  Options {
    busy_load,
    quiet_load: rng.below(busy_load + 1),
    busy_windows: 3 + rng.below(2),
    quiet_windows: 2 + rng.below(3),
    min_window: [0s, 100ms, 100ms, 2s][rng.below(4)],
    min_relief_percent: [1, 10, 25, 25, 40, 45][rng.below(6)],
    max_cut_percent: [0, 10, 25, 100][rng.below(4)],
    sample_size: [64, 64, 65, Int.max_value()][rng.below(4)],
    seed: rng.below(1000),
  }
}

test "every proposal is allowed, none is missing, and only those that stand are accepted" (
  seed: Int,
) {
  var rng = random.new(seed)
  options = Options {
    busy_load: 8,
    quiet_load: 6,
    busy_windows: 3,
    quiet_windows: 3,
    sample_size: 10_000,
  }

  _ = compare(options, edit rng)
}

test "the same goes for any options" (seed: Int) {
  var rng = random.new(seed)
  options = any_options(edit rng)
  _ = compare(options, edit rng)
}

test "the random calls reach every kind of outcome" {
  var rng = random.new(0), events = Set<Text>()
  for _ in 0..30 {
    options = any_options(edit rng)
    events.add_all(compare(options, edit rng))
  }

  expect events.keys().sorted() == [
    "confirm merge",
    "confirm outdated",
    "confirm split",
    "decline merge",
    "decline outdated",
    "decline split",
    "short window",
    "split of full samples",
    "split of whole samples",
    "surge",
  ]
}

// The random calls above seldom keep a half busy for long. Here, each range keeps its load for a
// few windows at a time, and the loads are often right at a tenth of their total or at `busy_load`.
// Returns whether a split was ever proposed for a half whose own split had failed.
fn compare_lasting_loads(seed: Int, max_ranges: Int? = none) -> Bool {
  var rng = random.new(seed)
  options = Options {
    busy_load: 9,
    quiet_load: 2,
    busy_windows: 3 + rng.below(2),
    quiet_windows: 2,
    max_ranges,
    sample_size: 10_000,
  }

  var both = Comparison.new(options), weights = Map<Keys, Int>(), has_split_again = false
  for _ in 0..60 {
    var reports = List<Report>()
    for range in both.model.ranges {
      if not weights.has(range.keys) or rng.below(6) == 0 {
        weights[range.keys] = [0, 1, 8, 9, 10, 81, 82, 90, 90][rng.below(9)]
      }

      inside = Keys { low: max(range.keys.low, 0), high: min(range.keys.high, key_count) }
      reports += spread_over(inside, weights[range.keys])
    }

    // A proposal that's settled here is partway through a window, and one below is between two.
    both.record(reports)
    both.settle_some(edit rng)
    _ = both.end_window(if rng.below(8) == 0 { 1us } else { 1s })
    if both.splitter.proposals().any(each => both.model.has_failed(both.model.range_of(each))) {
      has_split_again = true
    }

    both.settle_some(edit rng)
  }

  has_split_again
}

test "a split that fails doubles the wait of its busy half, and of no other range" (seed: Int) {
  _ = compare_lasting_loads(seed)
}

test "the lasting loads often get as far as splitting such a half" {
  expect List.filled_by(40, seed => compare_lasting_loads(seed)).count(each => each) >= 10
}

// The traffic of a stretch of windows. A heavy key moves on by `step` keys in each, and the rest
// stays where it is.
data Stretch { heavy_key: Int, heavy_weight: Int, step: Int, others: List<(Keys, Int)> }

fn any_stretch(edit rng: Rng) -> Stretch {
  step = [0, 0, 1, -1][rng.below(4)]
  Stretch {
    heavy_key: if step == 0 { rng.below(key_count) } else if step > 0 { 2 } else { key_count - 3 },
    heavy_weight: [0, 45, 45, 200][rng.below(4)],
    step,
    others: List.filled_by(rng.below(6), _ => {
      low = [0, key_count - 1, rng.below(key_count)][rng.below(3)]
      high = min(low + [1, 1, 2, 6][rng.below(4)], key_count)
      (Keys { low, high }, [1, 2, 3, 3][rng.below(4)])
    }),
  }
}

fn Stretch.reports(self) -> List<Report> {
  List.filled(@heavy_weight, point(@heavy_key, 1))
    + @others.map(((keys, weight)) => Report { keys, weight, is_scan: true })
}

// The range has had no proposal, and has been called this hot key, for its count and two more
// windows after the first. So no key next to it can have been passing steadily.
fn expect_none_overdue(key: Int, range: ModelRange, model: Model) {
  expect not model.may_set_apart(range, key)
  nearest =
    range.past.last_items(model.busy_windows(range) + 2).map(each => each.nearest_above(key))
  if nearest[0] is some(at) and nearest.all(each => each == at) {
    expect not model.may_set_apart(range, at)
  }
}

// Returns how many windows in a row each key has now been called hot, given the counts before the
// last window. None may have waited too long for its set-apart.
fn count_hot_windows(before: Map<Int, Int>, both: Comparison) -> Map<Int, Int> {
  var counts = Map<Int, Int>()
  for index, shown in both.splitter.ranges() {
    :unsplittable(:hot_key(key)) = shown.status else continue
    counts[key] = (before.get(key) else 0) + 1
    range = both.model.ranges[index]
    if counts[key] > both.model.busy_windows(range) + 2 {
      expect_none_overdue(key, range, both.model)
    }
  }

  counts
}

fn kinds_of(proposal: Proposal<Int>, model: Model) -> List<Text> {
  set_apart = proposal.set_apart else return []
  obstacle = if set_apart.obstacle == :advancing_tail { "tail" } else { "key" }
  var kinds: List<Text> = ["{obstacle} {set_apart.side}"]
  if model.has_failed(model.range_of(proposal)) { kinds.push("after a failure") }
  if model.range_of(proposal).held_for > 0 { kinds.push("after being held back") }
  kinds
}

// Hot keys and tails come and go, among traffic that's often right at `set_apart_load` or at the
// limit on cuts. Returns the kinds of set-apart that were proposed.
fn compare_set_aparts(seed: Int, max_ranges: Int? = none) -> Set<Text> {
  var rng = random.new(seed)
  options = Options {
    busy_load: 20,
    quiet_load: 10,
    busy_windows: 3 + rng.below(2),
    // A merge has to be slower than a set-apart, or it would seldom make room for one that's held.
    quiet_windows: if max_ranges is none { 2 } else { 8 },
    max_cut_percent: [0, 25, 50, 100][rng.below(4)],
    set_apart_load: 1 + rng.below(3),
    max_ranges,
    sample_size: [64, 10_000][rng.below(2)],
    seed,
  }

  var both = Comparison.new(options), kinds = Set<Text>()
  var stretch = any_stretch(edit rng), hot_for = Map<Int, Int>()
  for _ in 0..150 {
    stretch.heavy_key += stretch.step
    if rng.below(15) == 0 or not (0 <= stretch.heavy_key < key_count) {
      stretch = any_stretch(edit rng)
    }

    // The other traffic often moves away just after a split, which may fail it.
    if both.model.ranges.any(range => range.past.is_empty()) and rng.below(2) == 0 {
      stretch.others = any_stretch(edit rng).others
    }

    both.record(stretch.reports())
    if rng.below(4) == 0 { both.settle_some(edit rng) }
    _ = both.end_window(1s)

    hot_for = count_hot_windows(hot_for, both)
    for proposal in both.splitter.proposals() { kinds.extend(kinds_of(proposal, both.model)) }

    both.settle_some(edit rng)
  }

  kinds
}

test "every set-apart is allowed and in its place, and stands for just as long as it passes" (
  seed: Int,
) {
  _ = compare_set_aparts(seed)
}

test "those stretches reach every kind of set-apart" {
  var kinds = Set<Text>()
  for seed in 0..100 { kinds.add_all(compare_set_aparts(seed)) }
  expect kinds.keys().sorted()
    == ["after a failure", "key above", "key below", "tail above", "tail below"]
}

// The random calls start with four ranges, so the smallest of these is under that.
type SmallLimit = Int where 1 <= it <= 7

test "with a limit, splits stay within it, and are only held back for lack of room" (
  seed: Int,
  max_ranges: SmallLimit,
) {
  var rng = random.new(seed)
  options = Options { ..any_options(edit rng), max_ranges }
  _ = compare(options, edit rng)
  _ = compare_lasting_loads(seed, max_ranges)
}

test "the same goes for set-aparts" (seed: Int, max_ranges: SmallLimit) {
  _ = compare_set_aparts(seed, max_ranges)
}

// A long run of the stretches found this.
test "a tail that jumps back just as there's room for its set-apart isn't moved" {
  options = Options {
    busy_load: 20,
    quiet_load: 10,
    busy_windows: 4,
    quiet_windows: 8,
    max_cut_percent: 100,
    set_apart_load: 3,
    max_ranges: 3,
    sample_size: 10_000,
  }

  var both = Comparison.new(options, [9, 11])
  scans = [(4, 6), (6, 12), (0, 1), (11, 12), (2, 8)].map(((low, high)) => (Keys { low, high }, 3))
  for heavy_key in reverse 0..10 {
    both.record(Stretch { heavy_key, heavy_weight: 200, step: -1, others: scans }.reports())
    _ = both.end_window(1s)
  }

  expect both.splitter.range_of(0).status == :at_limit
  merge = only_proposal(both.splitter)
  expect merge.action == :merge
  both.confirm(merge)

  // The set-apart that was held back is at 6, and would have the keys above that moved.
  others = [(4, 10, 3), (10, 11, 2), (0, 1, 3), (11, 12, 1)].map(
    ((low, high, weight)) => (Keys { low, high }, weight)
  )
  both.record(Stretch { heavy_key: 7, heavy_weight: 45, step: 0, others }.reports())
  _ = both.end_window(1s)
  expect both.splitter.proposals().is_empty()
}

test "those stretches reach a set-apart that's proposed after being held back" {
  expect List
    .filled_by(150, seed => seed)
    .any(seed => compare_set_aparts(seed, 3).has("after being held back"))
}
