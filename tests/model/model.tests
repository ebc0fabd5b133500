// A model of the splitter that keeps every access, and calls none of its code. It can say exactly
// which proposals are allowed and which are due, except for a split that rests on a window too
// heavy to be sampled whole.

import hotranges { Options, Proposal, Status }

pub const key_count = 12

// The keys from `low` up to `high`. -1 and key_count + 1 stand for no limit.
pub data Keys { low: Int, high: Int }

// An access is listed once for each unit of its weight.
pub data Window { accesses: List<Keys>, elapsed: Duration }

fn Window.has_load(self, load: Int) -> Bool { @accesses.size * 1s >= load * @elapsed }

pub fn Window.nearest_above(self, key: Int) -> Int? {
  @accesses.map(access => access.low).filter(low => low > key).min()
}

pub data ModelRange {
  keys: Keys,
  open: List<Keys> = [],
  is_partial: Bool = false,
  past: List<Window> = [],
  // The first of the past windows that counts toward a split, and toward a merge with the next
  // range.
  split_from: Int = 0,
  merge_from: Int = 0,
  // If a split made it, the other half, and the first two windows that measured that half.
  other_half: Keys? = none,
  other_past: List<Window> = [],
  was_set_apart: Bool = false,
  // How many windows in a row, before the last, left it at the limit.
  held_for: Int = 0,
  is_held: Bool = false,
}

fn ModelRange.is_reached_by(self, access: Keys) -> Bool {
  access.low < @keys.high and @keys.low < access.high
}

// The higher of two ranges gets room first.
pub fn ModelRange.rank(self) -> (Int, Int) { (@past[@past.size - 1].accesses.size, -@keys.low) }

pub data Model { options: Options, ranges: List<ModelRange>, open_time: Duration = 0s }

pub fn Model.new(options: Options, boundaries: [Int]) -> Model {
  ranges = List.filled_by(boundaries.size + 1, at => ModelRange {
    keys: Keys {
      low: boundaries.get(at - 1) else -1,
      high: boundaries.get(at) else (key_count + 1),
    },
  })

  Model { options, ranges }
}

pub fn Model.record(edit self, access: Keys, weight: Int) {
  for edit range in @ranges {
    if range.is_reached_by(access) { range.open.grow_by(weight, access) }
  }
}

// Returns whether the window has lasted long enough to end.
pub fn Model.end_window(edit self, elapsed: Duration) -> Bool {
  @open_time += elapsed
  if @open_time < @options.min_window { return false }
  for edit range in @ranges {
    if not range.is_partial {
      range.past.push(Window { accesses: range.open, elapsed: @open_time })
    }

    range.open = []
    range.is_partial = false
  }

  for index in 0..@ranges.size {
    other = @ranges.first_where(each => each.keys == @ranges[index].other_half) else continue
    if @ranges[index].past.size <= 2 { @ranges[index].other_past = copy other.past }
  }

  @open_time = 0s
  true
}

// Replaces the ranges that a proposal covers.
pub fn Model.apply(edit self, proposal: Proposal<Int>) {
  whole = keys_of(proposal)
  is_partial = @covered(whole).any(range => not range.open.is_empty())
  @ranges.retain(range => range.keys.high <= whole.low or whole.high <= range.keys.low)
  parts: List<Keys> = match proposal.action {
    :split => [Keys { ..whole, high: proposal.at }, Keys { ..whole, low: proposal.at }]
    :merge => [whole]
  }

  // The range before them has a new neighbor.
  for edit range in @ranges {
    if range.keys.high == whole.low { range.merge_from = range.past.size }
  }

  for keys in parts {
    @ranges.push(ModelRange {
      keys,
      is_partial,
      other_half: parts.first_where(each => each != keys),
      was_set_apart: proposal.set_apart is not none,
    })
  }

  @ranges.sort_by(range => range.keys.low)
}

// The proposal has to be earned all over again.
pub fn Model.withdraw(edit self, proposal: Proposal<Int>) {
  edit range = @ranges.first_where(each => each.keys.low == keys_of(proposal).low) else never
  match proposal.action {
    :split => range.split_from = range.past.size
    :merge => range.merge_from = range.past.size
  }
}

fn Model.covered(self, whole: Keys) -> List<ModelRange> {
  @ranges.filter(range => whole.low <= range.keys.low and range.keys.high <= whole.high)
}

// The range to split, or the lower of the two to merge.
pub fn Model.range_of(self, proposal: Proposal<Int>) -> ModelRange {
  @covered(keys_of(proposal))[0]
}

fn keys_of(proposal: Proposal<Int>) -> Keys {
  Keys { low: proposal.span.start else -1, high: proposal.span.end else (key_count + 1) }
}

// Whether the split that made this range left it nearly all of the load, and it's been busy since.
pub fn Model.has_failed(self, range: ModelRange) -> Bool {
  for index, window in range.other_past {
    // The other half is empty if it only has scans across the boundary, and at first had none.
    is_empty = window.accesses.all(access => range.is_reached_by(access))
      and not range.other_past[0].accesses.any(access => range.is_reached_by(access))

    other = if is_empty { Window { ..window, accesses: [] } } else { window }
    total = other.accesses.size + range.past[index].accesses.size
    is_still_busy = range.past[index..].all(each => each.has_load(@options.busy_load))
    is_excused = range.was_set_apart and other.has_load(@options.set_apart_load else never)
    if is_still_busy and 10 * other.accesses.size < total and not is_excused { return true }
  }

  false
}

pub fn Model.busy_windows(self, range: ModelRange) -> Int {
  @options.busy_windows * if @has_failed(range) { 2 } else { 1 }
}

pub fn Model.has_stayed_busy(self, range: ModelRange) -> Bool {
  range.past.size - range.split_from >= @busy_windows(range)
    and @recent(range).all(window => window.has_load(@options.busy_load))
}

pub fn Model.recent(self, range: ModelRange) -> List<Window> {
  copy range.past.last_items(@busy_windows(range))
}

fn Model.is_kept_whole(self, window: Window) -> Bool {
  window.accesses.size < @options.sample_size / 2 * 2
}

pub fn Model.knows_samples(self, range: ModelRange) -> Bool {
  @recent(range).all(window => @is_kept_whole(window))
}

pub fn Model.may_split(self, range: ModelRange, at: Int) -> Bool {
  range.keys.low < at < range.keys.high
    and @has_stayed_busy(range)
    and @recent(range).all(window => {
      total = window.accesses.size
      left = window.accesses.count(access => access.low < at)
      right = window.accesses.count(access => access.high > at)
      if not @is_kept_whole(window) { return max(left, right) < total }
      100 * max(left, right) <= (100 - @options.min_relief_percent) * total
        and 100 * (left + right - total) <= @options.max_cut_percent * total
    })
}

// A side whose share has fallen in every window has to be able to fall as far again, and still have
// its relief, or a quarter of the load if that's less.
pub fn Model.is_split_due(self, range: ModelRange, at: Int) -> Bool {
  if not @may_split(range, at) { return false }

  // Every window's total divides this, so the shares are exact.
  var whole: i128 = 100
  for window in @recent(range) { whole *= window.accesses.size }
  [Keys { low: -1, high: at }, Keys { low: at, high: key_count + 1 }].all(side => {
    shares = @recent(range).map(window => {
      count = window.accesses.count(access => side.low <= access.low and access.high <= side.high)
      whole / window.accesses.size * count
    })

    last = shares[shares.size - 1]
    List.filled_by(shares.size - 1, index => shares[index + 1] >= shares[index]).has(true)
      or last - (shares[0] - last) >= whole / 100 * min(@options.min_relief_percent, 25)
  })
}

pub fn Model.may_set_apart(self, range: ModelRange, at: Int) -> Bool {
  load = @options.set_apart_load else return false
  @has_stayed_busy(range) and @recent(range).all(window => {
    halves = [
      window.accesses.filter(access => access.high <= at),
      window.accesses.filter(access => access.low >= at),
    ]

    cut = window.accesses.count(access => access.low < at < access.high)
    halves.all(accesses => {
      Window { ..window, accesses }.has_load(load)
        and 100 * cut <= @options.max_cut_percent * (accesses.size + cut)
    })
  })
}

pub fn Model.may_merge(self, left: ModelRange, right: ModelRange) -> Bool {
  count = @options.quiet_windows
  if left.past.size - left.merge_from < count or right.past.size < count { return false }
  for age in 1..=count {
    a = left.past[left.past.size - age]
    b = right.past[right.past.size - age]
    if a.has_load(@options.quiet_load) or b.has_load(@options.quiet_load) { return false }
    if Window { ..a, accesses: a.accesses + b.accesses }.has_load(@options.busy_load) {
      return false
    }
  }

  so_far = Window { ..left.past[left.past.size - 1], accesses: left.open + right.open }
  not so_far.has_load(@options.busy_load)
}

pub fn Model.allows(self, proposal: Proposal<Int>) -> Bool {
  match (proposal.action, @covered(keys_of(proposal))) {
    (:split, [range]) => range.keys == keys_of(proposal)
      and if proposal.set_apart is none {
        @may_split(range, proposal.at)
      } else {
        @may_set_apart(range, proposal.at)
      }
    (:merge, [left, right]) => {
      Keys { low: left.keys.low, high: right.keys.high } == keys_of(proposal)
        and left.keys.high == proposal.at
        and proposal.set_apart is none
        and @may_merge(left, right)
    }
    else => false
  }
}

pub fn overlaps(proposal: Proposal<Int>, range: ModelRange) -> Bool {
  keys_of(proposal).low < range.keys.high and range.keys.low < keys_of(proposal).high
}

// How many more splits would fit if all of these were confirmed, and no merge.
pub fn Model.room(self, proposals: [Proposal<Int>]) -> Int {
  most = @options.max_ranges else return Int.max_value()
  most - @ranges.size - proposals.count(each => each.action == :split)
}

pub fn Model.status_by_load(self, range: ModelRange) -> Status<Int> {
  window = range.past.last() else return :unmeasured
  if window.has_load(@options.busy_load) { return :busy }
  if window.has_load(@options.quiet_load) { :normal } else { :quiet }
}
