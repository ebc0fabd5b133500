// The terms in which hotranges.stet makes its promises to a caller.

part of hotranges

// The proposal describes the ranges as they are now.
spec fn Splitter.has_the_ranges_of(self, proposal: Proposal<K>) -> Bool {
  right = @partition.index_of(proposal.at)
  left = if proposal.action == :merge { right - 1 } else { right }
  left >= 0
    and proposal.span.start == @partition.span(left).start
    and proposal.span.end == @partition.span(right).end
    and proposal.window <= @windows_ended
}

// The merged range wouldn't have been busy in the last window, and isn't yet in the open one. The
// same goes for what was reported, and for every window that the merge was earned in.
spec fn Splitter.has_earned_merge(self, proposal: Proposal<K>) -> Bool {
  right = @partition.index_of(proposal.at)
  right > 0
    and @boundaries()[right - 1] == proposal.at
    and @watches[right - 1].last_weight is some(a)
    and @watches[right].last_weight is some(b)
    and @is_below_busy(a + b)
    and @is_below_busy(@watches[right - 1].open.weight + @watches[right].open.weight)
    and @history.has_stayed_quiet(@options.quiet_windows, proposal.span, proposal.at, @options)
    and @is_below_busy(weight_in(@history.open, proposal.span))
}

// The range was busy in each of the latest windows, and has a sample of each. The key of an
// ordinary split has divided them all.
spec fn Splitter.has_earned_split(self, proposal: Proposal<K>) -> Bool {
  watched = @watches[@partition.index_of(proposal.at)]
  needed = @windows_to_split(proposal.span)
  first = @history.ended.size - needed
  watched.last_weight is some(weight)
    and not @is_below_busy(weight)
    and watched.busy_streak.size == needed
    and first >= 0
    and (every index, traffic in watched.busy_streak {
      is_busy_sample(traffic, @history.ended[first + index], proposal.span, @options)
    })
    and if proposal.set_apart is none {
      every traffic in watched.busy_streak { traffic.is_divided_by(proposal.at, @options) }
    }
}

// The key has passed each of those windows, by the exact weights that were reported. A tail has
// most of the load, so in the window that proposed its set-apart, it wasn't on the side to be
// moved.
spec fn Splitter.has_earned_set_apart(self, proposal: Proposal<K>) -> Bool {
  why = proposal.set_apart else return false
  proposal.action == :split
    and @history.has_passed(@windows_to_split(proposal.span), proposal.at, proposal.span, @options)
    and if why.obstacle == :advancing_tail {
      @history.ended.get(proposal.window - 1) is some(window)
        and window.is_lighter_on(why.side, proposal.at, proposal.span)
    }
}

// However the sampling fell, the split is never beside all of a recent window's traffic, as it
// would be with a single hot key, or with a tail that has moved on.
spec fn Splitter.has_had_traffic_on_both_sides(self, proposal: Proposal<K>) -> Bool {
  needed = @windows_to_split(proposal.span)
  needed <= @history.ended.size and every age in 0..needed {
    @history.ago(age).has_traffic_on_both_sides(proposal.at, proposal.span)
  }
}

// The busy windows in a row that a split of this range takes, going by the calls that were made.
spec fn Splitter.windows_to_split(self, range: Span<K>) -> Int {
  is_doubled = has_failed(@origins.half(range), range, @history.ended, @options)
  if is_doubled { 2 * @options.busy_windows } else { @options.busy_windows }
}

spec fn Splitter.is_below_busy(self, weight: Int) -> Bool {
  weight * 1_000_000 < @options.busy_load * @elapsed.micros()
}

// Just the ranges that the access reaches have been charged its weight.
spec fn Splitter.has_charged(self, access: Access<K>, weight: Int, before: Splitter<K>) -> Bool {
  @watches.size == before.watches.size and every index, each in @watches {
    added = if reaches(access, @partition.span(index)) { weight } else { 0 }
    each.open.weight == before.watches[index].open.weight + added
  }
}

// Whether this report would take the open window of a range that it reaches to a weight of 2^63.
spec fn Splitter.would_overflow(self, access: Access<K>, weight: Int) -> Bool {
  any index, each in @watches {
    reaches(access, @partition.span(index)) and each.open.weight + weight > Int.max_value()
  }
}

// If it has a load, that's the weight that was reported for its keys in the last window, per
// second.
spec fn Splitter.has_true_load(self, range: Range<K>) -> Bool {
  load = range.load else return true
  window = @history.ended.last() else return false
  any weight: Int {
    weight == weight_in(window.reports, range.span)
      and identical(load, F64(weight) / window.elapsed.float_seconds())
  }
}

// It's splittable just when a split of it stands, and a hot key has most of a sample of its last
// window.
spec fn Splitter.has_true_status(self, range: Range<K>, index: Int) -> Bool {
  require 0 <= index < @watches.size

  (range.status is :splittable) == (@split_proposal(index) is some(split) and @stands(split))
    and if range.status is :unsplittable(:hot_key(key)) {
      @watches[index].busy_streak.last() is some(latest)
        and @history.ended.last() is some(window)
        and is_busy_sample(latest, window, range.span, @options)
        and latest.is_mostly(key)
    }
}

spec fn Splitter.revives_nothing_since(self, before: Splitter<K>) -> Bool {
  @windows_ended >= before.windows_ended and every proposal: Proposal<K> {
    if @stands(proposal) {
      before.stands(proposal) or proposal.window > before.windows_ended
    }
  }
}

// Every other proposal that stood before still does.
spec fn Splitter.keeps_all_but(self, settled: Proposal<K>, before: Splitter<K>) -> Bool {
  every proposal: Proposal<K> {
    if proposal != settled and before.stands(proposal) { @stands(proposal) }
  }
}

// The proposal's boundary has been added or removed, and the rest are as they were.
spec fn Splitter.has_moved_just_the_boundary_of(
  self,
  proposal: Proposal<K>,
  before: Splitter<K>,
) -> Bool {
  every key: K {
    @boundaries().has(key)
      == if key == proposal.at { proposal.action == :split } else { before.boundaries().has(key) }
  }
}

// The record of where each range came from, once this proposal has been confirmed.
spec fn Splitter.origins_after(self, proposal: Proposal<K>) -> Origins<K> {
  is_set_apart = proposal.set_apart is not none
  match proposal.action {
    :split => @origins.after_split(proposal.span, proposal.at, is_set_apart, @history)
    :merge => @origins.after_merge(proposal.span)
  }
}

// Each proposal's keys all come before the next one's.
spec fn are_apart<K: Ordered + Copy + Owned>(proposals: [Proposal<K>]) -> Bool {
  every j in 0..proposals.size {
    every i in 0..j {
      proposals[i].span.end is some(end) and proposals[j].span.start is some(start) and end <= start
    }
  }
}

// If it has more ranges than before, they're within `max_ranges`.
spec fn Splitter.grows_within_limit(self, before: Splitter<K>) -> Bool {
  if @options.max_ranges is some(most) and @boundaries().size > before.boundaries().size {
    @boundaries().size + 1 <= most
  }
}
