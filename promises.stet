// The terms in which hotranges.stet makes its promises to a caller.

part of hotranges

// The busy windows in a row that a split of this range takes, going by the calls that were made.
spec fn Splitter.windows_to_split(self, range: Span<K>) -> Int {
  is_doubled = has_failed(@origins.half(range), range, @history.ended, @options)
  if is_doubled { 2 * @options.busy_windows } else { @options.busy_windows }
}

spec fn Splitter.is_below_busy(self, weight: Int) -> Bool {
  weight * 1_000_000 < @options.busy_load * @elapsed.micros()
}

// Whether this report would take the open window of a range that it reaches to a weight of 2^63.
spec fn Splitter.would_overflow(self, access: Access<K>, weight: Int) -> Bool {
  any index, each in @watches {
    reaches(access, @partition.span(index)) and each.open.weight + weight > Int.max_value()
  }
}

// If it has a load, that's the weight that was reported for its keys in the last window, per
// second.
spec fn Splitter.has_true_load(self, range: Range<K>) -> Bool {
  load = range.load else return true
  window = @history.ended.last() else return false
  any weight: Int {
    weight == weight_in(window.reports, range.span)
      and identical(load, F64(weight) / window.elapsed.float_seconds())
  }
}

// It's splittable just when a split of it stands, and a hot key has most of a sample of its last
// window.
spec fn Splitter.has_true_status(self, range: Range<K>, index: Int) -> Bool {
  require 0 <= index < @watches.size

  (range.status is :splittable) == (@split_proposal(index) is some(split) and @stands(split))
    and if range.status is :unsplittable(:hot_key(key)) {
      @watches[index].busy_streak.last() is some(latest)
        and @history.ended.last() is some(window)
        and is_busy_sample(latest, window, range.span, @options)
        and latest.is_mostly(key)
    }
}

spec fn Splitter.revives_nothing_since(self, before: Splitter<K>) -> Bool {
  @windows_ended >= before.windows_ended and every proposal: Proposal<K> {
    if @stands(proposal) {
      before.stands(proposal) or proposal.window > before.windows_ended
    }
  }
}

// Every other proposal that stood before still does.
spec fn Splitter.keeps_all_but(self, settled: Proposal<K>, before: Splitter<K>) -> Bool {
  every proposal: Proposal<K> {
    if proposal != settled and before.stands(proposal) { @stands(proposal) }
  }
}

// Each proposal's keys all come before the next one's.
spec fn are_apart<K: Ordered + Copy + Owned>(proposals: [Proposal<K>]) -> Bool {
  every j in 0..proposals.size {
    every i in 0..j {
      proposals[i].span.end is some(end) and proposals[j].span.start is some(start) and end <= start
    }
  }
}

// If it has more ranges than before, they're within `max_ranges`.
spec fn Splitter.grows_within_limit(self, before: Splitter<K>) -> Bool {
  if @options.max_ranges is some(most) and @boundaries().size > before.boundaries().size {
    @boundaries().size + 1 <= most
  }
}
