// What only carries Splitter's proofs along. None of it is a promise to a caller.

part of hotranges

spec fn Splitter.has_matching_sizes(self) -> Bool {
  @watches.size == @partition.boundaries.size + 1
    and @neighbors.pairs.size == @partition.boundaries.size
}

// Its count of windows and its times are those that were reported.
spec fn Splitter.has_true_windows(self) -> Bool {
  @windows_ended == @history.ended.size
    and @open_time == @history.open_time
    and @open_time >= 0s
    and (if @history.ended.last() is some(window) { @elapsed == window.elapsed })
    and every window in @history.ended { window.elapsed > 0s }
}

// Each range's totals, samples and probes are of the traffic that was reported to it.
spec fn Splitter.has_true_traffic(self) -> Bool {
  require @has_matching_sizes()

  (every index, each in @watches { each.has_weights_of(@history, @partition.span(index)) })
    and (every index, each in @watches {
      each.has_samples_of(@history, @partition.span(index), @options)
    })
    and every index, each in @watches {
      each.has_probes_of(@history, @partition.span(index), @options)
    }
}

// Each range's trial is that of the split that made it.
spec fn Splitter.has_true_trials(self) -> Bool {
  require @has_matching_sizes()

  @keeps_halves_together()
    and (every index, each in @watches {
      range = @partition.span(index)
      each.has_trial_of(@origins.half(range), @history.ended, range, @options)
    })
    and every index, each in @watches {
      if each.trial is some(trial) and @origins.half(@partition.span(index)) is some(half) {
        other = index + trial.other_half.offset
        0 <= other < @watches.size and half.other == @partition.span(other)
      }
    }
}

// The two halves of a split are on trial together. Neither has been watched for long enough to be
// split or merged, so each stays next to the other.
spec fn Splitter.keeps_halves_together(self) -> Bool {
  require @has_matching_sizes()

  (every index, each in @watches {
    if each.trial is some(trial) {
      @watches.get(index + trial.other_half.offset) is some(other)
        and other.trial is some(other_trial)
        and other_trial.other_half != trial.other_half
        and other_trial.windows_left == trial.windows_left
        and other.is_partial == each.is_partial
    }
  })
    and every index, pair in @neighbors.pairs {
      @watches[index].allows_streak(pair.quiet_streak)
        and @watches[index + 1].allows_streak(pair.quiet_streak)
    }
}

// Each split is inside its range, and the last window still supports it. A tail's left the tail in
// place when it was chosen.
spec fn Splitter.supports_its_splits(self) -> Bool {
  require @has_matching_sizes()

  (every index, each in @watches {
    if each.split() is some(split) {
      @partition.span(index).can_split_at(split.at)
        and each.supports_its_split(@elapsed, @options)
        and split.window <= @windows_ended
    }
  })
    and every index, each in @watches {
      if each.split() is some(split) {
        @history.ended.get(split.window - 1) is some(window)
          and each.leaves_its_tail_in_place(window, @partition.span(index))
      }
    }
}

// A pair's streak counts no window in which it wasn't fit to merge. Each merge has been earned, and
// the last window still supports it.
spec fn Splitter.supports_its_merges(self) -> Bool {
  require @has_matching_sizes()

  (every index, pair in @neighbors.pairs {
    at = @partition.boundaries[index]
    @history.has_stayed_quiet(pair.quiet_streak, @partition.merged_span(index), at, @options)
  })
    and every index, pair in @neighbors.pairs {
      if pair.proposed_in is some(window) {
        left = @watches[index].last_weight
        right = @watches[index + 1].last_weight
        pair.quiet_streak >= @options.quiet_windows
          and are_fit_to_merge(left, right, @elapsed, @options)
          and window <= @windows_ended
      }
    }
}

// The list has just the proposals of the ranges before this one.
spec fn Splitter.lists_ranges_below(self, index: Int, proposals: [Proposal<K>]) -> Bool {
  require 0 <= index <= @watches.size

  (every at in 0..index {
    (if @split_proposal(at) is some(proposal) { proposals.has(proposal) })
      and (if @merge_proposal(at) is some(proposal) { proposals.has(proposal) })
  })
    and every proposal in proposals {
      any at in 0..index {
        @split_proposal(at) == proposal or @merge_proposal(at) == proposal
      }
    }
}

// What's known of each range stays true if just those that a report reaches take it in.
proof fn recording_stays_true<K: Ordered + Copy + Owned>(
  before: Splitter<K>,
  watches: [Box<Watch<K>>],
  report: Report<K>,
) {
  require watches.size == before.watches.size
  require every at, each in watches {
    is_reached = reaches(report.access, before.partition.span(at))
    each.has_sampled_if(is_reached, report.access, report.weight, before.watches[at])
  }

  spec after = before.history.after_report(report.access, report.weight)
  claim every at, each in watches { each.has_weights_of(after, before.partition.span(at)) } by {
    report_adds(before.history.open, report)
    report_divides(before.history.open, report)
  }

  claim every at, each in watches {
    each.has_samples_of(after, before.partition.span(at), before.options)
  }

  claim every at, each in watches {
    each.has_probes_of(after, before.partition.span(at), before.options)
  } by {
    range = before.partition.span(at)
    probes_follow_report(before.watches[at], each, report, before.history, range, before.options)
  }
}

// A key that has divided a sample, or has passed a window, had real traffic on each side.
proof fn earned_split_has_both_sides<K: Ordered + Copy + Owned>(
  splitter: Splitter<K>,
  proposal: Proposal<K>,
) {
  require splitter.has_earned_split(proposal)
  require proposal.set_apart is none or splitter.has_earned_set_apart(proposal)
  claim splitter.has_had_traffic_on_both_sides(proposal)

  streak = splitter.watches[splitter.partition.index_of(proposal.at)].busy_streak
  prove every age in 0..streak.size {
    splitter.history.ago(age).has_traffic_on_both_sides(proposal.at, proposal.span)
  } by {
    window = splitter.history.ago(age)
    if proposal.set_apart is none {
      traffic = streak[streak.size - 1 - age]
      divides_its_window(traffic, window, proposal.span, proposal.at, splitter.options)
    } else {
      passing_takes_both_sides(window, proposal.at, proposal.span, splitter.options)
    }
  }
}
