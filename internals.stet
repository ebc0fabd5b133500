// The private steps that Splitter's calls are made of.

part of hotranges

// Ends the open window, which has lasted for `elapsed` in all.
fn Splitter.judge_window(edit self, elapsed: Duration) {
  proved require elapsed > 0s, elapsed >= @options.min_window
  claim never panics except [too_many_windows]
  claim before too_many_windows() { (old @history).ended.size == Int.max_value() }
  claim @history == (old @history).after_window(elapsed)
  claim @revives_nothing_since(old self)
  claim only_holds_back_when_full(@watches, @options.max_ranges)

  @withdraw_surged_merges()
  other_weights = List.filled_by(@watches.size, index => @other_half_weight(index))
  @windows_ended = @windows_ended.checked_add(1) else too_many_windows()
  @elapsed = elapsed
  @open_time = 0s
  @history = proof_only(@history.after_window(elapsed))
  window = Window { number: @windows_ended, elapsed }
  for index in 0..@watches.size {
    invariant every at in index..@watches.size { identical(@watches[at], (old @watches)[at]) }
    invariant every at in 0..index {
      @watches[at].trial == (old @watches)[at].next_trial()
        and not @watches[at].is_partial
        and (@watches[at].last_weight is none) == (old @watches)[at].is_partial
    }

    invariant every at in 0..index { @watches[at].has_weights_of(@history, @partition.span(at)) }
    invariant every at in 0..index {
      @watches[at].has_samples_of(@history, @partition.span(at), @options)
    }

    invariant every at in 0..index {
      @watches[at].has_probes_of(@history, @partition.span(at), @options)
    }

    invariant every at in 0..index {
      range = @partition.span(at)
      @watches[at].has_trial_of(@origins.half(range), @history.ended, range, @options)
    }

    invariant every at in 0..index {
      (if @watches[at].state is :proposed(_) { @watches[at].state == (old @watches)[at].state })
        and if @watches[at].state is :due(split) {
          split.window == window.number
            and @watches[at].leaves_its_tail_in_place(@history.ago(0), @partition.span(at))
        }
    }

    invariant has_room_for_its_splits(@watches, @options.max_ranges)

    @watches[index].end_window(window, @partition.span(index), other_weights[index], @options)
  }

  propose_splits(edit @watches, @options.max_ranges)

  prove @watches.size == @neighbors.pairs.size + 1
  were_fit = List.filled_by(@neighbors.pairs.size, index => {
    are_fit_to_merge(
      @watches[index].last_weight,
      @watches[index + 1].last_weight,
      elapsed,
      @options,
    )
  })

  prove every index in 0..@neighbors.pairs.size {
    if were_fit[index] {
      @history.ago(0)
        .was_quiet(@partition.merged_span(index), @partition.boundaries[index], @options)
    }
  } by {
    parts_and_whole(
      @history.ago(0).reports,
      @partition.merged_span(index),
      @partition.boundaries[index],
    )
  }

  @neighbors.end_window(window.number, were_fit, @options)
}

fn Splitter.range_at(self, index: Int) -> Range<K> {
  proved require 0 <= index < @watches.size

  Range {
    span: @partition.span(index),
    load: @watches[index].last_weight.map(weight => F64(weight) / @elapsed.float_seconds()),
    status: @watches[index].status(),
  }
}

fn Splitter.split_proposal(self, index: Int) -> Proposal<K>? {
  proved require 0 <= index < @watches.size

  :proposed(split) = @watches[index].state else return none
  Proposal {
    action: :split,
    at: split.at,
    span: @partition.span(index),
    window: split.window,
    set_apart: split.set_apart,
  }
}

// Returns the merge of the range at this index with the next one, if that stands.
fn Splitter.merge_proposal(self, index: Int) -> Proposal<K>? {
  window = try (try @neighbors.pairs.get(index)).proposed_in
  if @has_surged(index) { return none }
  merged = @partition.merged_span(index)
  Proposal { action: :merge, at: @partition.boundaries[index], span: merged, window }
}

// Whether the range at this index and the next one have already had enough traffic in the open
// window to be busy as one. That window is taken to be as long as the last.
fn Splitter.has_surged(self, index: Int) -> Bool {
  proved require 0 <= index < @partition.boundaries.size
  claim never panics

  @options.are_busy_together(@watches[index].open.weight, @watches[index + 1].open.weight, @elapsed)
}

// If the range at this index is on trial, returns its other half's weight in the open window.
fn Splitter.other_half_weight(self, index: Int) -> Int? {
  proved require 0 <= index < @watches.size

  trial = try @watches[index].trial
  @watches[index + trial.other_half.offset].open.weight
}

// A merge that a surge has outdated stays so, even if the whole window turns out to be quiet.
fn Splitter.withdraw_surged_merges(edit self) {
  claim identical(self, Splitter { ..old self, neighbors: @neighbors })
  claim every index, pair in @neighbors.pairs {
    pair == Pair {}
      or (pair == (old @neighbors).pairs[index]
        and (pair.proposed_in is none or not @has_surged(index)))
  }

  for index in 0..@neighbors.pairs.size {
    is_proposed = @neighbors.pairs[index].proposed_in is not none
    if is_proposed and @has_surged(index) { @neighbors.restart(index) }
  }
}

fn Splitter.split(edit self, index: Int, at: K, is_set_apart: Bool) {
  proved require 0 <= index < @watches.size, @partition.span(index).can_split_at(at)
  proved require not @watches[index].is_partial, @watches[index].trial is none
  proved require @watches[index].state is :proposed(_)
  claim every proposal: Proposal<K> {
    if (old self).stands(proposal) and proposal.action == :split {
      @stands(proposal) or (old @partition).index_of(proposal.at) == index
    }
  }

  claim every proposal: Proposal<K> {
    if (old self).stands(proposal) and proposal.action == :merge {
      @stands(proposal) or index <= (old @partition).index_of(proposal.at) <= index + 1
    }
  }

  proof parts_and_whole(@history.open, @partition.span(index), at)
  @origins = proof_only(@origins.after_split(@partition.span(index), at, is_set_apart, @history))
  is_partial = @watches[index].open.weight > 0
  lower = Watch<K>.new(@options, is_partial, Trial.new(at, other_half: :above, is_set_apart))
  upper = Watch<K>.new(@options, is_partial, Trial.new(at, other_half: :below, is_set_apart))
  @watches[index] = Box.of(upper)
  @watches.insert(index, Box.of(lower))
  @partition.split(index, at)
  @neighbors.add_boundary(index)
}

fn Splitter.merge(edit self, index: Int) {
  proved require 0 <= index < @partition.boundaries.size
  proved require not @watches[index].is_partial, not @watches[index + 1].is_partial
  proved require @watches[index].trial is none, @watches[index + 1].trial is none
  claim every proposal: Proposal<K> {
    if (old self).stands(proposal) and proposal.action == :split {
      @stands(proposal) or index <= (old @partition).index_of(proposal.at) <= index + 1
    }
  }

  claim every proposal: Proposal<K> {
    if (old self).stands(proposal) and proposal.action == :merge {
      @stands(proposal) or index <= (old @partition).index_of(proposal.at) <= index + 2
    }
  }

  proof parts_and_whole(@history.open, @partition.merged_span(index), @partition.boundaries[index])
  @origins = proof_only(@origins.after_merge(@partition.merged_span(index)))
  is_partial = @watches[index].open.weight > 0 or @watches[index + 1].open.weight > 0
  @watches[index] = Box.of(Watch<K>.new(@options, is_partial))
  @watches.remove(index + 1)
  @partition.merge(index)
  @neighbors.remove_boundary(index)
}

fn too_many_windows() -> never { panic("a splitter can't end 2^63 windows") }
