// Watches the load on ranges of ordered keys, and proposes splitting the busy ones and merging the
// quiet ones.
//
// The claims here are promises to a caller, unless they're marked as being for the proofs. Their
// terms are defined in promises.stet, and what only carries a proof along is in
// proofs/invariants.stet.
//
// Each call has its own claim about panics. A `must` line would cover them all, but it would stop
// programs with float keys from being released (see test/importer.sh).

pub module

part internals, promises, proofs/invariants

import random
import ./diagnosis
import ./history {
  History, Report, parts_and_whole, passing_takes_both_sides, report_adds, report_divides,
  weight_in,
}
import ./limit { has_room_for_its_splits, only_holds_back_when_full, propose_splits }
import ./neighbors { Neighbors, Pair, are_fit_to_merge }
import ./options
import ./origins { Origins, has_failed }
import ./partition { Partition, is_rising }
import ./sample { too_much_weight }
import ./search
import ./span { is_orderable }
import ./traffic { Access, reaches, scanned }
import ./trial { Trial }
import ./watch { Watch, Window, divides_its_window, is_busy_sample, probes_follow_report }

pub type Options = options.Options
pub type BusyWindowCount = options.BusyWindowCount
pub type MaxRanges = options.MaxRanges
pub type MinWindow = options.MinWindow
pub type Percent = options.Percent
pub type ReliefPercent = options.ReliefPercent
pub type SampleSize = sample.SampleSize
pub type SetApartLoad = options.SetApartLoad
pub type WindowCount = options.WindowCount
pub type Span<K: Ordered + Copy + Owned> = span.Span<K>
pub type Status<K: Ordered + Copy + Owned> = watch.Status<K>
pub type Obstacle<K: Ordered + Copy + Owned> = diagnosis.Obstacle<K>
pub type SetApart<K: Ordered + Copy + Owned> = search.SetApart<K>
pub type Side = span.Side
pub type Weight = watch.Weight
pub type BoundaryOutOfOrder = partition.BoundaryOutOfOrder

// A scan's end is before its start.
pub data BackwardScan {}

BackwardScan is Shown {
  fn text(self) -> Text { "a scan can't end before it starts" }
}

// A window's length is zero or negative.
pub data NoTimePassed {}

NoTimePassed is Shown {
  fn text(self) -> Text { "a window has to last longer than 0s" }
}

// The proposal doesn't stand, because its ranges or their traffic have changed.
pub data Outdated {}

Outdated is Shown {
  fn text(self) -> Text { "the proposal is outdated" }
}

pub type Action = split | merge

pub data Proposal<K: Ordered + Copy + Owned> {
  action: Action,
  // The boundary to add or to remove.
  at: K,
  // The range to split, or the one that the merge makes.
  span: Span<K>,
  // The number of the window that led to it, which tells it from the same advice at another time.
  window: Int,
  // Only a split that sets a hot key or a tail apart has this.
  set_apart: SetApart<K>? = none,
}

// A range as of the last window. Its load is in weight per second, and is none while the range is
// unmeasured.
pub data Range<K: Ordered + Copy + Owned> { span: Span<K>, load: F64?, status: Status<K> }

pub type Splitter<K: Ordered + Copy + Owned> {
  options: Options,
  partition: Partition<K>,
  // There's one for each range, in the order of their keys. They're boxed because a split or a
  // merge shifts all the later ones.
  watches: List<Box<Watch<K>>>,
  neighbors: Neighbors,
  rng: random.Rng,
  windows_ended: Int = 0,
  // The length of the last window.
  elapsed: Duration = 0s,
  // The time that has been reported for the window that's still open.
  open_time: Duration = 0s,
  // What was reported, and what was confirmed. The promises are stated in terms of these.
  history: ProofOnly<History<K>>,
  origins: ProofOnly<Origins<K>>,
}
  // For the proofs: what's kept is true of the calls that were made, and supports each proposal.
  claim @has_matching_sizes()
  claim @has_true_windows() and @has_true_traffic() and @has_true_trials()
  claim @supports_its_splits() and @supports_its_merges()

  // Only these calls add to the record of what happened, and each claims exactly what it adds.
  claim every pub method except [record, record_scan, end_window] { @history == old @history }
  claim every pub method except [confirm] { @origins == old @origins }

  // Only `confirm` changes the boundaries, and nothing changes the options.
  claim every pub method except [confirm] { @partition.boundaries == old @partition.boundaries }
  claim every pub method { @options == old @options }

  // An outdated proposal never stands again, since any that's new is from a later window.
  claim every pub method { @revives_nothing_since(old self) }

  // No window is judged that's shorter than `min_window`.
  claim every window in @history.ended { window.elapsed >= @options.min_window }

  // The number of ranges never rises above the limit, and there's room for every split that stands.
  claim every pub method { @grows_within_limit(old self) }
  claim has_room_for_its_splits(@watches, @options.max_ranges)
  claim if @options.max_ranges is none {
    every each in @watches { each.status() is not :at_limit }
  }

  // What's kept for each range stays small.
  claim every each in @watches { each.is_small(@options) }

// Starts with the ranges that these boundaries divide, or with one range for all keys.
pub fn Splitter.new(options: Options, boundaries: [K] = []) -> Splitter<K>
    fails BoundaryOutOfOrder {
  claim never panics
  claim succeeds == (is_rising(boundaries) and boundaries.all(key => is_orderable(key)))
  claim if succeeds {
    result.boundaries() == boundaries
      and result.options == options
      and result.history == History<K>.empty()
      and result.origins.made.is_empty()
  }

  Splitter {
    options,
    partition: Partition.new(boundaries),
    watches: List.filled(boundaries.size + 1, Box.of(Watch<K>.new(options, is_partial: false))),
    neighbors: Neighbors.new(boundaries.size),
    rng: random.new(options.seed),
    history: proof_only(History<K>.empty()),
    origins: proof_only(Origins<K> { made: [] }),
  }
}

// Reports an access to one key.
pub fn Splitter.record(edit self, key: K, weight: Weight = 1) {
  require is_orderable(key)
  claim never panics except [too_much_weight]
  claim before too_much_weight() { (old self).would_overflow(:point(key), weight) }
  claim @history == (old @history).after_report(:point(key), weight)
  claim @has_charged(:point(key), weight, old self)

  @watches[@partition.index_of(key)].record(key, weight, edit @rng)
  proof recording_stays_true(old self, @watches, Report { access: :point(key), weight })
  @history = proof_only(@history.after_report(:point(key), weight))
}

// Reports a scan from `start` up to but not including `end`, where none means no limit. Each range
// that it reaches has to serve it, so each is charged the whole weight.
pub fn Splitter.record_scan(edit self, start: K?, end: K?, weight: Weight = 1) fails BackwardScan {
  require is_orderable(start), is_orderable(end)
  claim never panics except [too_much_weight]
  claim before too_much_weight() { (old self).would_overflow(scanned(start, end), weight) }
  claim fails == (start is some(low) and end is some(high) and high < low)
  claim if fails { identical(self, old self) }
  claim if succeeds {
    @history == (old @history).after_report(scanned(start, end), weight)
  }

  claim if succeeds { @has_charged(scanned(start, end), weight, old self) }

  if start is some(low) and end is some(high) {
    if high < low { fail BackwardScan {} }

    // A store still has to look, to find that a scan is empty.
    if high == low { return @record(low, weight) }
  }

  scan = Span { start, end }
  (first, last) = @partition.reached_by(scan)
  for index in first..last + 1 {
    invariant every at, each in @watches {
      each.has_sampled_if(first <= at < index, :scan(scan), weight, (old @watches)[at])
    }

    @watches[index].record_scan(scan, weight, edit @rng)
  }

  proof recording_stays_true(old self, @watches, Report { access: scanned(start, end), weight })
  @history = proof_only(@history.after_report(scanned(start, end), weight))
}

// Adds `elapsed`, the time since the last call, to the open window. If that has now lasted for
// `min_window`, judges it and opens a new one. Otherwise it stays open, with its traffic and time.
pub fn Splitter.end_window(edit self, elapsed: Duration) fails NoTimePassed {
  spec total = (old @history).open_time + elapsed

  claim never panics except [too_many_windows]
  claim before too_many_windows() { (old @history).ended.size == Int.max_value() }
  claim fails == (elapsed <= 0s)
  claim if fails { identical(self, old self) }
  claim if succeeds and total >= @options.min_window {
    @history == (old @history).after_window(total)
      and only_holds_back_when_full(@watches, @options.max_ranges)
  }

  claim if succeeds and total < @options.min_window {
    @history == (old @history).after_wait(total)
      and identical(self, Splitter { ..old self, open_time: total, history: @history })
  }

  if elapsed <= 0s { fail NoTimePassed {} }
  open_time = @open_time + elapsed
  if open_time < @options.min_window {
    @open_time = open_time
    @history = proof_only(@history.after_wait(open_time))
  } else {
    @judge_window(open_time)
  }
}

// Returns the proposals that stand, in the order of their keys. No two are about the same range, so
// confirming one doesn't outdate another.
pub fn Splitter.proposals(self) -> List<Proposal<K>> {
  claim never panics
  claim every proposal in result { @stands(proposal) }
  claim every proposal: Proposal<K> {
    if @stands(proposal) { result.has(proposal) }
  }

  claim are_apart(result)

  var proposals = List<Proposal<K>>()
  for index in 0..@watches.size {
    invariant are_apart(proposals)
    invariant every proposal in proposals { @stands(proposal) }
    invariant @lists_ranges_below(index, proposals)

    if @split_proposal(index) is some(proposal) { proposals.push(proposal) }
    if @merge_proposal(index) is some(proposal) { proposals.push(proposal) }
  }

  proposals
}

// Whether confirm would accept this proposal now.
pub fn Splitter.stands(self, proposal: Proposal<K>) -> Bool {
  claim never panics
  claim if result { @has_the_ranges_of(proposal) }
  claim if result and proposal.action == :merge { @has_earned_merge(proposal) } by {
    parts_and_whole(@history.open, proposal.span, proposal.at)
  }

  claim if result and proposal.action == :split { @has_earned_split(proposal) }
  claim if result and proposal.set_apart is not none { @has_earned_set_apart(proposal) }
  claim if result and proposal.action == :split { @has_had_traffic_on_both_sides(proposal) } by {
    earned_split_has_both_sides(self, proposal)
  }

  index = @partition.index_of(proposal.at)
  match proposal.action {
    :split => @split_proposal(index) == proposal
    :merge => @merge_proposal(index - 1) == proposal
  }
}

// Changes the boundaries as the proposal says. The new ranges start with no history.
pub fn Splitter.confirm(edit self, proposal: Proposal<K>) fails Outdated {
  claim never panics
  claim succeeds == (old self).stands(proposal)
  claim if fails { identical(self, old self) }
  claim not @stands(proposal)
  claim @keeps_all_but(proposal, old self)
  claim if succeeds { @has_moved_just_the_boundary_of(proposal, old self) }
  claim if succeeds { @origins == (old self).origins_after(proposal) }

  if not @stands(proposal) { fail Outdated {} }
  index = @partition.index_of(proposal.at)
  match proposal.action {
    :split => @split(index, proposal.at, is_set_apart: proposal.set_apart is not none)
    :merge => @merge(index - 1)
  }
}

// Withdraws a proposal, if it stands, until its ranges have earned it all over again. Decline a
// merge that you'll never want, since it keeps its two ranges from merging with their other
// neighbors.
pub fn Splitter.decline(edit self, proposal: Proposal<K>) {
  claim never panics
  claim not @stands(proposal)
  claim @keeps_all_but(proposal, old self)
  claim if not (old self).stands(proposal) { identical(self, old self) }

  if not @stands(proposal) { return }
  index = @partition.index_of(proposal.at)
  match proposal.action {
    :split => @watches[index].withdraw_split()
    :merge => @neighbors.restart(index - 1)
  }
}

// Returns the keys at which one range ends and the next starts, in rising order.
pub fn Splitter.boundaries(self) -> [K] {
  claim never panics

  @partition.boundaries
}

// Returns all the ranges, in the order of their keys.
pub fn Splitter.ranges(self) -> List<Range<K>> {
  claim never panics
  claim result.size == @boundaries().size + 1

  // Every key is in exactly one range.
  claim every key: K {
    every index, range in result { range.span.has(key) == (index == @partition.index_of(key)) }
  }

  claim every range in result { @has_true_load(range) }
  claim every index, range in result { @has_true_status(range, index) }

  List.filled_by(@watches.size, index => @range_at(index))
}

// Returns the range that has this key.
pub fn Splitter.range_of(self, key: K) -> Range<K> {
  require is_orderable(key)
  claim never panics
  claim result.span.has(key) and @has_true_load(result)
  claim @has_true_status(result, @partition.index_of(key))

  @range_at(@partition.index_of(key))
}
