// What's known about the traffic of one range, and whether to split it.

import random { Rng }
import ./diagnosis { Obstacle, diagnose }
import ./history {
  History, PastWindow, Report, is_drawn_from, report_divides, weight_cut_by, weight_in,
}
import ./options { Options }
import ./origins { Half, has_failed }
import ./probe { Probe }
import ./sample { Sample }
import ./search { Search, SetApart }
import ./span { Side, Span }
import ./split_point
import ./traffic { Access, Traffic, reaches }
import ./trial { Trial, is_trial_of }

// The cost of one access, in any unit that the options' loads use too.
pub type Weight = Int where 0 <= it <= 0xffff_ffff

pub type Status<K: Ordered + Copy + Owned> =
  // The range hasn't been watched for a whole window yet.
  | unmeasured
  | quiet
  | normal
  // It hasn't been busy for long enough to be split.
  | busy
  // It has stayed busy, and a split is proposed.
  | splittable
  // A split is due, but `max_ranges` leaves no room for it.
  | at_limit
  // It has stayed busy, but a split would be useless.
  | unsplittable(Obstacle<K>)

// A window that's just ending. They're numbered from 1.
pub data Window { number: Int, elapsed: Duration }

// A split that was chosen at the end of this window.
pub data Split<K: Ordered + Copy + Owned> { at: K, window: Int, set_apart: SetApart<K>? = none }

// What the last window made of a range. Callers see it as a Status.
pub type State<K: Ordered + Copy + Owned> =
  | unmeasured
  | quiet
  | normal
  | busy
  | unsplittable(Obstacle<K>)
  // Every split starts like this, and waits for limit.stet to give it room.
  | due(Split<K>)
  | proposed(Split<K>)

pub type Watch<K: Ordered + Copy + Owned> {
  // The traffic of the window that's still open.
  pub readonly open: Sample<Access<K>>,
  // Some of the open window's traffic came before this range existed. Judging the rest alone could
  // make a busy range look quiet, so that window is left out.
  pub readonly is_partial: Bool,
  // The total for the last window, if the range was watched for all of it.
  pub readonly last_weight: Int? = none,
  // The latest windows, as long as they've all been busy, oldest first.
  pub readonly busy_streak: List<Traffic<K>> = [],
  pub readonly state: State<K> = :unmeasured,
  // It's on trial if a split has only just made it.
  pub readonly trial: Trial<K>? = none,
  // The split that made this range left it nearly all of the load, and it's been busy ever since.
  pub readonly has_failed: Bool = false,
  // It's empty unless the range has an obstacle that could lead to a set-apart.
  pub readonly search: Search<K> = Search.new(),
  // Once a set-apart is proposed, the search is over, and this goes on weighing its key.
  pub readonly set_apart_probe: Box<Probe<K>>? = none,
}
  claim @allows_streak(@busy_streak.size)
  claim @search.fits_in(@open.weight)
  claim if @set_apart_probe is some(probe) {
    probe.open_weight() <= @open.weight and not @search.is_active() and @state is :proposed(_)
  }

  claim if @trial is some(trial) { trial.cut_weight <= @open.weight }

  // A key is only called hot while it takes more than half of the last window's sample.
  claim if @state is :unsplittable(:hot_key(key)) {
    @busy_streak.last() is some(latest) and latest.is_mostly(key)
  }

pub fn Watch.new(options: Options, is_partial: Bool, trial: Trial<K>? = none) -> Watch<K> {
  require (trial?.cut_weight else 0) == 0

  Watch { open: Sample.new(options.sample_size), is_partial, trial }
}

// How many busy windows in a row it takes to split this range. Twice the option may not fit an Int.
pub fn Watch.busy_windows(self, options: Options) -> i128 {
  if @has_failed { 2 * i128(options.busy_windows) } else { options.busy_windows }
}

// Room is shared out before `end_window` returns, so a split that a caller finds due had none.
pub fn Watch.status(self) -> Status<K> {
  match @state {
    :unmeasured => :unmeasured
    :quiet => :quiet
    :normal => :normal
    :busy => :busy
    :unsplittable(obstacle) => :unsplittable(obstacle)
    :due(_) => :at_limit
    :proposed(_) => :splittable
  }
}

pub fn Watch.record(edit self, key: K, weight: Weight, edit rng: Rng) {
  claim @has_sampled(:point(key), weight, old self)

  @open.add(weight, edit rng, () => :point(key))
  if @search.is_active() { @search.record(key, weight) }
  if edit @set_apart_probe is some(probe) { probe.record(key, weight) }
}

pub fn Watch.record_scan(edit self, scan: Span<K>, weight: Weight, edit rng: Rng) {
  claim @has_sampled(:scan(scan), weight, old self)

  @open.add(weight, edit rng, () => :scan(scan))
  if @search.is_active() { @search.record_scan(scan, weight) }
  if edit @set_apart_probe is some(probe) { probe.record_scan(scan, weight) }
  if edit @trial is some(trial) { trial.record_scan(scan, weight) }
}

// While the range is on trial, `other_weight` is the other half's total for the same window.
pub fn Watch.end_window(
  edit self,
  window: Window,
  range: Span<K>,
  other_weight: Int?,
  options: Options,
) {
  // It proposes nothing new, and a split that's due is from this window.
  claim if @state is :proposed(_) { @state == old @state }
  claim if @state is :due(split) {
    range.can_split_at(split.at) and split.window == window.number
  }

  claim if (old self).is_small(options) { @is_small(options) }
  claim @supports_its_split(window.elapsed, options)
  claim @last_weight == if old @is_partial { none } else { some(old @open.weight) }
  claim not @is_partial and @open.weight == 0
  claim @trial == (old self).next_trial()

  claim @has_failed
    == (not old @is_partial
      and options.is_busy(old @open.weight, window.elapsed)
      and (old @has_failed or (old self).fails_trial(other_weight, window.elapsed, options)))

  claim every history: History<K> {
    if window.elapsed > 0s
        and (old self).is_small(options)
        and (old self).has_weights_of(history, range)
        and (old self).has_samples_of(history, range, options) {
      @has_samples_of(history.after_window(window.elapsed), range, options)
    }
  }

  claim every history: History<K> {
    if (old self).has_probes_of(history, range, options) {
      @has_probes_of(history.after_window(window.elapsed), range, options)
    }
  }

  claim every history: History<K> {
    if (old self).has_probes_of(history, range, options) and @state is :due(_) {
      @leaves_its_tail_in_place(history.after_window(window.elapsed).ago(0), range)
    }
  }

  if @is_partial {
    self = Watch.new(options, is_partial: false, trial: @trial?.after_window(was_measured: false))
    return
  }

  has_failed = @has_failed or @fails_trial(other_weight, window.elapsed, options)
  sample = @close_window(window.elapsed, options)
  if not options.is_busy(sample.weight, window.elapsed) {
    @has_failed = false
    @end_streak(if options.is_quiet(sample.weight, window.elapsed) { :quiet } else { :normal })
    return
  }

  @has_failed = has_failed
  @extend_streak(Traffic.of(sample.items), options)
  if @state is :busy and @busy_streak.size == @busy_windows(options) {
    @choose_split(window, range, options)
  }
}

fn Watch.fails_trial(self, other_weight: Int?, elapsed: Duration, options: Options) -> Bool {
  @trial is some(trial)
    and other_weight is some(other)
    and trial.is_failed_by(@open.weight, other, elapsed, options)
}

// Opens a new window for everything that weighs the traffic, and returns the old one's sample.
fn Watch.close_window(edit self, elapsed: Duration, options: Options) -> Sample<Access<K>> {
  // There are only probes while the streak is full, so its size is the count that a key needs.
  @search.end_window(@open.weight, elapsed, @busy_streak.size, options)
  if edit @set_apart_probe is some(probe) { probe.end_window(elapsed, @busy_streak.size, options) }
  @trial = @trial?.after_window(was_measured: true)
  @last_weight = @open.weight
  replace(edit @open, Sample.new(options.sample_size))
}

// Forgets the busy windows, and any split or search that they led to.
fn Watch.end_streak(edit self, take state: State<K>) {
  proved require state is :quiet | :normal | :busy

  @busy_streak = []
  @search = Search.new()
  @set_apart_probe = none
  @state = state
}

// Adds a busy window. A proposed split that still works is kept, so that sampling noise doesn't
// outdate it in every window. Otherwise the range is left as just busy.
fn Watch.extend_streak(edit self, take traffic: Traffic<K>, options: Options) {
  proved require @allows_streak(@busy_streak.size + 1)

  needed = @busy_windows(options)
  @busy_streak.push(traffic)
  @busy_streak.remove_range(0, Int(max(@busy_streak.size - needed, 0)))
  if @state is :proposed(split) and @busy_streak.size == needed and @still_works(split, options) {
    return
  }

  @set_apart_probe = none
  @state = :busy
}

fn Watch.still_works(self, split: Split<K>, options: Options) -> Bool {
  if split.set_apart is none { return split_point.works(@busy_streak, split.at, options) }
  @set_apart_probe is some(probe) and probe.is_due_at(split.at, @busy_streak.size)
}

// The range has stayed busy, so it gets an ordinary split, or else a set-apart, or else an
// obstacle.
fn Watch.choose_split(edit self, window: Window, range: Span<K>, options: Options) {
  require @busy_streak.size >= 3
  proved require @state is :busy

  if split_point.choose(@busy_streak, range, options) is some(at) {
    // If this split is held back, a set-apart may be the one that's due by the time there's room.
    @search.keep_following(@busy_streak, range, options)
    @state = :due(Split { at, window: window.number })
    return
  }

  obstacle = diagnose(@busy_streak, range, options)
  if options.set_apart_load is not none { @search.follow(obstacle, @busy_streak, range) }
  @state = match @search.due(obstacle, @busy_streak, range) {
    some((at, set_apart)) => :due(Split { at, window: window.number, set_apart })
    none => :unsplittable(obstacle)
  }
}

// The split that's due has been given room.
pub fn Watch.propose_split(edit self) {
  require @state is :due(_)
  claim @state is :proposed(_) and @has_at_most_proposed_since(old self)

  :due(split) = @state else never
  if split.set_apart is not none {
    @set_apart_probe = @search.probe_due_at(split.at, @busy_streak.size).map(probe => Box.of(probe))
  }

  @search = Search.new()
  @state = :proposed(split)
}

// The range has to stay busy all over again before it gets another proposal.
pub fn Watch.withdraw_split(edit self) { @end_streak(:busy) }

// The open window has gained this access, and nothing else has changed.
spec fn Watch.has_sampled(self, access: Access<K>, weight: Int, before: Watch<K>) -> Bool {
  identical(self, Watch {
    ..before,
    open: @open,
    search: @search,
    set_apart_probe: @set_apart_probe,
    trial: @trial,
  })
    and @open.weight == before.open.weight + weight
    and @open.max_size == before.open.max_size
    and @has_weighed(access, weight, before)
    and every item in @open.items {
      before.open.items.has(item) or (weight > 0 and item == access)
    }
}

// It has gained the access if that reached it, and otherwise is as it was.
pub spec fn Watch.has_sampled_if(
  self,
  is_reached: Bool,
  access: Access<K>,
  weight: Int,
  before: Watch<K>,
) -> Bool {
  if is_reached { @has_sampled(access, weight, before) } else { identical(self, before) }
}

// Every probe has gained this access, and so has the trial.
spec fn Watch.has_weighed(self, access: Access<K>, weight: Int, before: Watch<K>) -> Bool {
  @search.has_weighed(access, weight, before.search)
    and (if before.trial is some(earlier) {
      @trial is some(trial) and trial.has_weighed(access, weight, earlier)
    } else {
      @trial is none
    })
    and if before.set_apart_probe is some(earlier) {
      @set_apart_probe is some(probe) and probe.has_weighed(access, weight, earlier)
    } else {
      @set_apart_probe is none
    }
}

// The split that's due or proposed.
pub spec fn Watch.split(self) -> Split<K>? {
  if @state is :due(split) | :proposed(split) { split } else { none }
}

// Nothing has changed, except that a split which was due may have been proposed.
pub spec fn Watch.has_at_most_proposed_since(self, before: Watch<K>) -> Bool {
  if identical(self, before) { return true }
  :due(split) = before.state else return false
  probe = if split.set_apart is none {
    none
  } else {
    before.search.probe_due_at(split.at, @busy_streak.size)
  }

  identical(self, Watch {
    ..before,
    state: :proposed(split),
    search: Search.new(),
    set_apart_probe: probe.map(each => Box.of(each)),
  })
}

// A range that's on trial is new, so it can't have a streak of more windows than it has had.
pub spec fn Watch.allows_streak(self, windows: Int) -> Bool {
  if @trial is some(trial) { windows <= trial.age() }
}

// What the trial becomes when the open window ends.
pub spec fn Watch.next_trial(self) -> Trial<K>? {
  @trial?.after_window(was_measured: not @is_partial)
}

// If there's a split, the range has been busy for long enough, and the split still works.
pub spec fn Watch.supports_its_split(self, elapsed: Duration, options: Options) -> Bool {
  split = @split() else return true
  @last_weight is some(weight)
    and options.is_busy(weight, elapsed)
    and @busy_streak.size == @busy_windows(options)
    and if split.set_apart is none {
      every traffic in @busy_streak { traffic.is_divided_by(split.at, options) }
    } else if @state is :proposed(_) {
      @set_apart_probe is some(probe) and probe.is_due_at(split.at, @busy_streak.size)
    } else {
      @search.probe_due_at(split.at, @busy_streak.size) is not none
    }
}

// If its split sets a tail apart, the side to move was the lighter one in this window.
pub spec fn Watch.leaves_its_tail_in_place(self, window: PastWindow<K>, range: Span<K>) -> Bool {
  if @split() is some(split) and split.set_apart is some(why) and why.obstacle == :advancing_tail {
    window.is_lighter_on(why.side, split.at, range)
  }
}

// It holds a limited number of samples, each of a limited size.
pub spec fn Watch.is_small(self, options: Options) -> Bool {
  @open.items.size < options.sample_size
    and @open.max_size == options.sample_size
    and @busy_streak.size <= @busy_windows(options)
    and every traffic in @busy_streak { traffic.size < options.sample_size }
}

// Its totals are those of what was reported to this range.
pub spec fn Watch.has_weights_of(self, history: History<K>, range: Span<K>) -> Bool {
  if @is_partial { return @last_weight is none }
  @open.weight == weight_in(history.open, range)
    and (if @trial is some(trial) {
      trial.cut_weight == weight_cut_by(history.open, trial.at, range)
    })
    and if @last_weight is some(weight) {
      history.ended.last() is some(window) and weight == weight_in(window.reports, range)
    }
}

// Its probes have weighed what was reported to this range.
pub spec fn Watch.has_probes_of(
  self,
  history: History<K>,
  range: Span<K>,
  options: Options,
) -> Bool {
  @search.is_true_of(history, range, options)
    and if @set_apart_probe is some(probe) { probe.is_true_of(history, range, options) }
}

// It's on trial until two windows have measured it, and it has failed just when the history says.
pub spec fn Watch.has_trial_of(
  self,
  origin: Half<K>?,
  ended: [PastWindow<K>],
  range: Span<K>,
  options: Options,
) -> Bool {
  @has_failed == has_failed(origin, range, ended, options)
    and is_trial_of(@trial, origin, @is_partial, ended, range)
}

// Its samples are of what was reported to this range, in the open window and in the latest ones.
pub spec fn Watch.has_samples_of(
  self,
  history: History<K>,
  range: Span<K>,
  options: Options,
) -> Bool {
  first = history.ended.size - @busy_streak.size
  is_drawn_from(@open.items, history.open, range)
    and first >= 0
    and every index, traffic in @busy_streak {
      is_busy_sample(traffic, history.ended[first + index], range, options)
    }
}

// The range was busy in this window, and this is a sample of it that isn't short of accesses.
pub spec fn is_busy_sample<K: Ordered + Copy + Owned>(
  traffic: Traffic<K>,
  window: PastWindow<K>,
  range: Span<K>,
  options: Options,
) -> Bool {
  not window.is_below(options.busy_load, range)
    and is_drawn_from(traffic.accesses, window.reports, range)
    and traffic.size >= min(weight_in(window.reports, range), options.sample_size / 2)
    and traffic.size > 0
}

// A key that divides a sample has some of the window's real traffic on each side.
pub proof fn divides_its_window<K: Ordered + Copy + Owned>(
  traffic: Traffic<K>,
  window: PastWindow<K>,
  range: Span<K>,
  at: K,
  options: Options,
) {
  require is_busy_sample(traffic, window, range, options), traffic.is_divided_by(at, options)
  claim window.has_traffic_on_both_sides(at, range)
}

// Probes stay true of the history if they weigh just the accesses that reach their range.
pub proof fn probes_follow_report<K: Ordered + Copy + Owned>(
  before: Watch<K>,
  after: Watch<K>,
  report: Report<K>,
  history: History<K>,
  range: Span<K>,
  options: Options,
) {
  require before.has_probes_of(history, range, options)
  require after.has_sampled_if(reaches(report.access, range), report.access, report.weight, before)
  claim after.has_probes_of(history.after_report(report.access, report.weight), range, options)

  report_divides(history.open, report)
}
