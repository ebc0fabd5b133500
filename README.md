# hotranges

Watches the load on ranges of ordered keys, and proposes splitting the busy ones and merging the
quiet ones. You report accesses and scans, and it picks split points that really divide them. Where
a split would be useless, as with one hot key or an advancing tail, it says so instead, and if you
ask, it sets that key or tail apart from the other traffic. It never moves a boundary until you
confirm, and it doesn't read the clock or use any other port.

Add it with `stet add DIR local/hotranges`, where DIR is this folder.

```stet
import local/hotranges { Options, Splitter }

fn main() {
  var splitter = Splitter<Int>.new(Options { busy_load: 100, quiet_load: 10 })
  for _ in 0..3 {
    for request in 0..5000 { splitter.record(request % 1000) }
    splitter.record_scan(200, 250, weight: 50)

    // A real program does the rest on a timer, with the time that has really passed.
    splitter.end_window(10s)
    for proposal in splitter.proposals() {
      splitter.confirm(proposal)
      Console.print("{proposal.action} at {proposal.at}")
    }
  }
}
```

This prints `split at 502`. Confirm a proposal first and move your data second, since one that has
waited may be refused. demo/main.stet follows a hot spot around a store with text keys.

## Calls

| Call | What it does |
|-|-|
| `Splitter<K>.new(options, boundaries = [])` | Starts with one range, or with those that you already have. Fails with `BoundaryOutOfOrder` unless the boundaries rise. |
| `record(key, weight = 1)` | Reports an access. A weight is a cost in a unit of your choice, from 0 to 2^32 - 1. |
| `record_scan(start, end, weight = 1)` | Reports a scan, which adds its whole weight to each range that it reaches. Fails with `BackwardScan` if `end` is before `start`. |
| `end_window(elapsed)` | Adds `elapsed` to the open window's time. If that has reached `min_window`, judges the window's traffic and opens a new one. Fails with `NoTimePassed` unless `elapsed` is positive. |
| `proposals()` | Lists the splits and merges that stand. No two share a range, so you can confirm them all. |
| `confirm(proposal)` | Changes the boundaries, or fails with `Outdated`. `stands(proposal)` says which it would do. |
| `decline(proposal)` | Withdraws a proposal until it's earned again. Decline a merge that you'll never want, so that its ranges can merge with their other neighbors. |
| `ranges()`, `range_of(key)`, `boundaries()` | Return the ranges, with each one's `span`, `load` and `status`, or just the keys between them. |

Ranges and scans include their start and not their end, and `none` means no limit. A key can be of
any type that has `<` and can be copied, such as `Int`, `Text`, `List<u8>`, `F64` or a tuple. A
Splitter is a plain value, so tasks that share one need to keep it in a shared type of their own.

| Option | Default | Meaning |
|-|-|-|
| `busy_load` | | A range is busy at this weight per second or more. |
| `quiet_load` | | A range is quiet below this, which can't be above `busy_load`. 0 turns merging off. |
| `busy_windows` | 3 | The busy windows in a row that a split takes. At least 3. |
| `quiet_windows` | 10 | The quiet windows in a row that a merge takes. At least 2. |
| `min_window` | 100 ms | A window stays open until it has lasted this long. Zero or more. |
| `min_relief_percent` | 25 | The share of the load that a split has to take off the busier side, from 1 to 45. |
| `max_cut_percent` | 25 | The share of the load that may be scans which the split cuts. |
| `set_apart_load` | none | If it's set, a hot key or a tail is set apart from other traffic of at least this weight per second. At least 1. |
| `max_ranges` | none | If it's set, no split is proposed that could take you above this many ranges. At least 1. |
| `sample_size` | 128 | The most accesses that are kept from one window of one range. At least 64. |
| `seed` | 0 | Seeds the sampling. The same calls always give the same proposals. |

## How it decides

**A window** ends at the first call of `end_window` that brings its time to `min_window`, and is judged
on all of its traffic and all of that time. An earlier call succeeds, and leaves the loads, statuses,
streaks and proposals as they were. So a timer that catches up with a burst of calls does no harm, as
long as you pass the time that has really gone by.

**An ordinary split** has to meet both percentages in each of the last `busy_windows` windows, judging by their
samples. The traffic mustn't be about to leave it behind, either. If a side's share has fallen from
each of those windows to the next, it has to be able to fall as far again and still be
`min_relief_percent`, or 25% if that's less. Of the keys in the oldest sample that pass, it picks the
one that best balances the load, with a penalty for each scan that it cuts. If there's none, the
range's status is `:unsplittable(obstacle)`:

| Obstacle | Meaning |
|-|-|
| `:hot_key(key)` | That key takes more than half of the load. |
| `:advancing_tail` | Most of the traffic moves on to higher keys of the range in every window, or to lower ones. |
| `:long_scans` | Scans run across every key that could balance the load. |
| `:unsettled` | Anything else, such as a hot spot that jumps around. |

The other statuses are `:unmeasured`, `:quiet`, `:normal`, `:busy`, `:splittable`, and `:at_limit`
for a range whose split is held back by `max_ranges`.

**An ordinary split has failed** if, in either of the first two windows that measure its halves, one
half is busy and the other has less than a tenth of their two loads added together. The other half
counts as empty if all that it has in the second is scans that the split cuts, and none were cut in the
first. For the busy half alone, `busy_windows` then counts double: in choosing and keeping a split, in
its status, and in the samples that it keeps. Its busy windows so far count. That lasts until it's split
or has a window that isn't busy, even if you decline a proposal. The halves of a later split start at
the usual count, so it's never more than double.

**A merge** needs two neighbors that, in each of the last `quiet_windows` windows, were both quiet and
wouldn't have been busy as one.

**A proposal stands** until you confirm or decline it, or a window ends that no longer supports it. A
merge is also outdated at once if its ranges get a busy window's worth of traffic.

It can only compare keys, and not measure the distance between them. So traffic that drifts slowly
gets splits that help until it has moved past them, which may be just a window or two, and the ranges
that it leaves behind are merged again.

Nor can it tell how soon a queue's consumer will reach a split, and it only learns that by trying. So
the first useless split is still proposed, and so is another whenever the range has stopped being
busy. Some good splits also come later: a half whose split failed waits twice as long, even if its
traffic has since settled.

With the defaults, a steady queue that's up to three and a half windows behind, with no other traffic,
is split once at most, and then called a tail. Right at that backlog, a sample's error can still bring
a second split: for 7 of 3,000 seeds at worst, with writes that weigh twice as much as reads, in a
random order. From there to four and a half windows, it depends on the weights and the seed. A queue
may be split once, or every few windows for little relief, which is likelier if its writes weigh more
than its reads. One that's further behind is split every few windows. With equal weights and no scans,
that leaves its busiest range with an average of 75% of the load at four and a half windows, and 59% at
ten.

## Setting a hot key or a tail apart

The other keys of a range suffer along with its hot key or its tail, and may be too small a share of
the load for an ordinary split. With `set_apart_load`, such a range can get a **set-apart**, which is a
split that lets you move that traffic away.

```stet
fn isolate_hot_key() {
  var splitter = Splitter<Int>.new(Options { busy_load: 100, quiet_load: 10, set_apart_load: 100 })
  for _ in 0..20 {
    splitter.record(500, weight: 4000)
    for key in 0..1000 { splitter.record(key) }
    splitter.end_window(1s)
    for proposal in splitter.proposals() {
      splitter.confirm(proposal)
      if proposal.set_apart is some(why) {
        Console.print("{why.obstacle}: move the keys {why.side} {proposal.at}")
      }
    }
  }
}
```

This prints `hot_key(500): move the keys below 500`, and then `hot_key(500): move the keys above 501`.
A proposal's `set_apart` gives the `obstacle`, and the `side` of the boundary that has the traffic to
move away, `:below` or `:above`. The boundary's own key is above it. Neither changes while the proposal
stands, and for any other proposal `set_apart` is none.

**When.** `min_relief_percent` doesn't apply. Instead, a key passes a busy window if, by the exact
weights that you reported:

- the traffic wholly on each side of it comes to at least `set_apart_load`, and
- the scans that it cuts are at most `max_cut_percent` of what the lighter half would have served,
  counting those scans.

It has to pass each of the last `busy_windows` windows, or twice as many in the busy half of a failed
split. With steady traffic, the proposal comes at most two windows more than that count after the
obstacle is first reported, except as said below. Until then the status is as it would be without the
option. Samples often miss an obstacle that has little more than half of the load. The count then goes
on, as long as the key really has more than half, or the tail is within the samples' error of being
named.

**Where.** For a hot key, the split is at that key, which parts it from the keys below. Or it's at the
nearest higher key that you accessed, or began a scan at, in a recent window, which parts it from those
above. If both are due, the first wins, and the other can follow as a later split. For a tail, rising
or falling, it's at a key that the tail has already passed, which parts it from the keys behind it.
That may be the edge of a scan. If the tail starts over behind that key, so does its count.

**A slow tail** is a key that takes most of the load, and only moves on every few windows, as minutes do
in shorter ones. Its status swings between `:hot_key` and `:unsettled`, or stays `:unsettled` if the
count is long. Once it has moved the same way twice in a row, its count starts as a tail's would, and
its set-apart comes with the first move after more windows than that count have passed. That names
`:advancing_tail`. If the key rests for long enough, it's set apart as a hot key first.

**A tail has to be there** in the window that proposes its set-apart. By the exact weights, the side that
stays has to have more load than the side to move, and more than half as much as in each of the two
windows before. Nor may it have just lost load while the other side's more than doubled. Only the
samples can say whether its load is still moving, so the rule for them is that this window has moved on
by more than a third as much as the one before did, or for a slow tail, that its key has changed.
Otherwise the proposal waits, and the count goes on.

**With the other rules.** If no split stands and an ordinary one is due, that one is proposed. A
set-apart makes its range `:splittable`, and is confirmed, declined and merged away like any split. It
stands while its key keeps passing, even if the obstacle has changed. A window that it doesn't pass
outdates it, and after that or a decline its count starts again. It's lopsided on purpose, so it has
only failed if the half with less than a tenth also has less than `set_apart_load`.

**Limits.**

- Traffic ahead of a tail isn't parted from it.
- A tail is judged by a whole window. So it may still be set apart at the end of one that it stopped late
  in, or started over in so late that it added less to the side to move than was there already. So may
  a tail that goes just as the traffic ahead of it grows to take its place.
- A sample's error can make a narrow tail seem to move for one window after it has come to rest on the
  same keys. If its set-apart was due just then, in a random order of accesses, it was still proposed
  for about 12% of seeds if the tail had 60% of the load, 5% at 70%, and none at 90%.
- A hot key that happens to jump the same way three times in a row can be taken for a slow tail.
- A tail that's barely named, such as one that has 60% of the load and is three windows deep, may lose
  its count and miss the deadline by dozens of windows.
- Readers that trail a tail may cross the new boundary soon after. With no other traffic, a queue gets
  no set-apart if it's up to four windows behind, or up to its count if that's more.
- A key has to be picked before its windows can be weighed. So the proposal may come late if the traffic
  above a hot key is a few accesses that land somewhere new in each window. It doesn't come while that
  traffic is moving down toward the key.
- It also comes late if scans keep cutting a tail's last few windows of keys. After eight windows of
  that, the key steps back past one scan's edge in each window, until it passes. That takes as long as
  there are different edges in the way, so a hundred reports that each start at their own key can take
  a hundred windows. Scans only stop it for good if no key behind the tail keeps passing, or if they
  leave the tail too little of the load to be named.

## Limiting the number of ranges

If each range costs you a shard, give `max_ranges`. A range whose split is due, but has no room, gets
the status `:at_limit`, which tells you that another shard would help.

```stet
fn stay_within_shards() {
  var splitter = Splitter<Int>.new(Options { busy_load: 100, quiet_load: 10, max_ranges: 4 })
  for _ in 0..30 {
    for key in 0..1000 { splitter.record(key) }
    splitter.end_window(1s)
    for proposal in splitter.proposals() { splitter.confirm(proposal) }
  }

  held = splitter.ranges().count(range => range.status == :at_limit)
  Console.print("{splitter.ranges().size} ranges, {held} held back")
}
```

This prints `4 ranges, 4 held back`.

- **Room.** While you have `max_ranges` ranges or more, no split is proposed, whether ordinary or a
  set-apart. Below that, each split that stands takes up room for one range, so you can still confirm
  them all. It keeps that room until it's confirmed, declined or outdated. If more are due than fit, the
  ranges with the highest loads in the last window go first, and on a tie the lowest keys.
- **The status** is decided afresh at the end of each window. A range with no split due has its usual
  status, including its obstacle.
- **Windows at the limit count** toward a split. So once you've confirmed a merge or declined a split,
  the room goes to a split at the end of the next window, if one is still due then.
- **Merges** are the same as without the option. None is proposed just to make room, and one makes no
  room until you confirm it.
- **You may start with more** ranges than the limit. They're all kept, and merges bring their number
  down as they go quiet.

## The far ends of the options

An ordinary split is judged by samples, and has to pass in every window. A full sample holds from half
of `sample_size` up to all of it. So a small sample, or a percentage that leaves no room for its error,
makes for mistakes. These counts are out of 200 seeds, at six times `busy_load`. "At once" is in the
first window that could propose a split, and "in ten" is in that one or the next nine. The hot key
and the tail each take 90% of their load.

| Options | Even traffic: split at once | split in ten | called a tail | Hot key: split in ten | Tail: split in ten |
|-|-|-|-|-|-|
| The defaults | 200 | 200 | 0 | 0 | 0 |
| `sample_size` 64 | 198 | 200 | 0 | 0 | 0 |
| `busy_windows` 30 | 200 | 200 | 0 | 0 | 0 |
| `sample_size` 64, `busy_windows` 30 | 196 | 199 | 0 | 0 | 0 |
| `min_relief_percent` 1 | 200 | 200 | 0 | 200 | 200 |
| `min_relief_percent` 45 | 111 | 199 | 0 | 0 | 0 |
| `min_relief_percent` 45, `sample_size` 64 | 34 | 170 | 0 | 0 | 0 |
| `min_relief_percent` 45, `sample_size` 1024 | 200 | 200 | 0 | 0 | 0 |

- Raise `sample_size` if `min_relief_percent` is above 40.
- Every window is another chance of a mistake. In 1,000 windows, that tail was split for none of 100
  seeds with the defaults, and 3 with `sample_size` 64.
- With a `min_relief_percent` of 1, a hot key or a tail is parted from the little other traffic that
  there is.
- With a `max_cut_percent` of 0, one sampled scan across a key rules that key out. At 100, a split
  still has to bring its relief.
- `sample_size` and the counts of windows have no upper limit, but a busy range's memory grows with
  `sample_size` times `busy_windows`. A sample takes an access once for each unit of its weight, so
  one heavy access can fill it.

## Cost

`record` is a binary search, and only copies the keys that it samples. `record_scan` takes time for
each range that it reaches, and `end_window`, `proposals` and `confirm` for each range that there is.
bench/main.stet measured these with weights of 1 and every range busy:

| Ranges | `record` | `end_window` | `confirm` |
|-|-|-|-|
| 1,000 of `Int` | 22 ns | 7 ms | 1 µs |
| 1,000 of `Text` | 150 ns | 40 ms | 8 µs |
| 50,000 of `Int` | 200 ns | 0.4 s | 60 µs |
| 50,000 of `Text` | 650 ns | 2.4 s | 110 µs |

A range keeps a sample of the open window, and up to `busy_windows` more while it's busy. For short
text keys that comes to about 23 KB for a busy range. A half whose split failed keeps twice as many,
and takes about twice as long to judge. Large weights fill even a quiet range's sample, which takes up
to about 25 µs for each range in each window.

With `set_apart_load`, a range that has a hot key or a tail also keeps exact totals for up to two keys,
or four if it has a slow tail. Its `record` then takes up to about twice as long, and copies each key
that's the window's nearest yet above the hot one.

A range that's `:at_limit` has its split chosen again in each window, which takes about as long as the
table shows for `end_window`.

## What's proved

These are proved for `Int` and `Text` keys, with any options and any calls. Loads here are exact: they
count every access and scan that you reported, and not just a sample.

- Every key is in exactly one range.
- Only `confirm` changes the boundaries, and it adds or removes just the one that was proposed.
- `confirm` accepts exactly the proposals that stand, and a refusal changes nothing. One that stands
  describes the ranges as they are now. One that was confirmed, declined or outdated never stands
  again.
- `proposals` lists exactly those that stand, and no two share a range. Confirming or declining one
  leaves the rest standing.
- An access or a scan is charged to just the ranges that it reaches. When a range shows a load, that's
  what it was charged in the last window, per second.
- No window shorter than `min_window` is judged. A call that comes too soon only adds its time, and
  the window is then judged on all of its traffic and time (up to the longest `Duration`, which is
  36,000 years).
- A merge only stands if, in each of the last `quiet_windows` windows, both ranges were quiet and the
  merged range wouldn't have been busy. Nor has it had enough traffic since to be busy in a window as
  long as the last.
- A split only stands if its range was busy in each of the last `busy_windows` windows. The key of an
  ordinary one meets both percentages in a sample of each. That sample holds only accesses that were
  reported to that range in that window. It has at least half of `sample_size`, or else one for each
  unit of weight.
- A set-apart only stands if `set_apart_load` is set and, in each of those windows, each side really
  had that load wholly its own, and the cut scans were within their limit.
- However the samples fell, each of those windows had a real access wholly on each side of the key. So
  there's no split, of either kind, of traffic that's all on one key, or that moves on to wholly higher
  or lower keys in every window.
- For the busy half of a split that failed, and while it stays busy, the three points above cover
  twice `busy_windows` windows. Declining a proposal doesn't change that.
- In the window that proposes a tail's set-apart, the side to move had less load wholly its own than
  the side that stays.
- A range is `:splittable` just when a split of it stands. If its status names a hot key, that key takes
  more than half of a sample of its last window.
- No call raises the number of ranges to more than `max_ranges`, and there's always room for all of the
  splits that stand.
- When a window ends, the limit only holds a split back if your ranges and the splits that stand come
  to `max_ranges` or more. Without the option, it holds none back. That the status `:at_limit` shows
  just those ranges is only tested.
- A range never holds more than `busy_windows + 1` samples, or `2 * busy_windows + 1` if it's such a
  half, or more than `sample_size` accesses in one. Its search for a set-apart weighs its traffic
  against four keys at most.
- `new`, `record_scan` and `end_window` fail just when the table of calls says, and a call that fails
  changes nothing.
- No call panics, except as listed below, or when memory runs out.

The proofs stop there. They'd all hold of a splitter that never proposed anything. Nor do they say that
a sample is fair, so an ordinary split's percentages and a hot key's share are proved of the samples,
and not of your real traffic. These are only tested, by examples and against a model that keeps every
access:

- A proposal is made whenever one is due and has room, and stands for as long as it's supported. The
  model only knows when a split is due if its windows were light enough to be sampled whole.
- A range is `:at_limit` just when its split is due and held back. Its windows still count, and the
  busiest ranges get room first.
- An ordinary split isn't proposed at a key that the traffic is about to leave behind.
- A set-apart comes in time, is at the right key, gives the right obstacle and side, and yields to an
  ordinary split that's due. A queue that's up to four windows behind gets none, and nor does a tail
  that has stopped. A slow tail gets one, and so does a tail among scans that stay where they are.
- The longer wait after a failed split stops a queue with a short backlog from being split again, and
  doesn't stop one with a long backlog.
- A new range, or one whose proposal was declined, waits for the full number of windows.
- The other statuses are right, and a range has a load once it has been watched for a whole window.
- Samples are fair, and the key that's chosen is close to the best. A sample is an estimate, so at the
  default size, traffic that's within about ten points of either percentage may be judged either way.
- Hot keys and tails among other traffic, and long scans, get no ordinary split. Each obstacle is
  given the right name, though a hot key or a tail with less than about 70% of the load is sometimes
  called `:unsettled`.
- Other types of key work, in a few examples.

These are checked at run time, and panic: an option or a weight that's out of range, a NaN passed to
`record`, `record_scan` or `range_of`, a range whose weight in one window reaches 2^63, and a
splitter's 2^63rd window.

`stet add` still counts some unproved guards and a loop, since it doesn't use the claims about
them. `must only panic explicitly` would take nearly all the guards off its count, but a program with
float keys then couldn't be released.
