# hotranges

This Stet package is for a store or a work queue that divides ordered keys into ranges, and has hot
spots that move around. You report the accesses and scans, and it proposes splitting the ranges that
stay busy and merging the ones that stay quiet. It picks split points that really divide the traffic.
Where a split would be useless, as with one hot key or an ever-advancing tail, it tells you so instead.

It only gives advice. A boundary never moves until you confirm a proposal, and moving your data is up
to you. It doesn't read the clock or use any other port.

## Getting started

Make a program and add the package to it, where DIR is this folder:

```sh
stet new app tool empty
cd app
stet add DIR local/hotranges
```

Put this in src/main.stet:

```stet
import local/hotranges { Options, Splitter }

fn main() {
  var splitter = Splitter<Int>.new(Options { busy_load: 100, quiet_load: 10 })
  for _ in 0..3 {
    for request in 0..5000 { splitter.record(request % 1000) }
    splitter.record_scan(200, 250, weight: 50)

    // A real program does the rest on a timer, with the time that has really passed.
    splitter.end_window(10s)
    for proposal in splitter.proposals() {
      splitter.confirm(proposal)
      Console.print("{proposal.action} at {proposal.at}")
    }
  }
}
```

Then `stet run` prints `split at 502`. The keys 0 to 999 had about 500 accesses a second, which is over
`busy_load`, for three windows in a row. A window is the time between two calls of `end_window`.

Confirm a proposal first and move your data second, since one that has waited may be refused. For a
longer example, `stet run demo/main.stet` in this folder follows a hot spot around a store with text keys.

## Calls

| Call | What it does |
|-|-|
| `Splitter<K>.new(options, boundaries = [])` | Starts with one range, or with those that you already have. Fails with `BoundaryOutOfOrder` unless the boundaries rise. |
| `record(key, weight = 1)` | Reports an access. A weight is a cost in a unit of your choice, from 0 to 2^32 - 1. |
| `record_scan(start, end, weight = 1)` | Reports a scan, which adds its whole weight to each range that it reaches. Fails with `BackwardScan` if `end` is before `start`. |
| `end_window(elapsed)` | Adds `elapsed` to the open window's time. If that has reached `min_window`, judges the window's traffic and opens a new one. Fails with `NoTimePassed` unless `elapsed` is positive. |
| `proposals()` | Lists the splits and merges that stand. No two share a range, so you can confirm them all. |
| `confirm(proposal)` | Changes the boundaries, or fails with `Outdated`. `stands(proposal)` says which it would do. |
| `decline(proposal)` | Withdraws a proposal until it's earned again. Decline a merge that you'll never want, so that its ranges can merge with their other neighbors. |
| `ranges()`, `range_of(key)`, `boundaries()` | Return the ranges, with each one's `span`, `load` and `status`, or just the keys between them. |

Ranges and scans include their start and not their end, and `none` means no limit. A key can be of
any type that has `<` and can be copied, such as `Int`, `Text`, `List<u8>`, `F64` or a tuple. A
Splitter is a plain value, so tasks that share one need to keep it in a shared type of their own.

| Option | Default | Meaning |
|-|-|-|
| `busy_load` | | A range is busy at this weight per second or more. |
| `quiet_load` | | A range is quiet below this, which can't be above `busy_load`. 0 turns merging off. |
| `busy_windows` | 3 | The busy windows in a row that a split takes. At least 3. |
| `quiet_windows` | 10 | The quiet windows in a row that a merge takes. At least 2. |
| `min_window` | 100 ms | A window stays open until it has lasted this long. Zero or more. |
| `min_relief_percent` | 25 | The share of the load that a split has to take off the busier side, from 1 to 45. |
| `max_cut_percent` | 25 | The share of the load that may be scans which the split cuts. |
| `set_apart_load` | none | If it's set, a hot key or a tail is set apart from other traffic of at least this weight per second. At least 1. |
| `max_ranges` | none | If it's set, no split is proposed that could take you above this many ranges. At least 1. |
| `sample_size` | 128 | The most accesses that are kept from one window of one range. At least 64. |
| `seed` | 0 | Seeds the sampling. The same calls always give the same proposals. |

## How it decides

**A window** ends at the first call of `end_window` that brings its time to `min_window`. An earlier
call only adds its time, so a burst of calls from a timer that's catching up isn't taken for a run of
quiet windows. Always pass the time that has really gone by.

**A split** needs a range that was busy in each of the last `busy_windows` windows, and a key that meets
`min_relief_percent` and `max_cut_percent` in a sample of each. The traffic mustn't be about to leave
that key behind. Of the keys that pass, it picks the one that best balances the load and spares the
scans. If there's none, the range's status is `:unsplittable(obstacle)`:

| Obstacle | Meaning |
|-|-|
| `:hot_key(key)` | That key takes more than half of the load. |
| `:advancing_tail` | Most of the traffic moves on to higher keys of the range in every window, or to lower ones. |
| `:long_scans` | Scans run across every key that could balance the load. |
| `:unsettled` | Anything else, such as a hot spot that jumps around. |

The other statuses are `:unmeasured`, `:quiet`, `:normal`, `:busy`, `:splittable` for a range whose split
is proposed, and `:at_limit` for one whose split is held back by `max_ranges`.

**A split has failed** if, in either of the first two windows that measure its halves, one half is busy
and the other has less than a tenth of their load. The busy half then needs twice `busy_windows` windows
for its next split, for as long as it stays busy.

**A merge** needs two neighbors that, in each of the last `quiet_windows` windows, were both quiet and
wouldn't have been busy as one.

**A proposal stands** until you confirm or decline it, or a window ends that no longer supports it. A
merge is also outdated at once if its ranges get a busy window's worth of traffic.

NOTES.md has the finer points of these rules, and of the two options below.

## Setting a hot key or a tail apart

The other keys of a range suffer along with its hot key or its tail, and may be too small a share of
the load for an ordinary split. With `set_apart_load`, such a range can get a **set-apart**, which is a
split that lets you move that traffic away.

```stet
fn isolate_hot_key() {
  var splitter = Splitter<Int>.new(Options { busy_load: 100, quiet_load: 10, set_apart_load: 100 })
  for _ in 0..20 {
    splitter.record(500, weight: 4000)
    for key in 0..1000 { splitter.record(key) }
    splitter.end_window(1s)
    for proposal in splitter.proposals() {
      splitter.confirm(proposal)
      if proposal.set_apart is some(why) {
        Console.print("{why.obstacle}: move the keys {why.side} {proposal.at}")
      }
    }
  }
}
```

This prints `hot_key(500): move the keys below 500`, and then `hot_key(500): move the keys above 501`.
A proposal's `set_apart` gives the `obstacle`, and the `side` of the boundary that has the traffic to
move away. The boundary's own key is above it. For any other proposal, `set_apart` is none.

A hot key is split off at that key, or at the nearest one above it that you use. A tail, rising or
falling, is split off at a key that it has already passed. So is a slow tail, which is one heavy key that
only moves on every few windows.

`min_relief_percent` doesn't apply. Instead, in each of the last `busy_windows` windows, the traffic
wholly on each side of the key has to come to `set_apart_load`. The scans that it cuts may be at most
`max_cut_percent` of what the lighter half would have served, counting those scans. This goes by the
exact weights, and not by samples. With steady traffic, the proposal comes at most `busy_windows + 2`
windows after the obstacle is first reported, with the exceptions under Limits.

## Limiting the number of ranges

If each range costs you a shard, give `max_ranges`. A range whose split is due, but has no room, gets
the status `:at_limit`.

```stet
fn stay_within_shards() {
  var splitter = Splitter<Int>.new(Options { busy_load: 100, quiet_load: 10, max_ranges: 4 })
  for _ in 0..30 {
    for key in 0..1000 { splitter.record(key) }
    splitter.end_window(1s)
    for proposal in splitter.proposals() { splitter.confirm(proposal) }
  }

  held = splitter.ranges().count(range => range.status == :at_limit)
  Console.print("{splitter.ranges().size} ranges, {held} held back")
}
```

This prints `4 ranges, 4 held back`.

Each split that stands takes up room for one range, so you can always confirm them all. If more are due
than fit, the busiest ranges go first. Once you've confirmed a merge or declined a split, its room goes to
a split that's due at the end of the next window. No merge is proposed just to make room. You may start
with more ranges than the limit, and merges then bring their number down as they go quiet.

## Limits

The figures here are for the default options.

**Queues and drifting traffic.** The package can compare keys, but can't measure the distance between
them, so it only learns that a split is useless by trying it.

- Traffic that drifts gets splits that help until it has moved past them, which may be a window or two.
- A queue gets one useless split, and another whenever it has stopped being busy. If it's steady, alone
  and up to three and a half windows behind, it's then called a tail, though right at that backlog a
  sample's error can rarely bring a second split. Up to four and a half, it may be split once or again and
  again for little relief, depending on the weights and the seed. Beyond that, it's split every few windows.
- A scan that a split cuts counts as load on both halves, which can keep a useless split from failing. A
  queue that's three windows behind is split once in 100 windows if scans of everything add a tenth to its
  load, but 33 times if they add a sixth.
- If you take a window to answer, a queue may be offered a split in every window, each outdated in turn.
- A queue with two consumers is often not called a tail.
- A half whose split failed waits twice as long, even if its traffic has since settled.

**`max_ranges`.**

- `:at_limit` doesn't always mean that another shard would help. A queue that's three windows behind stays
  `:at_limit`, though its split would bring no relief. Given room, that split can take your last shard for
  good, if its empty half has no quiet neighbor to merge with.
- A split that you leave unanswered keeps its room, even from a far busier range.

**Merges.** A surge is measured against the length of the last window.

- So a late timer can outdate a merge of ranges that stayed quiet. With a load of 9 on each side and a
  `busy_load` of 100, a window of 6 s after windows of 1 s does that.
- After a very long window, it takes a very large surge to outdate a merge before the next one ends.
- If you're slow to decline the merges that you don't want, they can keep a wanted one between them from
  ever being proposed.

**Set-aparts.**

- A key that's read by a scan, even a scan of just that key, is called `:long_scans` and isn't set apart.
- Traffic ahead of a tail isn't parted from it, nor is a hot key from traffic that's falling toward it.
  Two tails that move toward each other aren't split at all.
- A queue with no other traffic gets no set-apart if it's up to four windows behind, or `busy_windows` if
  that's more. Readers that trail a tail may cross the new boundary soon after a set-apart.
- A set-apart may come late if the traffic above a hot key is a few accesses that land somewhere new in
  each window. A tail that's barely named, such as one with 60% of the load that's three windows deep, may
  be dozens of windows late. With a large `busy_windows`, such a tail is seldom named at all.
- It's also late if scans keep cutting a tail's latest keys: by eight windows, and then one for each edge
  of a scan that's in the way. It never comes if no key behind the tail keeps passing, or if the scans
  leave the tail too little of the load to be named.
- A tail is judged by a whole window, so it may still be set apart at the end of one that it stopped or
  started over very late in, or in which the traffic ahead of it took its place. A narrow one may be just
  after it has come to rest. A hot key that jumps the same way three times can be taken for a slow tail.

**Samples.** An ordinary split is judged by samples, and every window is another chance of a mistake.
tests/extremes.tests counts how often they mislead at the far ends of the options.

- Traffic that's within about ten points of either percentage may be judged either way. A hot key or a
  tail with less than about 70% of the load is sometimes called `:unsettled`.
- With a `sample_size` of 64, a good split is sometimes late, and in a long run a tail is occasionally split.
- Raise `sample_size` if `min_relief_percent` is above 40, or even traffic will wait for its split. If
  `min_relief_percent` is very low, a hot key or a tail is parted from what little other traffic there is.
- With a `max_cut_percent` of 0, one sampled scan across a key rules that key out.

**Many ranges.** Each `confirm` takes time for every range, so confirming all proposals grows with the
square of their number. One round of merges of `Text` ranges took 1 s for 50,000, and 21 s for 200,000.

## Cost

`record` is a binary search. `record_scan` takes time for each range that it reaches, and `end_window`,
`proposals` and `confirm` for each range that there is. bench/main.stet measured these with weights of 1
and every range busy:

| Ranges | `record` | `end_window` | `confirm` |
|-|-|-|-|
| 1,000 of `Int` | 22 ns | 7 ms | 1 µs |
| 1,000 of `Text` | 150 ns | 40 ms | 8 µs |
| 50,000 of `Int` | 200 ns | 0.4 s | 60 µs |
| 50,000 of `Text` | 650 ns | 2.4 s | 110 µs |

A busy range's memory grows with `sample_size` times `busy_windows`, and comes to about 23 KB for short
text keys. A half whose split failed takes about twice the memory and time, and `record` takes up to about
twice as long for a range that's being searched for a set-apart. Large weights fill even a quiet range's
sample, which takes up to about 25 µs for each range in each window.

## What's proved, and what's only tested

These are proved for `Int` and `Text` keys, with any options and any calls. A load here counts every access
and scan that you reported, and not just a sample.

- Every key is in exactly one range.
- Only `confirm` changes the boundaries, and it adds or removes just the one that was proposed.
- `confirm` accepts exactly the proposals that stand, which describe the ranges as they are now. One that
  was confirmed, declined or outdated never stands again.
- `proposals` lists exactly those that stand, and no two share a range. Confirming or declining one
  leaves the rest standing.
- An access or a scan is charged to just the ranges that it reaches. When a range shows a load, that's
  what it was charged in the last window, per second.
- No window shorter than `min_window` is judged, and waiting loses none of its traffic or time, up to the
  longest `Duration`.
- A merge only stands if, in each of the last `quiet_windows` windows, both ranges were quiet and the
  merged range wouldn't have been busy. Nor has it had enough traffic since to be busy in a window as
  long as the last.
- A split only stands if its range was busy in each of the last `busy_windows` windows, or twice as many
  for the busy half of a failed split. Each of those windows had a real access wholly on each side of the
  key. So traffic that's all on one key, or that moves on to wholly new keys in the same direction in every
  window, is never split.
- The key of an ordinary split meets both percentages in a sample of each of those windows. That sample
  holds only accesses that were reported to that range in that window. It has at least half of
  `sample_size`, or else one for each unit of weight.
- A set-apart only stands if `set_apart_load` is set and, in each of those windows, each side really had
  that load wholly its own, and the cut scans were within their limit. In the window that proposes a
  tail's, the side to move had less load wholly its own than the side that stays.
- A range is `:splittable` just when a split of it stands. If its status names a hot key, that key takes
  more than half of a sample of its last window.
- No call raises the number of ranges above `max_ranges`, and there's always room for all of the splits
  that stand. When a window ends, a split is only held back if there's no room for it.
- A range keeps at most `busy_windows + 1` samples, or `2 * busy_windows + 1` after a failed split, with
  at most `sample_size` accesses in each. It weighs its traffic against four keys at most.
- `new`, `record_scan`, `end_window` and `confirm` fail just when the table of calls says, and a call that
  fails changes nothing.
- No call panics, except as listed below, or when memory runs out.

Those would all hold of a splitter that never proposed anything, and they don't say that a sample is fair.
So these are only tested, by examples and against a model that keeps every access:

- A proposal is made whenever one is due and has room, and stands for as long as it's supported. The
  model only knows when a split is due if its windows were light enough to be sampled whole.
- A new range, or one whose proposal was declined, waits for the full number of windows.
- Samples are fair. A split's key is close to the best, and isn't one that the traffic is about to leave.
- Hot keys and tails among other traffic, and long scans, get no ordinary split, and are given the right
  names. Queues are split as Limits says.
- A set-apart comes in time, is at the right key, gives the right obstacle and side, and yields to an
  ordinary split that's due. A slow tail gets one, and a tail that has stopped doesn't.
- A range is `:at_limit` just when its split is due and held back, and the busiest ranges get room first.
- The other statuses are right, and a range has a load once it has been watched for a whole window.
- Other types of key work, in a few examples.

These mistakes are checked at run time, and panic: an option or a weight that's out of range, and a NaN
passed to `record`, `record_scan` or `range_of`. So do a range whose weight in one window reaches 2^63, and
a splitter's 2^63rd window. `stet add` also counts some unproved guards and a loop, since it doesn't use the
claims about them.

## Working on the package

`stet test --scripts` runs the tests and the examples above, and `stet prove` checks the claims.

| To read about | Open |
|-|-|
| The calls, and what they promise | hotranges.stet, and its parts promises.stet and internals.stet |
| What a window does to one range | watch.stet, and then split_point.stet, diagnosis.stet and trial.stet |
| Set-aparts | search.stet, and then hot_key.stet, tail.stet and probe.stet |
| Merges, and `max_ranges` | neighbors.stet and limit.stet |
| What only the proofs use | history.stet, origins.stet and proofs/invariants.stet |
| The tests | tests/, whose shared traffic is in workloads.tests, and whose model is in model/ |
