# Reviews

## 2027-01-07, of 247c2b4

I called the package from a separate program. Below, keys are `Int`, `busy_load` is 100, `quiet_load`
is 10, windows last 1 s and are counted from 1, and weights are 1, unless a case says otherwise.

**Tried, and found nothing wrong:** keys at the ends of `Int`, infinities, signed zeros, empty text,
bytes, tuples and `Bool`; options and durations at their limits; 50,000 ranges with equal traffic, a
`sample_size` of a million, `busy_windows` 1,000 and the largest weights (no `end_window` took over
1.3 s); two hot keys; tails among other traffic; and 300 random runs of 200 windows, in which a
`max_ranges` that was never reached changed no answer, and one of 5 was never passed, nor held a split
back while there was room. The bugs came from queues, sliding traffic and tails that start over.

### Bugs, worst first

**1. A tail that jumps back is set apart at a key that's ahead of it, and I'm told to move the side
that has the tail.** NOTES.md knows of this, but says that it takes a change in the other traffic, and
that it's mended for a range that's `:at_limit`. Neither is so.

Both inputs set `set_apart_load` to 100. In each window, access the keys 0 to 99, then some keys from
9,000,000 up, and then the tail's next keys. The tail starts at 1,000,000, and starts over at 10,000.

- With no limit: 100 keys from 9,000,000. The tail takes 3,800 keys in windows 1 to 4, 4,000 in windows
  5 and 6, and 3,800 in window 7. It starts over in window 6.
- At the limit: `max_ranges` 3, the boundaries 10,000,000 and 20,000,000, and 600 keys from 9,000,000.
  The tail takes 3,300 keys in each of windows 1 to 10, and its range is `:at_limit` from window 6.
  Confirm the merge after window 10. In window 11 the tail starts over, and takes 1,400 keys.

Right answer: no set-apart yet, or one at a key that's behind the tail. README.md says that it's at a
key that the tail has passed, "which parts it from the keys behind it", and that `side` has the traffic
to move away.

What it did: it proposed a set-apart with `:advancing_tail` and `:below`, at 1,003,775 after window 7
of the first input, when the tail was at 17,800, and at 1,003,275 after window 11 of the second, when it
was at 11,400. So the tail is moved along with the keys 0 to 99, and isn't parted from them. Both go
wrong for all of the seeds 0 to 99. With the first input's tail taking a random 3,500 to 4,299 keys in
each window, it went wrong in 60 runs of 1,000.

**2. A steady queue that's four windows behind is split again and again, if a write costs more than a
read.** In window w, for each k from 1500(w - 1) to 1500w - 1, call `record(k, 2)` and then
`record(k + 6000, 3)`. Confirm every proposal at once, for 300 windows.

Right answer: one split at most, and then `:advancing_tail`. README.md says so of any "steady queue
that's up to four windows behind", with the defaults.

What it did: 80 splits, which left the busiest range with an average of 83% of the load. It hangs on
the seed: 0 to 7 gave 80, 1, 1, 1, 67, 80, 38 and 8. With weights of 1 and 2 they gave up to 13 splits,
with 98% or more of the load left in one range. A backlog of 5,700 gave up to 12. With equal weights,
or a backlog of 5,250, there was always just one. The rule for a failed split seems to be followed, so
it may be the promise that's wrong.

**3. Traffic that's six or seven windows deep is never split.** In window w, access each of the 3,000
keys from 500(w - 1) up, in order, or each of the 3,500.

Right answer: splits. NOTES.md says that traffic "up to four windows deep is seldom split, and from six
it usually is".

What it did: no proposal in 300 windows, for any of the seeds 0 to 7. Eight windows deep gets about 100
splits. With the keys drawn at random from the 3,000, there were one to three. Here too it may be the
words that are wrong.

### For the owner to decide

These follow the rules as they're written, but could hurt.

- **`:at_limit` doesn't always mean that another shard would help,** though README.md says so. In window
  w, access the 1,500 keys from 1500(w - 1) up, and each key 4,500 above those. With `max_ranges` 1 this
  queue is `:at_limit` from window 3 to window 200. Given room, its one split brings no relief, and only
  then is it called a tail.
- **That useless split can take the last shard for good.** Start that queue with a boundary at 0 and
  `max_ranges` 3, and also access the keys -1,000 to -1. After 100 windows the loads are 1,000
  (`:at_limit`), 0 and 3,000. The empty range has no quiet neighbor to merge with.
- **A split that's left unanswered keeps its room from a far busier range** (NOTES.md's first question).
  With `max_ranges` 3 and two ranges, one with a load of 200 was still `:splittable` after 100 windows,
  and one with 100,000 was still `:at_limit`.
- **A hot key that's read by a scan isn't recognized.** In each window, access the keys 0 to 999 and call
  `record_scan(500, 501, 4000)`. It's called `:long_scans`, though the scan covers one key, and with
  `set_apart_load` 100 nothing is proposed in 100 windows. `record(500, 4000)` gets a set-apart.
- **A hot key is never parted from a tail that's falling toward it,** as reversed timestamps do. In each
  window, call `record(500, 1500)` and access the next 1,000 keys down from 1,000,000. Nothing is
  proposed in 200 windows, with or without `set_apart_load`, though any key between them would divide
  the load 60 to 40. With every key negated, it's split after window 3. Two tails that are far apart
  and moving toward each other are never split either, and are called `:unsettled`.
- **With a large `busy_windows`, a narrow tail is seldom named,** and its set-apart can't start until it
  is. A tail with 60% of the load, at random among other traffic on both sides, was named in 75% of
  windows with the default, 28% with `busy_windows` 10, and under 1% with 30. At 70% of the load, that
  was 98%, 89% and 68%.
- **After a long window, a surge doesn't outdate a merge.** Earn one with nine empty windows of 1 s and
  one of an hour. It still stands after 300,000 accesses to its two ranges in the next.

## 2027-01-07, a second review, of 9482685

I called the package from a separate program, and looked where the review above didn't. Its conventions
hold here too. "The tail" accesses the 2,700 keys from 10,000 + 2700(w - 1) up in window w.

**Tried, and found nothing wrong:** 18 kinds of key, among them records, times, decimals, nested lists
and texts of 100 KB, which all gave the same boundaries and merged back to one range; over 4,000 random
steady mixes of accesses and scans, in which no clear split was missed, and none was proposed that was
over ten points outside a percentage; 5,108 such mixes with a hot key whose set-apart passes, none of
which missed its deadline; and confirming a queue's split partway through a window. The bugs came from
tails that meet scans, that stop, or that are a few windows deep.

### Bugs, worst first

Bugs 1 to 3 set `set_apart_load` to 100.

**1. A scan that stays where it is can stop a tail's set-apart for good, though a key that the tail has
passed isn't cut at all.** Either input shows it.

- Run the tail alone for 20 windows. From window 21, also access the keys 0 to 299, and call
  `record_scan(30_000, none, 200)`, as a report on everything since a fixed time would.
- From window 1, run the tail, access the keys 0 to 299, and call `record_scan(10_000, 20_000, 200)`.
  Also scan the tail's last four windows of keys, up to its head, with a weight of 200.

Right answer: a set-apart. In the first input, 30,000 passes every window from 21, with 300 below it,
2,900 above and nothing cut. In the second, 20,000 does from window 8. README.md allows that it "may
come late" if scans keep cutting the tail's latest keys, but not that it never comes.

What it did: no proposal in 1,000 windows, for any of the seeds 0 to 99, and the range ended as
`:unsplittable(:advancing_tail)`. Without its scan, the first input gets a set-apart after window 23. A
splitter that only starts at window 11 of the second gets one after window 17.

**2. A tail that has stopped is still set apart.** In each window, access the keys 0 to 99, then the 600
keys from 9,000,000 up. Run the tail after them in windows 1 to 5 only.

Right answer: no proposal after window 6, which has no tail. NOTES.md says that a count starts again if
the obstacle goes, and that even the deadline only wins "provided that's still there".

What it did: after window 6 it proposed a set-apart at 12,681, with `:advancing_tail` and `:below`. That
spends a shard on 14% of the load, in traffic that an ordinary split could halve. It proposed one for
all of the seeds 0 to 99.

It happens at the limit too, for all of those seeds. Take `max_ranges` 3, the boundaries 10,000,000 and
20,000,000, and 300 keys on each side. Stop the tail after window 10, and confirm the merge. Window 11
gives the last shard to a set-apart for `:advancing_tail`, though that key does divide what's left.

**3. The set-apart of a steady tail that's three windows deep can miss its deadline by dozens of
windows.** In window w, list the keys 0 to 199, the 600 from 10,000 + 200(w - 1) up, and the 200 from
9,000,000 up. Shuffle them with one `random.new(seed + 7)` for the whole run, and access each.

Right answer: a proposal at most five windows after the tail is first reported, as README.md promises
of steady traffic. The key 10,000 passes every window.

What it did: with `seed` 12, it reported the tail after window 4, and proposed nothing until the
set-apart after window 33. Of the seeds 0 to 99, ten were late, and the longest wait was 54 windows.
This tail is near the edge of what's named, so it may be the promise that's wrong.

**4. Bug 2 of the review above doesn't need unequal weights.** Its queue, with both weights 1, is split
more than once for 16 of the seeds 0 to 99, and 87 times in 300 windows for `seed` 10. If the consumer
instead reads each window's keys by one scan with a weight of 1,500, at the window's end, that's 94
seeds, and 100 splits for the default one. The right answer is still one split at most.

### For the owner to decide

These follow the rules as they're written, but could hurt.

- **A tail whose key only moves every two to four windows is never set apart,** as with timestamps in
  seconds and windows of 250 to 500 ms. In window w, access the keys 0 to 299, and call
  `record(10_000 + w / 2, 2700)`. With `set_apart_load` 100, nothing is proposed in 200 windows, and the
  status swings between `:hot_key` and `:unsettled`. The same goes for `w / 3` and `w / 4`, but `w` and
  `w / 5` get a set-apart by window 9.
- **A caller that takes one window to decide is offered a useless split of a queue in every window.**
  In window w, access the 1,500 keys from 1500(w - 1) up, and each key 4,500 above those. Confirm each
  proposal a window later, if it stands. In 200 windows there were 197 proposals, none of which could
  be confirmed, and the range was called a tail in just one.
- **A queue with two consumers is often not called a tail.** With them two and four windows behind, it
  was in 29% of windows 101 to 200, over 20 seeds.
- **Declining slowly can block a wanted merge for good.** Take the boundaries 10, 20 and 30, and
  `quiet_windows` 3. Call `record(25, 50)` in windows 1 and 2, and nothing after. Decline the merges at
  10 and 30 two windows after each is proposed. The merge at 20 isn't proposed in 500 windows. With the
  default count, it takes nine windows of that traffic, and a wait of nine.
- **A late timer outdates a merge of ranges that stayed quiet,** though README.md says that a timer which
  catches up does no harm. Earn one with a load of 9 on each side, and then let one window last 6 s at
  that load. Both ranges are `:quiet`, and the merge is refused.
- **Confirming every proposal takes time that grows with the square of the number of ranges.** One round
  of merges of quiet `Text` ranges took 1 s for 50,000, 21 s for 200,000 and 89 s for 400,000. README.md
  gives the cost of one `confirm`, and there's no call that confirms many.
