# Notes

## Rules that must always hold
1. Every key is in exactly one range.
2. My boundaries change only when I confirm a proposal, and then only as it says. An outdated proposal
   is refused, and the refusal changes nothing.
3. No two proposals share a range, so I can confirm them all.
4. A merge is only proposed for ranges that have stayed quiet, and never if their combined load would
   call for a split.
5. A split is only proposed for a range that has stayed busy. After a split fails, its busy half, while
   it stays busy, is only split at a key that has divided its traffic for twice `busy_windows` windows
   in a row.
6. A proposed split really divides the traffic and cuts few scans. So one hot key or an advancing tail
   is reported, and not split, unless I've asked for it to be set apart from other traffic. Traffic
   that's all on one key, or only ever moves on, is never split, however slowly it moves.
7. A set-apart only stands if, in every window of its count, each side really had `set_apart_load`
   wholly its own, and the cut scans were within their limit. A tail's is only proposed while the tail
   is there, and never with that tail on the side that I'm told to move.
8. No split ever takes me above `max_ranges` ranges, and the limit only holds one back when there's no
   room for it. A split that stands keeps its room, so a range can be `:at_limit` while I'm still under
   the limit. If more are due than fit, the busiest ranges go first, and on a tie the lowest keys.
9. No window shorter than `min_window` is ever judged, and no traffic or time that I reported is lost
   by waiting.
10. What's kept for each range stays small, however much traffic I report, on however many keys.

## Other rules

### Windows and ranges
- A window counts as one, however far past `min_window` it runs. A long pause isn't a streak of quiet
  windows.
- A call of `end_window` that comes too soon leaves the loads, statuses, streaks and proposals as they were.
- A sample takes an access once for each unit of its weight, so one heavy access can fill it. A full one
  holds from half of `sample_size` up to all of it. Neither that nor a count of windows has an upper limit.
- A scan whose start equals its end counts as an access to that key.
- A range that a split or a merge makes has no history, and has to earn its own proposals. If the ranges
  that it replaces already had traffic in the open window, even one that `min_window` has kept open, it
  stays unmeasured for that window.
- Declining a proposal that's already outdated does nothing.

### Splits
- The key comes from the oldest sample of the count, and each scan that it cuts counts against it.
- A split that still works is kept, even if another key has become better, or the traffic has started
  to move past it.
- If a side's share has fallen from each window of the count to the next, it has to be able to fall as far
  again and still be `min_relief_percent`, or 25% if that's less. So with the defaults, traffic that's up to
  four windows deep is seldom split, and from eight it usually is.
- With a `max_cut_percent` of 100, a split still has to bring its relief.
- A hot key is named once it has most of the last window, and most of the recent samples together.
- In naming a tail, a scan that comes from below a range counts as staying where it is.

### Failed splits
- A scan that the split cuts counts for both halves. But the other half counts as empty if all that it has
  in the second window is such scans, and none were cut in the first.
- A set-apart is lopsided on purpose, so it has only failed if the half with less than a tenth also has
  less than `set_apart_load`.
- The count doubles for the busy half alone: in choosing and keeping a split of either kind, in its status,
  and in the samples that it keeps. Its busy windows so far count. Each half is judged for itself, so both
  wait if each has its turn with nearly all of the load, and both stay busy.
- That lasts until the half is split or has a window that isn't busy, even if I decline a proposal. The
  halves of a later split start at the usual count, so it's never more than double.

### Merges
- Neighbors are paired from the lowest keys up, and a merge that stands keeps its ranges. The boundaries
  that I started with can be merged away like any others.
- A scan that reaches two neighbors counts twice toward their combined load.
- To outdate a merge partway through a window, that window is taken to be as long as the last,
  whatever time has been reported for it so far.

### Set-aparts
- If no split stands and an ordinary one is due, that one is proposed. Until a set-apart is due, the status
  is as it would be without the option.
- A set-apart is confirmed, declined and merged away like any split. It stands while its key keeps passing,
  even if the obstacle has changed, and its `obstacle` and `side` stay as they were.
- A count only starts once its obstacle has been reported, or a slow tail has moved twice. It starts again
  if its key fails a window, if that obstacle changes or goes, or if a split of the range is outdated or
  declined.
- If a sample misses a narrow obstacle, the count goes on, as long as the key really has more than half of
  the load, or the tail is within the samples' error of being named. If that's just when the set-apart is
  due, it's proposed one window late, or two for a tail, with the obstacle that was reported before.
- If both of a hot key's set-aparts are due, the one at that key wins, and the other can follow later.
- The nearest key above a hot key is the nearest that I accessed, or began a scan at, in the window before
  its count. It's kept while it passes, even if a nearer one turns up. An access with a weight of 0 can be
  that key.

### Tails
- A tail's count starts again if it goes back behind its key. That's so if the side to move isn't the
  lighter one when the count is complete, or in a window that leaves a side under `set_apart_load`.
- A tail has to be there in the window that proposes its set-apart, or else that waits and the count goes
  on. By the exact weights, the side that stays has to have more load than the side to move, and more than
  half as much as in each of the two windows before. Nor may it have just lost load while the other side's
  more than doubled. By the samples, this window has to have moved on by more than a third as much as the
  one before did, or a slow tail's key has to have changed.
- After eight windows of being cut by scans, a tail's key steps back past one scan's edge in each window,
  until it passes. So a set-apart may be at the edge of a scan.
- A slow tail's status swings between `:hot_key` and `:unsettled`, or stays `:unsettled` if the count is
  long. Its count starts once it has moved the same way twice in a row. Its set-apart comes with the first
  move after more windows than that count have passed, and names `:advancing_tail`. If the key rests for
  long enough, it's set apart as a hot key first.
- A slow tail has gone if no key has most of the sample in three windows in a row.

### At the limit
- `:at_limit` is decided afresh at the end of each window, and a range with no split due has its usual
  status. Windows at the limit count toward a split. The busiest ranges are those with the highest loads in
  the last window.
- A merge makes no room until it's confirmed.
- A split that `max_ranges` holds back isn't a proposal, so it's never outdated. While an ordinary one
  is held back, a set-apart's count goes on if it has started, but none starts.
- A slow tail whose set-apart is held back is only `:at_limit` in the windows that it moves in.
- A split that's outdated gives up its room, even if its range has another that's due at once.
