# Notes

## Rules that must always hold
1. Every key is in exactly one range.
2. My boundaries change only when I confirm a proposal, and then only as it says. An outdated proposal
   is refused, and the refusal changes nothing.
3. No two proposals share a range, so I can confirm them all.
4. A merge is only proposed for ranges that have stayed quiet, and never if their combined load would
   call for a split.
5. A split is only proposed for a range that has stayed busy. After a split fails, its busy half, while
   it stays busy, is only split at a key that has divided its traffic for twice `busy_windows` windows
   in a row.
6. A proposed split really divides the traffic and cuts few scans. So one hot key or an advancing tail
   is reported, and not split, unless I've asked for it to be set apart from other traffic. Traffic
   that's all on one key, or only ever moves on, is never split, however slowly it moves.
7. A set-apart only stands if, in every window of its count, each side really had `set_apart_load`
   wholly its own, and the cut scans were within their limit. A tail's is only proposed while the tail
   is there, and never with that tail on the side that I'm told to move.
8. No split ever takes me above `max_ranges` ranges, and the limit only holds one back when there's no
   room for it. A split that stands keeps its room, so a range can be `:at_limit` while I'm still under
   the limit. If more are due than fit, the busiest ranges go first, and on a tie the lowest keys.
9. No window shorter than `min_window` is ever judged, and no traffic or time that I reported is lost
   by waiting.
10. What's kept for each range stays small, however much traffic I report, on however many keys.

## Other rules

### Windows and ranges
- A window counts as one, however far past `min_window` it runs. A long pause isn't a streak of quiet
  windows.
- A scan whose start equals its end counts as an access to that key.
- A range that a split or a merge makes has no history, and has to earn its own proposals. If the ranges
  that it replaces already had traffic in the open window, even one that `min_window` has kept open, it
  stays unmeasured for that window.
- Declining a proposal that's already outdated does nothing.

### Splits
- A split that still works is kept, even if another key has become better, or the traffic has started
  to move past it.
- Traffic that moves on is split if the key looks set to bring relief for `busy_windows - 1` more
  windows. With the defaults, traffic that's up to four windows deep is seldom split, and from eight it
  usually is.
- Each half of a split is judged for itself, so both wait twice as long if each has its turn with
  nearly all of the load, and both stay busy.
- A hot key is named once it has most of the last window, and most of the recent samples together.
- In naming a tail, a scan that comes from below a range counts as staying where it is.

### Merges
- Neighbors are paired from the lowest keys up, and a merge that stands keeps its ranges. The boundaries
  that I started with can be merged away like any others.
- A scan that reaches two neighbors counts twice toward their combined load.
- To outdate a merge partway through a window, that window is taken to be as long as the last,
  whatever time has been reported for it so far.

### Set-aparts
- A count only starts once its obstacle has been reported, or a slow tail has moved twice. It starts
  again if that obstacle changes or goes, or a split of the range is outdated or declined. A tail's also
  starts again if the side to move isn't the lighter one when the count is complete, or in a window that
  leaves a side under `set_apart_load`.
- If a sample misses a narrow obstacle just when its set-apart is due, the deadline wins. It's proposed
  one window late, or two for a tail, with the obstacle that was reported before, provided that's still
  there.
- The nearest key above a hot key is that of the window before its count. It's kept while it passes,
  even if a nearer one turns up. An access with a weight of 0 can be that key.
- A slow tail has gone if no key has most of the sample in three windows in a row.

### At the limit
- A split that `max_ranges` holds back isn't a proposal, so it's never outdated. While an ordinary one
  is held back, a set-apart's count goes on if it has started, but none starts.
- A slow tail whose set-apart is held back is only `:at_limit` in the windows that it moves in.
- A split that's outdated gives up its room, even if its range has another that's due at once.
