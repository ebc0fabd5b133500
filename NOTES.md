# Notes

## Open questions
- Should a scan that a split cuts ever count as load that went to its other half? It brings no relief,
  but it can keep a useless split from failing. A queue that's three windows behind, along with scans of
  everything that are a seventh of the load, is split 33 times in 100 windows. For now such scans count,
  as your rule for a failed split says, unless they're new in the second window and all that half has.

## Rules that must always hold
1. Every key is in exactly one range.
2. My boundaries change only when I confirm a proposal, and then only as it says.
3. An outdated proposal is refused, and the refusal changes nothing.
4. I'm never told to merge ranges whose combined load would call for a split.
5. A split is only proposed for a range that has stayed busy, and a merge for ranges that have
   stayed quiet.
6. A proposed split really divides the traffic and cuts few scans. So one hot key or an advancing
   tail is reported, and not split, unless I've asked for it to be set apart from other traffic.
7. What's kept for each range stays small, however much traffic I report, on however many keys.
8. No two proposals share a range, so I can confirm them all.
9. No window shorter than `min_window` is ever judged, and no traffic or time that I reported is lost
   by waiting.
10. After a split fails, its busy half, while it stays busy, is only split at a key that has divided
    its traffic for twice `busy_windows` windows in a row.
11. A set-apart only stands if, in every window of its count, each side really had `set_apart_load`
    wholly its own, and the cut scans were within their limit.
12. Traffic that's all on one key, or only ever moves on, is never split, however slowly it moves.
13. No split ever takes me above `max_ranges` ranges.
14. The limit only holds a split back when there's no room for it, counting the splits that stand.
15. A split that stands keeps its room, so a range can be `:at_limit` while I'm still under the limit.
    If more splits are due than fit, the busiest ranges go first, and on a tie the lowest keys.
16. A tail's set-apart is only proposed while the tail is there, and never with that tail on the side
    that I'm told to move.

## Other rules
- A range that a split or a merge makes has no history, and has to earn its own proposals.
- If the ranges that it replaces already had traffic in the open window, it stays unmeasured for that
  window. That includes a window that `min_window` has kept open.
- Each half of a split is judged for itself, so both wait twice as long if each has its turn with
  nearly all of the load, and both stay busy.
- A window counts as one, however far past `min_window` it runs. A long pause isn't a streak of quiet
  windows.
- A split that still works is kept, even if another key has become better, or the traffic has started
  to move past it.
- A proposal doesn't expire with time alone, so a caller may take several windows to decide.
- A slow tail is split if the key looks set to bring relief for `busy_windows - 1` more windows. With
  the defaults, traffic that's up to four windows deep is seldom split, and from six it usually is.
- A hot key or a tail that takes most of a range's traffic is only split from the rest if that brings
  `min_relief_percent`, or as a set-apart. Otherwise it's reported, even if the rest is heavy.
- If a sample misses a narrow obstacle just when its set-apart is due, the deadline wins. It's proposed
  one window late, or two for a tail, with the obstacle that was reported before, provided that's still
  there.
- A set-apart's count only starts once its obstacle has been reported, or a slow tail has moved twice. It
  starts again if that obstacle changes or goes, or a split of the range is outdated or declined.
- A slow tail has gone if no key has most of the sample in three windows in a row. If `max_ranges` holds
  its set-apart back, it's only `:at_limit` in the windows that it moves in.
- A split that `max_ranges` holds back isn't a proposal, so it's never outdated. While an ordinary one
  is held back, a set-apart's count goes on if it has started, but none starts.
- A tail's count starts again if the side to move isn't the lighter one when the count is complete, or
  in a window that leaves a side under `set_apart_load`.
- A split that's outdated gives up its room, even if its range has another that's due at once.
- The nearest key above a hot key is that of the window before its count. It's kept while it passes,
  even if a nearer one turns up. An access with a weight of 0 can be that key.
- Neighbors are paired for merging from the lowest keys up, and a merge that stands keeps its ranges.
- A scan that reaches two neighbors counts twice toward their combined load.
- To outdate a merge partway through a window, that window is taken to be as long as the last,
  whatever time has been reported for it so far.
- In naming a tail, a scan that comes from below a range counts as staying where it is.
- A hot key is named once it has most of the last window, and most of the recent samples together.
- A scan whose start equals its end counts as an access to that key.
- Declining a proposal that's already outdated does nothing.
- The boundaries that you start with can be merged away like any others.
