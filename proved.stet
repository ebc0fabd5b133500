// This file is only here for its proofs. Generic code is proved for the types that it's used with,
// so it makes every call with both numbers and text as the keys.

import ./hotranges { Options, Range, Splitter }

pub fn use_with_int(options: Options, keys: [Int], elapsed: Duration) -> List<Range<Int>> {
  use_every_call(options, keys, elapsed)
}

pub fn use_with_text(options: Options, keys: [Text], elapsed: Duration) -> List<Range<Text>> {
  use_every_call(options, keys, elapsed)
}

fn use_every_call<K: Ordered + Copy + Owned>(
  options: Options,
  keys: [K],
  elapsed: Duration,
) -> List<Range<K>> {
  var splitter = Splitter<K>.new(options, keys)
  for key in keys { splitter.record(key) }
  splitter.record_scan(keys.first(), keys.last())
  splitter.end_window(elapsed)
  if splitter.proposals().first() is some(proposal) { splitter.decline(proposal) }
  confirm_all(edit splitter)
  splitter.ranges() + splitter.boundaries().map(key => splitter.range_of(key))
}

fn confirm_all<K: Ordered + Copy + Owned>(edit splitter: Splitter<K>) {
  // Confirming some of the listed proposals never outdates the rest.
  claim succeeds

  proposals = splitter.proposals()
  for index, proposal in proposals {
    invariant every later in index..proposals.size { splitter.stands(proposals[later]) }

    splitter.confirm(proposal)
  }
}
