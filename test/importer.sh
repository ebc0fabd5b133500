#!/bin/sh
# Releases a program that imports the package, with README.md's examples and with float keys.
#
# The claims don't hold of a NaN, so they can't be proved for floats. A `must` line, or a
# `proved require` on a `pub fn` of any module, makes each importer prove them for its own keys.
# That passes every other check here, and then stops the release of a program with float keys.
set -eu
package=$PWD
work=$(mktemp -d)
trap 'rm -rf "$work"' EXIT
cd "$work"
stet new app tool empty
cd app
stet add "$package" local/hotranges

sed -n '/^```stet$/,/^```$/p' "$package/README.md" | sed '/^```/d; s/^fn main/fn example/' >src/main.stet
cat >>src/main.stet <<'END'

fn main() {
  example()
  isolate_hot_key()
  stay_within_shards()
  var splitter = Splitter<(Text, F64)>.new(Options { busy_load: 100, quiet_load: 10 })
  for _ in 0..3 {
    splitter.record(("a", 0.5), weight: 500)
    splitter.record_scan(("b", 0.5), none, weight: 500)
    splitter.end_window(1s)
  }

  for proposal in splitter.proposals() { splitter.confirm(proposal) }
  for proposal in splitter.proposals() { splitter.decline(proposal) }
  start = splitter.range_of(("b", 1.0)).span.start else ("", 0.0)
  Console.print("{splitter.ranges().size} ranges, the last from {start.1}")
}
END

stet release
out/main >printed
diff - printed <<'END'
split at 502
hot_key(500): move the keys below 500
hot_key(500): move the keys above 501
4 ranges, 4 held back
2 ranges, the last from 0.5
END
