import ./traffic { Access }

const defaults = Options { busy_load: 1, quiet_load: 0 }

// One access to each key from `low` up to `high`.
fn points(low: Int, high: Int) -> List<Access<Int>> {
  List.filled_by(high - low, offset => :point(low + offset))
}

fn repeated(count: Size, key: Int) -> List<Access<Int>> { List.filled(count, :point(key)) }

fn scans(count: Size, start: Int?, end: Int?) -> List<Access<Int>> {
  List.filled(count, :scan(Span { start, end }))
}

fn chosen(windows: [List<Access<Int>>], options: Options = defaults) -> Int? {
  all_keys = Span<Int> { start: none, end: none }
  choose(windows.map(accesses => Traffic.of(accesses)), all_keys, options)
}

test "the split is at the middle of the traffic, and not of the keys" {
  expect chosen([points(0, 100)]) == 50
  expect chosen([points(0, 80) + points(5000, 5020)]) == 50
}

test "two hot keys are parted" { expect chosen([repeated(60, 7) + repeated(40, 8)]) == 8 }

test "a split gives up a little balance to spare some scans" {
  expect chosen([points(0, 90) + scans(10, 42, 53)]) == 42
}

test "scans alone are split where one ends and the next starts" {
  expect chosen([scans(50, none, 10) + scans(50, 10, none)]) == 10
}

test "a scan's end is tried when no start works in every window" {
  expect chosen([scans(50, none, 10) + repeated(50, 20), scans(50, none, 10) + repeated(50, 15)])
    == 10
}

test "a split has to take a set share of the load off the busier side" {
  expect chosen([repeated(75, 0) + points(1, 26)]) == 1
  expect chosen([repeated(76, 0) + points(1, 25)]) is none
  expect chosen([repeated(76, 0) + points(1, 25)], Options { ..defaults, min_relief_percent: 24 })
    == 1
}

test "a split may only cut a set share of the load" {
  expect chosen([points(0, 75) + scans(25, none, none)]) is not none
  expect chosen([points(0, 74) + scans(26, none, none)]) is none
  expect chosen([points(0, 74) + scans(26, none, none)], Options {
    ..defaults,
    max_cut_percent: 26,
  }) == 37
}

test "no key divides a tail" {
  expect chosen([points(0, 100), points(100, 200)]) is none
  expect chosen([points(100, 200), points(0, 100)]) is none
}

test "two tails are parted ahead of the busier one, and not just behind its head" {
  windows = [0, 60, 120].map(done => points(done, done + 60) + points(1000 + done, 1040 + done))
  expect chosen(windows) == 1000
}
