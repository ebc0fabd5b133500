const settings = Options { busy_load: 100, quiet_load: 10, set_apart_load: 100 }

test "a probe weighs each access on the side that has all of its keys" {
  var probe = Probe<Int>.new(5, :below)
  probe.record(4, 1)
  probe.record_scan(Span { start: none, end: 5 }, 2)
  probe.record(5, 10)
  probe.record_scan(Span { start: 5, end: none }, 20)
  probe.record_scan(Span { start: 4, end: 6 }, 100)
  probe.record_scan(Span { start: none, end: none }, 200)
  expect probe.open == Division { left: 3, right: 30, cut: 300 }
}

test "each side needs the load, and the lighter one limits the cuts" {
  (lighter, cut, elapsed, verdict): (Int, Int, Duration, Verdict) = each(
    (100, 0, 1s, :passed),
    (99, 0, 1s, :too_light),
    (99, 1, 1s, :too_light),
    (100, 0, 1s + 1us, :too_light),
    (10, 0, 100ms, :passed),
    (102, 34, 1s, :passed),
    (101, 34, 1s, :cuts_too_much),
  )

  heavier = each(4000, Int.max_value())
  expect judge(Division { left: lighter, right: heavier, cut }, elapsed, settings) == verdict
  expect judge(Division { left: heavier, right: lighter, cut }, elapsed, settings) == verdict
}

test "a window that fails starts the count again" {
  var probe = Probe<Int>.new(5, :below), counts = List<Int>()
  for below in [100, 100, 99, 100, 100, 100, 100, 100] {
    probe.record(4, below)
    probe.record(5, 4000)
    probe.end_window(1s, 3, settings)
    counts.push(probe.passes)
  }

  expect counts == [1, 2, 0, 1, 2, 3, 4, 4]
}
