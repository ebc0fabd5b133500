test "a split agrees with trying each key of each access" (pairs: List<(u8, u8)>) {
  // With few keys, an access often starts or ends exactly at the split. 0 and 7 mean no limit.
  spans = pairs.map(((a, b)) => (Int(min(a % 8, b % 8)), Int(max(a % 8, b % 8))))
  traffic = Traffic<Int>.of(spans.map(((low, high)) => if low == high {
    :point(low)
  } else {
    :scan(Span {
      start: if low == 0 { none } else { low },
      end: if high == 7 { none } else { high },
    })
  }))

  for at in 1..7 {
    var expected = Division { left: 0, right: 0, cut: 0 }
    for (low, high) in spans {
      keys = List.filled_by(max(high - low, 1), offset => low + offset)
      if keys.all(key => key < at) {
        expected.left += 1
      } else if keys.all(key => key >= at) {
        expected.right += 1
      } else {
        expected.cut += 1
      }
    }

    expect traffic.divide(at) == expected
  }
}
