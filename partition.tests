test "with no boundaries, one range has every key" {
  partition = Partition<Int>.new([])
  expect partition.span(0) == Span { start: none, end: none }
  expect partition.index_of(each(Int.min_value(), 0, Int.max_value())) == 0
}

test "a boundary belongs to the range that it starts" {
  partition = Partition<Text>.new(["g", "p"])
  keys: List<Text> = ["", "f", "g", "ozzz", "p", "zebra"]
  expect keys.map(key => partition.index_of(key)) == [0, 0, 1, 1, 2, 2]
  expect partition.span(1) == Span { start: "g", end: "p" }
}

test "boundaries have to rise" {
  expect Partition<Int>.new([1, 5, 3]) fails BoundaryOutOfOrder { index: 2 }
  expect Partition<Int>.new([1, 1]) fails BoundaryOutOfOrder { index: 1 }
  expect Partition<F64>.new([0.0 / 0.0]) fails BoundaryOutOfOrder { index: 0 }
}

test "every key is in exactly one range" (boundaries: Set<u8>, key: u8) {
  partition = Partition<u8>.new(boundaries.keys().sorted())
  for index in 0..=boundaries.size {
    expect partition.span(index).has(key) == (index == partition.index_of(key))
  }
}

test "a scan doesn't reach the range that starts at its end" {
  partition = Partition<Int>.new([10, 20, 30])
  expect partition.reached_by(Span { start: 10, end: 20 }) == (1, 1)
  expect partition.reached_by(Span { start: 9, end: 21 }) == (0, 2)
  expect partition.reached_by(Span { start: none, end: 10 }) == (0, 0)
  expect partition.reached_by(Span { start: 25, end: none }) == (2, 3)
  expect partition.reached_by(Span { start: 20, end: 20 }) == (2, 2)
}
