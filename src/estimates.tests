fn settled(pairs: [(Exact, Size)]) -> List<Exact> {
  settle(pairs.map(((size, error)) => Estimate { size, error }))
}

test "sizes that may be zero are, and those that may be equal are" {
  expect settled([(2, 2), (3, 2), (0, 2)]) == [0, 3, 0]
  expect settled([(104, 2), (100, 2), (109, 2)]) == [100, 100, 109]
}

test "ranges that overlap tie, whatever lies between them" (drawn: List<(u8, u8)>) {
  pairs = drawn.map(((size, error)) => (i128(size) + 16, Size(error % 16)))
  sizes = settled(pairs)
  for index, (size, error) in pairs {
    for other, (other_size, other_error) in pairs {
      if (size - other_size).abs() <= error + other_error { expect sizes[index] == sizes[other] }
      if size < other_size { expect sizes[index] <= sizes[other] }
    }
  }
}

test "no size moves by more than half a hundredth of a cent" {
  expect settled([(50_000_000, 60_000_000), (50_000_001, 60_000_000)]) == [0, 50_000_001]
}
