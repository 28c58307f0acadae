fn between(a: Size, b: Size) -> Ends { Ends { a, b } }

test "a ring survives one cut, but not two" {
  ring = [between(0, 1), between(1, 2), between(2, 3), between(3, 0)]
  expect components(5, ring, [false, false, false, false]) == [0, 0, 0, 0, 4]
  expect components(5, ring, [true, false, false, false]) == [0, 0, 0, 0, 4]
  expect components(5, ring, [true, false, true, false]) == [0, 1, 1, 0, 4]
}

test "a long chain is one component" {
  chain = List.filled_by(10_000, i => between(10_000 - i, 9_999 - i))
  expect components(10_001, chain, List.filled(10_000, false)).all(label => label == 0)
}
