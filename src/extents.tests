import ./samples { Small, covers, extents_of, pieces_from }

test "extents that overlap or touch are joined" {
  expect extents_of([(20, 30), (0, 5), (5, 9), (22, 25)]).list
    == [Extent { start: 0, end: 9 }, Extent { start: 20, end: 30 }]
}

test "an empty file has no extents" {
  expect Extents.whole(0).list.is_empty()
  expect Extents.whole(max_length).end() == max_length
}

test "a set has just the bytes of its pieces" (pairs: List<(Small, Small)>) {
  pieces = pieces_from(pairs)
  set = Extents.of(pieces)
  for at in 0..40 { expect covers(set.list, at) == covers(pieces, at) }
}

test "unions, intersections and differences agree with a byte-by-byte model" (
  first: List<(Small, Small)>,
  second: List<(Small, Small)>,
) {
  (a, b) = (pieces_from(first), pieces_from(second))
  either = Extents.of(a).union(Extents.of(b))
  both = Extents.of(a).intersection(Extents.of(b))
  only_first = Extents.of(a).without(Extents.of(b))
  for at in 0..40 {
    expect covers(only_first.list, at) == (covers(a, at) and not covers(b, at))
    expect covers(either.list, at) == (covers(a, at) or covers(b, at))
    expect covers(both.list, at) == (covers(a, at) and covers(b, at))
  }
}
