import ./samples { extents_of }

test "preallocated space counts as allocated, and nothing counts past the end" {
  found =
    Layout.new(100, extents_of([(0, 10), (90, 120)]).list, extents_of([(5, 30), (200, 300)]).list)
  expect found.data == extents_of([(0, 10), (90, 100)])
  expect found.allocated == extents_of([(0, 30), (90, 100)])
}

test "a full layout has no holes" {
  expect Layout.full(7).data == extents_of([(0, 7)])
  expect Layout.full(0).allocated.list.is_empty()
}
