// Sets of byte offsets in a file, such as the places where it has data.

// The library's file calls take no larger offset. It's 2 EiB.
pub const max_length = 1 << 61

pub type Offset = Int where 0 <= it <= max_length

// The bytes from `start` up to, but not including, `end`.
pub data Extent { start: Offset, end: Offset } where start < end

pub fn Extent.length(self) -> Offset { @end - @start }

pub spec fn is_covered(list: [Extent], at: Int) -> Bool {
  any extent in list { extent.start <= at < extent.end }
}

pub type Extents { pub readonly list: List<Extent> = [] }
  // They're in order, and no two overlap or touch.
  claim every j in 0..@list.size {
    every i in 0..j { @list[i].end < @list[j].start }
  }

pub spec fn Extents.has(self, at: Int) -> Bool { is_covered(@list, at) }

pub fn Extents.empty() -> Extents { Extents {} }

// Every byte of a file that has this length.
pub fn Extents.whole(length: Offset) -> Extents {
  claim every at: Int { result.has(at) == (0 <= at < length) }

  if length == 0 { Extents {} } else { Extents { list: [Extent { start: 0, end: length }] } }
}

// Where the last extent ends, or 0 if there's none.
pub fn Extents.end(self) -> Offset { @list.last()?.end else 0 }

// Adds an extent that starts no earlier than the last one does, and joins them if they meet.
pub fn Extents.add(edit self, extent: Extent) {
  require if @list.last() is some(last) { last.start <= extent.start }
  claim every at: Int {
    @has(at) == ((old self).has(at) or extent.start <= at < extent.end)
  }

  claim @end() == max((old self).end(), extent.end)
  claim @list.last() is some(last) and last.start <= extent.start

  if @list.last() is some(last) and extent.start <= last.end {
    @list[@list.size - 1] = Extent { start: last.start, end: max(last.end, extent.end) }
  } else {
    @list.push(extent)
  }
}

// The bytes that are in any of these extents, which may overlap and be in any order.
pub fn Extents.of(pieces: [Extent]) -> Extents {
  claim every at: Int { result.has(at) == is_covered(pieces, at) }

  sorted = pieces.sorted_by(piece => piece.start)
  var all = Extents {}
  for index, piece in sorted {
    invariant every at: Int { all.has(at) == is_covered(sorted[..index], at) }

    all.add(piece)
  }

  all
}

pub fn Extents.union(self, other: Extents) -> Extents {
  claim every at: Int { result.has(at) == (@has(at) or other.has(at)) }

  Extents.of(@list + other.list)
}

pub fn Extents.intersection(self, other: Extents) -> Extents {
  claim every at: Int { result.has(at) == (@has(at) and other.has(at)) }

  var both = Extents {}, mine = 0, theirs = 0
  while mine < @list.size and theirs < other.list.size {
    invariant every at: Int {
      (@has(at) and other.has(at))
        == (both.has(at)
          or (is_covered(@list[mine..], at) and is_covered(other.list[theirs..], at)))
    }

    (a, b) = (@list[mine], other.list[theirs])
    (start, end) = (max(a.start, b.start), min(a.end, b.end))
    if start < end { both.add(Extent { start, end }) }
    if a.end <= b.end { mine += 1 } else { theirs += 1 }
  }

  both
}

pub fn Extents.without(self, other: Extents) -> Extents {
  claim every at: Int { result.has(at) == (@has(at) and not other.has(at)) }

  @intersection(other.gaps())
}

// Every offset that isn't in the set.
fn Extents.gaps(self) -> Extents {
  claim every at in 0..max_length { result.has(at) == not @has(at) }

  var gaps = Extents {}, start: Offset = 0
  for index, extent in @list {
    invariant start == if index == 0 { 0 } else { @list[index - 1].end }
    invariant every at: Int {
      gaps.has(at) == (0 <= at < start and not is_covered(@list[..index], at))
    }

    if start < extent.start { gaps.add(Extent { start, end: extent.start }) }
    start = extent.end
  }

  if start < max_length { gaps.add(Extent { start, end: max_length }) }
  gaps
}
