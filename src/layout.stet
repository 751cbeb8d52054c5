// Says which parts of a file hold data, which only take space, and which are holes.
import ./extents { Extent, Extents, Offset }

// What's in `allocated` and not in `data` is preallocated: it has space, but reads as zeros. What's
// in neither is a hole.
pub type Layout {
  pub readonly length: Offset,
  pub readonly data: Extents,
  pub readonly allocated: Extents,
}
  claim every at: Int {
    if @data.has(at) { @allocated.has(at) }
  }
  claim every at: Int {
    if @allocated.has(at) { 0 <= at < @length }
  }

// Whatever lies past `length` is left out.
pub fn Layout.new(length: Offset, data: [Extent], preallocated: [Extent]) -> Layout {
  claim result.length == length
  claim every at in 0..length { result.data.has(at) == extents.is_covered(data, at) }
  claim every at in 0..length {
    result.allocated.has(at) == (result.data.has(at) or extents.is_covered(preallocated, at))
  }

  whole = Extents.whole(length)
  found = Extents.of(data).intersection(whole)
  Layout {
    length,
    data: found,
    allocated: found.union(Extents.of(preallocated)).intersection(whole),
  }
}

// A file in which every byte is written.
pub fn Layout.full(length: Offset) -> Layout {
  claim result.length == length and result.is_full()

  Layout { length, data: Extents.whole(length), allocated: Extents.whole(length) }
}

pub spec fn Layout.is_full(self) -> Bool {
  every at in 0..@length { @data.has(at) }
}

// Makes a hole of everything that isn't in `kept`.
pub fn Layout.only(self, kept: Extents) -> Layout {
  claim result.length == @length
  claim every at: Int { result.data.has(at) == (@data.has(at) and kept.has(at)) }
  claim every at: Int {
    result.allocated.has(at) == (@allocated.has(at) and kept.has(at))
  }

  Layout {
    length: @length,
    data: @data.intersection(kept),
    allocated: @allocated.intersection(kept),
  }
}
