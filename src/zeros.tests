import system { FakeDisk }
import ./samples { covers, extents_of }

with Fs, Disk, FileInfo, FileControl = FakeDisk.new()

fn dug(bytes: [u8], found: Layout, min_run: RunLength) -> Layout {
  Fs.files["disk"] = copy bytes
  dig(io.open("disk"), found, min_run)
}

type Cell = hole | preallocated | written_zero | nonzero
type Few = Int where 1 <= it <= 6

// The length of the run of zeros that has this byte in it.
fn run_around(bytes: [u8], at: Int) -> Int {
  if bytes[at] != 0 { return 0 }

  var start = at, end = at
  while start > 0 and bytes[start - 1] == 0 { start -= 1 }
  while end < bytes.size and bytes[end] == 0 { end += 1 }
  end - start
}

fn places_of(cells: [Cell], wanted: fn(Cell) -> Bool) -> List<Extent> {
  var places = List<Extent>()
  for at, cell in cells {
    if wanted(cell) { places.push(Extent { start: at, end: at + 1 }) }
  }

  places
}

test "every long run becomes a hole, and all else stays as found" (
  stretches: List<(Cell, Few)>,
  min_run: Few,
) {
  cells = stretches.flat_map(((cell, count)) => List.filled(count, cell))
  bytes = cells.map(cell => if cell is :nonzero { u8(0x80) } else { u8(0) })
  data = places_of(cells, cell => cell is :written_zero | :nonzero)
  found = Layout.new(cells.size, data, places_of(cells, cell => cell is :preallocated))

  after = dug(bytes, found, min_run)
  for at, cell in cells {
    stays = run_around(bytes, at) < min_run
    expect covers(after.data.list, at) == (stays and cell is :written_zero | :nonzero)
    expect covers(after.allocated.list, at) == (stays and cell is not :hole)
  }
}

test "a run is measured across two reads" {
  edge = 1 << 20
  var bytes = List.filled(edge + 5000, u8(1))
  bytes[edge - 10..edge + 4086].fill(0)
  whole = Layout.full(bytes.size)
  expect dug(bytes, whole, 4096).data == extents_of([(0, edge - 10), (edge + 4086, bytes.size)])
  expect dug(bytes, whole, each(4097, Int.max_value())) == whole
}
