import system { FakeDisk }
import ./samples { Small, covers, pieces_from }

with Fs, Disk, FileInfo, FileControl = FakeDisk.new()

// Compares a file of zeros with one that has a 1 at `odd`.
fn agree(length: Int, odd: Int, places: Extents) -> Bool {
  io.save("first", List.filled(length, u8(0)))
  io.save("second", List.filled_by(length, at => if at == odd { u8(1) } else { 0 }))
  agree_in(io.open("first"), io.open("second"), places)
}

test "a difference is found if, and only if, it's in one of the places" (
  odd: Small,
  places: List<(Small, Small)>,
) {
  pieces = pieces_from(places)
  expect agree(40, odd, Extents.of(pieces)) == not covers(pieces, odd)
}

test "a place may be longer than the buffer" {
  length = (1 << 20) + 1
  odd = each(length - 2, length - 1, length)
  expect agree(length, odd, Extents.whole(length)) == (odd == length)
}
