// Small values for generated tests, and slow, obvious ways to look at them.
import ./extents { Extent, Extents }

pub type Small = Int where 0 <= it < 40

// Two different numbers make an extent, whichever is larger.
pub fn pieces_from(pairs: [(Small, Small)]) -> List<Extent> {
  pairs.filter(((a, b)) => a != b).map(((a, b)) => Extent { start: min(a, b), end: max(a, b) })
}

pub fn extents_of(bounds: [(Int, Int)]) -> Extents {
  Extents.of(bounds.map(((start, end)) => Extent { start, end }))
}

pub fn covers(pieces: [Extent], at: Int) -> Bool {
  pieces.any(piece => piece.start <= at < piece.end)
}
