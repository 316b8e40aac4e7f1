// Finds the gaps and overlaps in a layout. Every repeat is like every other, so a layout that fits
// in one of them fits everywhere.
import ./cover { Region }
import ./geometry { Point, Rect }
import ./layout { Layout, Piece, Tile }
import ./margins { Margins }

// A layout, with the margins of each of its pieces.
pub type Survey { pub readonly layout: read Layout, margins: List<Margins> }

pub fn Survey.new(layout: Layout) -> Survey {
  Survey { layout, margins: layout.pieces.map(piece => Margins(piece.corners, layout.tolerance)) }
}

// Returns the pieces that are nowhere wider than the tolerance. One of those could go missing, or
// lie on top of another, and make no gap or overlap that's wide enough to find.
pub fn Survey.thin_pieces(self) -> List<Piece> {
  var thin = List<Piece>()
  for index, piece in @layout.pieces {
    if cover.uncovered_point(@layout.core(piece.bounds), @margins[index].outside) is none {
      thin.push(piece)
    }
  }

  thin
}

// Returns a point in a gap for each sixteenth of the repeat that has one.
pub fn Survey.gaps(self) -> List<Point> {
  @layout.repeat.area()
    .quarters()
    .flat_map(quarter => quarter.quarters())
    .filter_map(area => { @gap_in(area, @layout.tiles_near(area)) })
}

// Returns a point of the area that's more than half the tolerance from all of these tiles.
pub fn Survey.gap_in(self, area: Rect, tiles: [Tile]) -> Point? {
  regions = tiles.flat_map(tile => moved(@margins[tile.piece].inside, @layout.offset(tile)))
  cover.uncovered_point(area, regions)
}

// `at` is more than half the tolerance inside both pieces, which are positions in the layout's
// list.
pub data Overlap { at: Point, first: Size, second: Size }

// Returns the first `limit` overlaps.
pub fn Survey.overlaps(self, limit: Int) -> List<Overlap> {
  require limit > 0

  var found = List<Overlap>()
  for first, piece in @layout.pieces {
    for tile in @layout.tiles_near(piece.bounds) {
      if not tile.is_later_than(first) { continue }

      area = @layout.core(piece.bounds.intersection(@layout.bounds(tile)))
      if area.is_empty() { continue }

      outside = @margins[first].outside + moved(@margins[tile.piece].outside, @layout.offset(tile))
      at = cover.uncovered_point(area, outside) else continue
      found.push(Overlap { at, first, second: tile.piece })
      if found.size == limit { return found }
    }
  }

  found
}

fn moved(regions: [Region], by: Point) -> List<Region> { regions.map(region => region.moved(by)) }
