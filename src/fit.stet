// Finds the gaps and overlaps in a layout. Every repeat is like every other, so a layout that fits
// in one of them fits everywhere.
import ./cover { Region }
import ./geometry { Point, Rect }
import ./layout { Layout, Overlap, Piece, Tile }
import ./margins { Margins }
import ./piles
import ./repeat { Cell }

// A layout, with the margins of each of its pieces.
pub type Survey { pub readonly layout: read Layout, margins: List<Margins> }
  claim @margins.size == @layout.pieces.size
  claim every index, piece in @layout.pieces {
    @margins[index] == Margins(piece.corners, @layout.tolerance)
  }

pub fn Survey.new(layout: Layout) -> Survey {
  claim result.layout == layout

  Survey { layout, margins: layout.pieces.map(piece => Margins(piece.corners, layout.tolerance)) }
}

// The point is in the tile, or within half the tolerance of it, going by its margins.
pub spec fn Survey.is_close_to(self, tile: Tile, point: Point) -> Bool {
  x = point.x - @layout.repeat.x_of(tile.cell)
  y = point.y - @layout.repeat.y_of(tile.cell)
  @margins.get(tile.piece) is some(own) and cover.is_covered(x, y, own.inside)
}

// The point is more than half the tolerance inside a cell's copy of a piece, going by its margins.
spec fn Survey.is_deep_in(self, piece: Int, cell: Cell, point: Point) -> Bool {
  bounds = @layout.pieces.get(piece)?.bounds else return false
  x = point.x - @layout.repeat.x_of(cell)
  y = point.y - @layout.repeat.y_of(cell)
  2 * bounds.depth(x, y) > @layout.tolerance.units
    and @margins.get(piece) is some(own)
    and not cover.is_covered(x, y, own.outside)
}

const drawn = Cell { column: 0, row: 0 }

pub spec fn Survey.has_no_thin_piece(self) -> Bool {
  every piece in 0..@layout.pieces.size {
    any point: Point { @is_deep_in(piece, drawn, point) }
  }
}

pub spec fn Survey.has_no_gap(self) -> Bool {
  every point: Point {
    if 0 <= point.x <= @layout.repeat.width.units and 0 <= point.y <= @layout.repeat.height.units {
      any tile: Tile { @is_close_to(tile, point) }
    }
  }
}

spec fn Survey.has_no_gap_in(self, area: Rect) -> Bool {
  every point: Point {
    if area.has(point) {
      any tile: Tile { @is_close_to(tile, point) }
    }
  }
}

// This covers every two tiles, as `each_pair_comes_up_once` shows. It says nothing of piles, which
// take more.
pub spec fn Survey.has_no_overlapping_pair(self) -> Bool {
  every piece in 0..@layout.pieces.size { @is_clear_of_later(piece) }
}

spec fn Survey.is_clear_of_later(self, piece: Size) -> Bool {
  every tile: Tile {
    if tile.is_later_than(piece) { @is_clear_of(piece, tile) }
  }
}

spec fn Survey.is_clear_of(self, piece: Int, tile: Tile) -> Bool {
  every point: Point {
    not (@is_deep_in(piece, drawn, point) and @is_deep_in(tile.piece, tile.cell, point))
  }
}

pub fn Survey.fits(self) -> Bool {
  claim if succeeds and result {
    @has_no_thin_piece() and @has_no_gap() and @has_no_overlapping_pair()
  }

  @thin_pieces().is_empty() and @gaps().is_empty() and @overlaps(1).is_empty()
}

// Returns the pieces that are nowhere wider than the tolerance. One of those could go missing, or
// lie on top of another, and make no gap or overlap that's wide enough to find.
pub fn Survey.thin_pieces(self) -> List<Piece> {
  claim result.is_empty() == @has_no_thin_piece()

  var thin = List<Piece>()
  for index, piece in @layout.pieces {
    if cover.uncovered_point(@layout.core(piece.bounds), @margins[index].outside) is none {
      thin.push(piece)
    }
  }

  thin
}

// Returns a point in a gap for each sixteenth of the repeat that has one.
pub fn Survey.gaps(self) -> List<Point> {
  claim if succeeds and result.is_empty() { @has_no_gap() }

  parts = sixteenths(@layout.repeat.area())
  var found = List<Point>()
  for done, part in parts {
    invariant if found.is_empty() {
      every seen in parts[..done] { @has_no_gap_in(seen) }
    }

    if @gap_in(part, @layout.tiles_near(part)) is some(at) { found.push(at) }
  }

  found
}

fn sixteenths(area: Rect) -> List<Rect> {
  claim every point: Point {
    if area.has(point) {
      any part in result { part.has(point) }
    }
  }

  area.quarters().flat_map(quarter => quarter.quarters())
}

// Returns a point of the area that's more than half the tolerance from all of these tiles.
pub fn Survey.gap_in(self, area: Rect, tiles: [Tile]) -> Point? {
  claim if result is some(point) {
    area.has(point) and every tile in tiles { not @is_close_to(tile, point) }
  }

  claim if result is none {
    every point: Point {
      if area.has(point) {
        any tile in tiles { @is_close_to(tile, point) }
      }
    }
  }

  cover.uncovered_point(area, @reach_of(tiles))
}

// Returns regions that cover what's within half the tolerance of these tiles.
pub fn Survey.reach_of(self, tiles: [Tile]) -> List<Region> {
  claim every point: Point {
    cover.is_covered(point.x, point.y, result) == any tile in tiles { @is_close_to(tile, point) }
  }

  tiles.flat_map(tile => cover.moved(@margins[tile.piece].inside, @layout.offset(tile)))
}

// Returns the first `limit` overlaps. Piles are looked for once no two tiles overlap by themselves.
pub fn Survey.overlaps(self, limit: Int) -> List<Overlap> {
  require limit > 0
  claim if succeeds and result.is_empty() { @has_no_overlapping_pair() }

  pairs = @overlapping_pairs(limit)
  if not pairs.is_empty() { return pairs }
  copy piles.find(@layout, sixteenths(@layout.repeat.area())).first_items(limit)
}

// Each one's `at` is more than half the tolerance inside both of its pieces.
fn Survey.overlapping_pairs(self, limit: Int) -> List<Overlap> {
  require limit > 0
  claim if succeeds { result.is_empty() == @has_no_overlapping_pair() }

  var found = List<Overlap>()
  for first, piece in @layout.pieces {
    invariant found.is_empty() == every earlier in 0..first { @is_clear_of_later(earlier) }

    near = @layout.tiles_near(piece.bounds)

    // Any other tile is too far off to overlap the piece.
    prove every tile: Tile { near.has(tile) or @is_clear_of(first, tile) }
    spec was_empty = found.is_empty()
    for done, tile in near {
      invariant found.is_empty()
        == (was_empty and every seen in near[..done] {
          if seen.is_later_than(first) { @is_clear_of(first, seen) }
        })

      if not tile.is_later_than(first) { continue }

      at = @overlap_with(first, tile) else continue
      found.push(Overlap { at, first, second: tile.piece })
      if found.size == limit { return found }
    }
  }

  found
}

fn Survey.overlap_with(self, piece: Size, tile: Tile) -> Point? {
  claim if result is some(point) {
    @is_deep_in(piece, drawn, point) and @is_deep_in(tile.piece, tile.cell, point)
  }

  claim if result is none { @is_clear_of(piece, tile) }

  area = @layout.core(@layout.pieces[piece].bounds.intersection(@layout.bounds(tile)))
  if area.is_empty() { return none }

  outside = cover.moved(@margins[tile.piece].outside, @layout.offset(tile))
  cover.uncovered_point(area, @margins[piece].outside + outside)
}
