// The pieces of one repeat, and the tiles that they become when the pattern is laid.
part proofs/layout

import ./geometry { Edge, Point, Rect, Tolerance }
import ./repeat { Cell, Repeat }

pub type Piece {
  pub readonly placement: Int,  // the position in the design of the placement that made it
  pub readonly shape: Text,
  pub readonly group: Text,
  pub readonly corners: List<Point>,
  pub readonly bounds: Rect,
  pub readonly is_mirrored: Bool,  // it has to be cut from the other side of the shape's template
}
  claim @bounds.is_around(@corners)

pub fn Piece.new(
  placement: Int,
  shape: Str,
  group: Str,
  take corners: List<Point>,
  is_mirrored: Bool = false,
) -> Piece {
  Piece { placement, shape, group, bounds: Rect.around(corners), corners, is_mirrored }
}

pub type Layout {
  pub readonly repeat: Repeat,
  pub readonly tolerance: Tolerance,
  pub readonly pieces: List<Piece>,
}

// A designer may draw a piece on each side of the repeat that it straddles, and turns and mirrors
// often put a piece back on itself. Each such piece is kept once.
pub fn Layout.new(repeat: Repeat, tolerance: Tolerance, drawn: [Piece]) -> Layout {
  claim result.repeat == repeat and result.tolerance == tolerance
  claim every later in 0..result.pieces.size {
    every earlier in 0..later {
      not is_same(result.pieces[later], result.pieces[earlier], repeat, tolerance)
    }
  }

  // Nothing is made up, and nothing else is dropped.
  claim every piece in result.pieces { drawn.has(piece) }
  claim every piece in drawn {
    any kept in result.pieces { kept == piece or is_same(piece, kept, repeat, tolerance) }
  }

  var pieces = List<Piece>()
  for piece in drawn {
    if not pieces.any(kept => is_repeat_of(piece, kept, repeat, tolerance)) { pieces.push(piece) }
  }

  Layout { repeat, tolerance, pieces }
}

// Some repeat's copy of `piece` lies on `other`, corner for corner, going round either way.
spec fn is_same(piece: Piece, other: Piece, repeat: Repeat, tolerance: Tolerance) -> Bool {
  piece.shape == other.shape and piece.group == other.group and any cell: Cell {
    lies_corner_on_corner(
      piece.corners,
      repeat.x_of(cell),
      repeat.y_of(cell),
      other.corners,
      tolerance.units,
    )
  }
}

// Moved by (x, y), each corner is within `distance` of its counterpart.
spec fn lies_corner_on_corner(
  corners: [Point],
  x: Int,
  y: Int,
  others: [Point],
  distance: Int,
) -> Bool {
  corners.size == others.size and any start in 0..others.size {
    lies_in_order(corners, x, y, others, distance, start, 1)
      or lies_in_order(corners, x, y, others, distance, start, -1)
  }
}

spec fn lies_in_order(
  corners: [Point],
  x: Int,
  y: Int,
  others: [Point],
  distance: Int,
  start: Int,
  step: Int,
) -> Bool {
  every index in 0..corners.size {
    others.get(wrapped(start + step * index, others.size)) is some(other)
      and is_close(corners[index].x + x - other.x, corners[index].y + y - other.y, distance)
  }
}

spec fn wrapped(index: Int, size: Int) -> Int {
  if index < 0 { index + size } else if index >= size { index - size } else { index }
}

spec fn is_close(dx: Int, dy: Int, distance: Int) -> Bool {
  claim if result and distance >= 0 { -distance <= dx <= distance and -distance <= dy <= distance }

  dx * dx + dy * dy <= distance * distance
}

fn is_repeat_of(piece: Piece, other: Piece, repeat: Repeat, tolerance: Tolerance) -> Bool {
  claim result == is_same(piece, other, repeat, tolerance)

  if piece.shape != other.shape or piece.group != other.group { return false }

  // If the corners match, so do the corners of the bounds.
  start = Rect.of(Point { x: piece.bounds.left, y: piece.bounds.bottom })
  target = Rect.of(Point { x: other.bounds.left, y: other.bounds.bottom }).grown(tolerance.units)
  prove every cell: Cell {
    if lies_corner_on_corner(
      piece.corners,
      repeat.x_of(cell),
      repeat.y_of(cell),
      other.corners,
      tolerance.units,
    ) {
      repeat.reaches(cell, start, target)
    }
  } by {
    bounds_match(piece, repeat.x_of(cell), repeat.y_of(cell), other, tolerance.units)
  }

  repeat.cells_reaching(start, target).any(cell => {
    matches(piece.corners, repeat.offset(cell), other.corners, tolerance.units)
  })
}

// The order matters, since a notched shape can be turned onto its own corners and face another way.
fn matches(corners: [Point], by: Point, others: [Point], distance: Int) -> Bool {
  claim result == lies_corner_on_corner(corners, by.x, by.y, others, distance)

  if corners.size != others.size { return false }

  for start in 0..others.size {
    if matches_from(corners, by, others, distance, start, 1)
        or matches_from(corners, by, others, distance, start, -1) {
      return true
    }
  }

  false
}

fn matches_from(
  corners: [Point],
  by: Point,
  others: [Point],
  distance: Int,
  start: Int,
  step: Int,
) -> Bool {
  require corners.size == others.size and 0 <= start < others.size and (step == 1 or step == -1)
  claim result == lies_in_order(corners, by.x, by.y, others, distance, start, step)

  for index, corner in corners {
    other = others[(start + step * index).floor_mod(others.size)]
    if not corner.plus(by).minus(other).is_within(distance) { return false }
  }

  true
}

// One repeat's copy of a piece. `piece` is a position in the layout's list.
pub data Tile { piece: Size, cell: Cell }

// The piece where it was drawn.
pub fn Tile.of(piece: Size) -> Tile { Tile { piece, cell: Cell { column: 0, row: 0 } } }

// Two neighbors can be seen from either one's piece. This is true from just one of them.
pub fn Tile.is_later_than(self, piece: Size) -> Bool {
  (@piece, @cell.row, @cell.column) > (piece, 0, 0)
}

// `back` is where the piece lies, as seen from the tile.
pub proof fn each_pair_comes_up_once(piece: Size, tile: Tile, back: Tile) {
  require back.piece == piece
  require back.cell.column == -tile.cell.column and back.cell.row == -tile.cell.row
  claim if tile == Tile.of(piece) {
    not tile.is_later_than(piece)
  } else {
    tile.is_later_than(piece) != back.is_later_than(tile.piece)
  }
}

pub data TooManyTiles {}

// Returns the tiles whose bounds meet the area.
pub fn Layout.tiles_in(self, area: Rect, limit: Int) -> List<Tile> {
  claim if succeeds {
    every tile: Tile {
      result.count(each => each == tile) == if @reaches(tile, area) { 1 } else { 0 }
    }
  }

  var tiles = List<Tile>()
  for index, piece in @pieces {
    cells = @repeat.cells_reaching(piece.bounds, area)
    if cells.size > limit - tiles.size { fail TooManyTiles {} }
    for done, cell in cells {
      invariant every tile: Tile {
        tiles.count(each => each == tile)
          == if tile.piece == index {
            cells[..done].count(each => each == tile.cell)
          } else if tile.piece < index and @reaches(tile, area) {
            1
          } else {
            0
          }
      }

      tiles.push(Tile { piece: index, cell })
    }
  }

  tiles
}

// This is far more than any real pattern has around one piece, or in a part of its repeat.
const max_near_tiles = 5_000

// The search for gaps is made on a grid, so it can pass a joint that's a little over the tolerance.
pub fn Layout.widest_joint(self) -> Int { @tolerance.units + 2 }

// Returns the tiles that may be within a joint of the area.
pub fn Layout.tiles_near(self, area: Rect) -> List<Tile> {
  claim if succeeds {
    every tile: Tile { result.has(tile) == @is_near(tile, area) }
  }

  @tiles_in(area.grown(@widest_joint()), max_near_tiles)
}

pub spec fn Layout.is_near(self, tile: Tile, area: Rect) -> Bool {
  piece = @pieces.get(tile.piece) else return false
  (x, y, reach) = (@repeat.x_of(tile.cell), @repeat.y_of(tile.cell), @tolerance.units + 2)
  piece.bounds.left + x <= area.right + reach
    and area.left - reach <= piece.bounds.right + x
    and piece.bounds.bottom + y <= area.top + reach
    and area.bottom - reach <= piece.bounds.top + y
}

// Returns the points that are more than half the tolerance inside the area.
pub fn Layout.core(self, area: Rect) -> Rect { area.grown(-(@tolerance.units / 2 + 1)) }

pub spec fn Layout.reaches(self, tile: Tile, area: Rect) -> Bool {
  tile.piece < @pieces.size and @repeat.reaches(tile.cell, @pieces[tile.piece].bounds, area)
}

pub fn Layout.offset(self, tile: Tile) -> Point { @repeat.offset(tile.cell) }

pub fn Layout.bounds(self, tile: Tile) -> Rect { @pieces[tile.piece].bounds.moved(@offset(tile)) }

pub fn Layout.corners(self, tile: Tile) -> List<Point> {
  offset = @offset(tile)
  @pieces[tile.piece].corners.map(corner => corner.plus(offset))
}

// These go counterclockwise, so the tile is on the left of each.
pub fn Layout.edges(self, tile: Tile) -> List<Edge> {
  var corners = @corners(tile)
  if geometry.is_clockwise(corners) { corners.reverse() }
  geometry.edges(corners)
}

// The pieces are positions in the layout's list. `at` is in the overlap, where the first is drawn.
pub data Overlap { at: Point, first: Size, second: Size }
