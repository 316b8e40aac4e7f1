// Makes up patterns that are known to close, for the tests that compare the code with ./plain.
import random
import ./geometry { Coordinate, Length, Millimeters, Point, Rect }
import ./layout { Piece }
import ./repeat { Repeat }
import ./sketches { mm }

// Each piece has a shape and a group of its own, and its position in the list as its `placement`.
pub data Mosaic { repeat: Repeat, pieces: List<Piece> }

// A grid whose corners are nudged, whose upright joints are bent, and some of whose cells are cut
// in two. Its rows of repeats are mostly shifted, and each piece is drawn in any nearby repeat.
pub fn closed(edit rng: random.Rng) -> Mosaic {
  (columns, rows) = (rng.between(1, 3), rng.between(1, 3))
  side = rng.between(20 * mm, 30 * mm)
  (width, height) = (columns * side, rows * side)

  // Rows that are shifted by part of a cell have to meet along a straight line.
  steps = rng.between(-4, 4)
  slide = if rng.chance(0.5) { rng.below(side) } else { 0 }
  shift = steps * side + slide

  nudges = List.filled_by(2 * rows, _ => List.filled_by(columns, _ => nudge(edit rng, 2 * mm)))
  grid = Grid { side, steps, is_straight: slide != 0, nudges }
  var outlines = List<List<Point>>()
  for row in 0..rows {
    for column in 0..columns {
      left = List.filled_by(3, up => grid.corner(column, 2 * row + up))
      right = List.filled_by(3, up => grid.corner(column + 1, 2 * row + up))
      if rng.chance(0.3) {
        outlines += [right + [left[0]], left + [right[2]]]
      } else {
        outlines.push(right + left.reversed())
      }
    }
  }

  rng.shuffle(edit outlines)
  origin = if rng.chance(0.5) { nudge(edit rng, side) } else { Point { x: 0, y: 0 } }
  var pieces = List<Piece>()
  for index, outline in outlines {
    (column, row) = (rng.between(-1, 1), rng.between(-1, 1))
    by = Point { x: origin.x + column * width + row * shift, y: origin.y + row * height }
    pieces.push(Piece(index, "s{index}", "g{index}", redrawn(edit rng, outline, by)))
  }

  repeat = Repeat {
    width: Length(Millimeters.units(width)),
    height: Length(Millimeters.units(height)),
    shift: Coordinate(Millimeters.units(shift)),
  }

  Mosaic { repeat, pieces }
}

// Its levels are half a cell apart, and `nudges` has those of one repeat.
data Grid { side: Int, steps: Int, is_straight: Bool, nudges: List<List<Point>> }

fn Grid.corner(self, column: Int, level: Int) -> Point {
  is_top = level == @nudges.size
  nudges = @nudges[level % @nudges.size]
  by = nudges[(column - if is_top { @steps } else { 0 }).floor_mod(nudges.size)]
  is_level = @is_straight and (is_top or level == 0)
  Point { x: column * @side + by.x, y: level * @side / 2 + if is_level { 0 } else { by.y } }
}

pub fn nudge(edit rng: random.Rng, reach: Int) -> Point {
  Point { x: rng.between(-reach, reach), y: rng.between(-reach, reach) }
}

// Moves an outline, and lists it from any corner, either way round.
pub fn redrawn(edit rng: random.Rng, corners: [Point], by: Point) -> List<Point> {
  start = rng.below(corners.size)
  turned = (corners[start..] + corners[..start]).map(corner => corner.plus(by))
  if rng.chance(0.5) { turned.reversed() } else { turned }
}

// A panel of a few tiles each way, within 200 mm of the origin.
pub fn panel(edit rng: random.Rng) -> Rect {
  from = nudge(edit rng, 100 * mm)
  (width, height) = (rng.between(10 * mm, 100 * mm), rng.between(10 * mm, 100 * mm))
  Rect { left: from.x, bottom: from.y, right: from.x + width, top: from.y + height }
}
