// Helpers that draw pieces for the tests, in micrometers.
import math
import random
import ./geometry { Point }
import ./layout { Piece }

pub const mm = 1_000

pub fn corners_at(pairs: [(Int, Int)]) -> List<Point> { pairs.map(((x, y)) => Point { x, y }) }

pub fn sketch(shape: Str, group: Str, corners: [(Int, Int)]) -> Piece {
  Piece(0, shape, group, corners_at(corners))
}

pub fn block(group: Str, left: Int, bottom: Int, width: Int, height: Int) -> Piece {
  (right, top) = (left + width, bottom + height)
  sketch("{width}x{height}", group, [(left, bottom), (right, bottom), (right, top), (left, top)])
}

// The angle is in radians.
pub fn turned(corners: [Point], angle: F64) -> List<Point> {
  corners.map(corner => Point {
    x: geometry.nearest(F64(corner.x) * angle.cos() - F64(corner.y) * angle.sin()),
    y: geometry.nearest(F64(corner.x) * angle.sin() + F64(corner.y) * angle.cos()),
  })
}

pub fn moved(corners: [Point], by: Point) -> List<Point> { corners.map(corner => corner.plus(by)) }

// Moves each edge of an outline out by this much, or in if that's negative.
pub fn grown(corners: [Point], by: Int) -> List<Point> {
  out = if geometry.is_clockwise(corners) { -F64(by) } else { F64(by) }
  normals = geometry.edges(corners).map(edge => {
    (x, y) = (F64(edge.direction().x), F64(edge.direction().y))
    (y / x.hypot(y), -x / x.hypot(y))
  })

  List.filled_by(corners.size, index => {
    (before, after) = (normals[(index - 1).floor_mod(corners.size)], normals[index])
    scale = out / (1.0 + before.0 * after.0 + before.1 * after.1)
    corners[index].plus(Point {
      x: geometry.nearest((before.0 + after.0) * scale),
      y: geometry.nearest((before.1 + after.1) * scale),
    })
  })
}

// Returns 4 * `per_side` rays in order, which fill a square that reaches `half` from the origin.
// They leave out one that reaches `trim`.
pub fn sunburst(per_side: Int, half: Int, trim: Int = 0) -> List<List<Point>> {
  List.filled_by(4 * per_side, index => {
    (from, to) = (2 * (index % per_side) - per_side, 2 * (index % per_side + 1) - per_side)
    var corners: List<(Int, Int)> = [(trim, from), (half, from), (half, to)]
    if trim > 0 { corners.push((trim, to)) }
    turned(
      corners.map(((x, rise)) => Point { x, y: x * rise / per_side }),
      math.pi / 2.0 * F64(index / per_side),
    )
  })
}

// Makes a piece of each outline, with its position in the list as its `placement`.
pub fn pieces_of(outlines: [List<Point>], group: fn(Int) -> Text) -> List<Piece> {
  List.filled_by(outlines.size, index => Piece(index, "s{index}", group(index), outlines[index]))
}

// Returns a jagged outline, by adding each random corner that keeps it simple. With a large
// `grid`, many of its corners are level or in line.
pub fn jagged(edit rng: random.Rng, grid: Int) -> List<Point> {
  var corners: List<Point> = [
    Point { x: 0, y: 0 },
    Point { x: 6 * mm, y: 0 },
    Point { x: 0, y: 6 * mm },
  ]
  for _ in 0..40 {
    var tried = copy corners
    corner = Point { x: rng.below(20 * mm) / grid * grid, y: rng.below(20 * mm) / grid * grid }
    tried.insert(rng.below(corners.size), corner)
    if geometry.is_simple(tried) { corners = tried }
  }

  corners
}

// Khatam stars with crosses between them, which close in a repeat of 100 by 100 mm.
pub fn star_and_cross() -> List<Piece> {
  star = [(50_000, 0), (35_355, 14_645), (35_355, 35_355), (14_645, 35_355)]
  cross = [(50_000, 0), (35_355, 14_645), (14_645, 14_645), (14_645, 35_355)]
  [
    sketch("khatam", "star", four_turns(star, 0)),
    sketch("cross", "ground", four_turns(cross, 50 * mm)),
  ]
}

fn four_turns(quarter: [(Int, Int)], center: Int) -> List<(Int, Int)> {
  var turned = copy quarter, corners = List<(Int, Int)>()
  for _ in 0..4 {
    corners += turned.map(((x, y)) => (center + x, center + y))
    turned = turned.map(((x, y)) => (-y, x))
  }

  corners
}
