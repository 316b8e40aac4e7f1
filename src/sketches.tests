// Helpers that draw pieces for the tests, in micrometers.
import random
import ./geometry { Point }
import ./layout { Piece }

pub const mm = 1_000

pub fn polygon(shape: Str, group: Str, corners: [(Int, Int)]) -> Piece {
  Piece(0, shape, group, corners.map(((x, y)) => Point { x, y }))
}

pub fn block(group: Str, left: Int, bottom: Int, width: Int, height: Int) -> Piece {
  (right, top) = (left + width, bottom + height)
  polygon("{width}x{height}", group, [(left, bottom), (right, bottom), (right, top), (left, top)])
}

// The angle is in radians.
pub fn turned(corners: [Point], angle: F64) -> List<Point> {
  corners.map(corner => Point {
    x: geometry.nearest(F64(corner.x) * angle.cos() - F64(corner.y) * angle.sin()),
    y: geometry.nearest(F64(corner.x) * angle.sin() + F64(corner.y) * angle.cos()),
  })
}

// Returns a jagged outline, by adding each random corner that keeps it simple. With a large
// `grid`, many of its corners are level or in line.
pub fn jagged(edit rng: random.Rng, grid: Int) -> List<Point> {
  var corners: List<Point> = [
    Point { x: 0, y: 0 },
    Point { x: 6 * mm, y: 0 },
    Point { x: 0, y: 6 * mm },
  ]
  for _ in 0..40 {
    var tried = copy corners
    corner = Point { x: rng.below(20 * mm) / grid * grid, y: rng.below(20 * mm) / grid * grid }
    tried.insert(rng.below(corners.size), corner)
    if geometry.is_simple(tried) { corners = tried }
  }

  corners
}

// Khatam stars with crosses between them, which close in a repeat of 100 by 100 mm.
pub fn star_and_cross() -> List<Piece> {
  star = [(50_000, 0), (35_355, 14_645), (35_355, 35_355), (14_645, 35_355)]
  cross = [(50_000, 0), (35_355, 14_645), (14_645, 14_645), (14_645, 35_355)]
  [
    polygon("khatam", "star", four_turns(star, 0)),
    polygon("cross", "ground", four_turns(cross, 50 * mm)),
  ]
}

fn four_turns(quarter: [(Int, Int)], center: Int) -> List<(Int, Int)> {
  var turned = copy quarter, corners = List<(Int, Int)>()
  for _ in 0..4 {
    corners += turned.map(((x, y)) => (center + x, center + y))
    turned = turned.map(((x, y)) => (-y, x))
  }

  corners
}
