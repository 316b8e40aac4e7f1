import math
import random
import ./mosaics
import ./sketches { corners_at, mm }

test "a kite is symmetrical, and a slanted bar isn't" {
  expect is_symmetrical(corners_at([(0, 0), (2000, 1000), (0, 5000), (-2000, 1000)]))
  expect is_symmetrical(corners_at([(0, 0), (5000, 0), (4000, 2000), (1000, 2000)]))
  expect not is_symmetrical(corners_at([(0, 0), (5000, 0), (6000, 2000), (1000, 2000)]))
}

test "a corner in the middle of a straight edge doesn't make a shape lopsided" {
  expect is_symmetrical(corners_at([(0, 0), (1000, 0), (5000, 0), (5000, 2000), (0, 2000)]))
  expect not is_symmetrical(corners_at([(0, 0), (1000, 0), (5000, 0), (6000, 2000), (1000, 2000)]))
}

test "a corner that was rounded onto a slanted edge doesn't make a rhombus lopsided" {
  expect is_symmetrical(corners_at([
    (0, 0),
    (50_000, 0),
    (75_000, 43_301),
    (25_000, 43_301),
    (8_333, 14_434),
  ]))
}

test "a slim shape that's a millimeter higher at one end is lopsided" {
  expect not is_symmetrical(corners_at([(0, 0), (90_000, 3_000), (210_000, 4_000), (300_000, 0)]))
}

test "a corner close to a sharp tip isn't taken for one on the other side" {
  dart = [(0, 0), (1_000, 4), (100_000, 1_000), (100_000, -1_000), (each(500, 2_000), -2)]
  expect is_symmetrical(corners_at(dart))
}

test "a needle is symmetrical even if its farthest corner is one along its blunt end" {
  needle = [(0, 0), (300_000, -1_000), (300_004, 200), (300_000, 1_000)]
  expect is_symmetrical(corners_at(needle))
}

test "an outline can be lopsided even if its corners alone are symmetrical" {
  zed = [(0, 0), (9, 0), (9, 1), (3, 1), (9, 8), (9, 9), (0, 9), (0, 8), (6, 8), (0, 1)]
  expect not is_symmetrical(corners_at(zed.map(((x, y)) => (x * mm, y * mm))))
}

// One side of a leaf, from its point at the origin to its blunt end. It's 25 mm to 1 m long.
fn half_leaf(edit rng: random.Rng) -> List<Point> {
  pace = rng.between(5 * mm, 100 * mm)
  spread = if rng.chance(0.5) { 2 * mm } else { pace }
  List.filled_by(rng.between(5, 10), index => {
    Point { x: (index + 1) * pace, y: mm + rng.below(spread) }
  })
}

test "a shape is symmetrical just if its sides match, however it's drawn" (
  seed: u64,
  is_even: Bool,
) {
  var rng = random.new(seed), upper = half_leaf(edit rng)
  lower = upper.reversed().map(corner => Point { ..corner, y: -corner.y })
  at = rng.below(upper.size - 1)
  if not is_even { upper[at].y += rng.between(500, mm) }

  // Some edges have a corner along them, and all corners are a little out.
  var corners = List<Point>()
  for edge in geometry.edges([Point { x: 0, y: 0 }] + upper + lower) {
    corners.push(edge.from)
    if rng.chance(0.2) {
      (part, direction) = (rng.between(1, 99), edge.direction())
      corners.push(edge.from.plus(Point {
        x: direction.x * part / 100,
        y: direction.y * part / 100,
      }))
    }
  }

  drawn = sketches.turned(corners, rng.float() * 7.0)
    .map(corner => corner.plus(mosaics.nudge(edit rng, 5)))
  expect is_symmetrical(mosaics.redrawn(edit rng, drawn, mosaics.nudge(edit rng, mm))) == is_even
}

test "a star or a disk that's drawn to 0.01 mm is symmetrical" (seed: u64, is_star: Bool) {
  var rng = random.new(seed)
  (count, radius, start) = (2 * rng.between(3, 32), rng.between(3 * mm, 900 * mm), rng.float())
  corners = List.filled_by(count, index => {
    reach = if is_star and index % 2 == 0 { radius / 2 } else { radius }
    angle = start + math.tau * F64(index) / F64(count)
    sketches.turned([Point { x: reach, y: 0 }], angle)[0].plus(mosaics.nudge(edit rng, 5))
  })

  expect is_symmetrical(corners)
}

// Returns the corners of one side of a symmetrical shape, from 2 mm to 1 m across. It may be as
// wide as it's long, or nearly round, so that many pairs of its corners are about as far apart.
fn half_shape(edit rng: random.Rng) -> List<Point> {
  (count, size) = (rng.between(1, each(3, 30)), rng.between(mm, each(20 * mm, 500 * mm)))
  dent = if rng.chance(0.5) { 100 } else { size / 2 }
  List.filled_by(count, index => {
    angle = math.pi * (F64(index) + 0.3 + 0.4 * rng.float()) / F64(count)
    sketches.turned([Point { x: size - rng.below(dent), y: 0 }], angle)[0]
  })
}

test "a shape is symmetrical if its mirror image is within 0.03 mm, however that has to be laid" (
  seed: u64,
) {
  var rng = random.new(seed)
  upper = half_shape(edit rng)
  reach = geometry.nearest(geometry.distance(Point { x: 0, y: 0 }, upper[0]))
  var corners = [Point { x: reach, y: 0 }] + upper
  if rng.chance(0.5) { corners.push(Point { x: -reach, y: 0 }) }
  corners += upper.reversed().map(corner => Point { ..corner, y: -corner.y })

  // Each corner is up to 0.015 mm out, so it's within 0.03 mm of its counterpart's image.
  drawn = sketches.turned(corners, rng.float() * 7.0).map(corner => {
    corner.plus(sketches.turned([Point { x: 13, y: 0 }], rng.float() * 7.0)[0])
  })

  expect is_symmetrical(mosaics.redrawn(edit rng, drawn, mosaics.nudge(edit rng, 100 * mm)))
}

// At best, the mirror image is laid half the bump's height out, on both long sides.
test "a bar with a bump is symmetrical up to 0.045 mm, and never past 0.05 mm" (seed: u64) {
  var rng = random.new(seed)
  (length, is_low) = (rng.between(20 * mm, 900 * mm), each(false, true))
  (width, at) = (rng.between(2 * mm, length / 2), rng.between(2 * mm, length / 3))
  height = if is_low { rng.between(0, 86) } else { rng.between(104, 200) }
  bump = [(at - mm, 0), (at, -height), (at + mm, 0)]
  bar = corners_at(bump + [(length, 0), (length, width), (0, width), (0, 0)])
  drawn =
    mosaics.redrawn(edit rng, sketches.turned(bar, rng.float() * 7.0), mosaics.nudge(edit rng, mm))
  expect is_symmetrical(drawn) == is_low
}
