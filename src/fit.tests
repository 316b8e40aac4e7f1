import math
import random
import ./geometry { Coordinate, Length, Millimeters, Tolerance }
import ./layout { Piece }
import ./mosaics { Mosaic }
import ./plain
import ./repeat { Repeat }
import ./sketches { block, mm, sketch, star_and_cross }

const hundred = Repeat { width: 100, height: 100 }

// Returns whether there's a gap, and whether there's an overlap.
fn faults(repeat: Repeat, drawn: [Piece], tolerance: Tolerance = 0.5) -> (Bool, Bool) {
  layout = Layout(repeat, tolerance, drawn)
  survey = Survey(layout)
  (not survey.gaps().is_empty(), not survey.overlaps(1).is_empty())
}

test "stars and crosses close, even at the finest tolerance" {
  expect faults(hundred, star_and_cross(), each(0.01, 0.5, 4)) == (false, false)
}

test "stars alone leave a gap, and a crowded repeat overlaps" {
  expect faults(hundred, star_and_cross()[..1]) == (true, false)
  expect faults(Repeat { width: 98, height: 100 }, star_and_cross()).1
}

test "a joint may be as wide as the tolerance, and no wider" {
  expect faults(hundred, [block("a", 0, 0, 100 * mm - 500, 100 * mm)]) == (false, false)
  expect faults(hundred, [block("a", 0, 0, 100 * mm - 502, 100 * mm)]) == (true, false)
  expect faults(hundred, [block("a", 0, 0, 100 * mm, 100 * mm + 500)]) == (false, false)
  expect faults(hundred, [block("a", 0, 0, 100 * mm, 100 * mm + 502)]) == (false, true)
}

test "a gap is wider where two joints cross" {
  expect faults(hundred, [block("a", 0, 0, 100 * mm - 340, 100 * mm - 340)]) == (false, false)
  expect faults(hundred, [block("a", 0, 0, 100 * mm - 360, 100 * mm - 360)]) == (true, false)
}

test "a gap and an overlap of the same area don't cancel out" {
  halves = [block("a", 0, 0, 50 * mm, 100 * mm), block("b", 49 * mm, 0, 50 * mm, 100 * mm)]
  expect faults(hundred, halves) == (true, true)
}

test "a piece that lies wholly on another is an overlap" {
  ground = block("a", 0, 0, 100 * mm, 100 * mm)
  expect faults(hundred, [ground, block("a", 940 * mm, 40 * mm, mm, mm)]) == (false, true)
  expect faults(hundred, [ground, block("b", 0, 0, 100 * mm, 100 * mm)]) == (false, true)
}

test "hexagons close only if their rows are shifted" {
  corners = [(0, 20_000), (17_321, 10_000), (17_321, -10_000)]
  hexagon = sketch("hexagon", "a", corners + corners.map(((x, y)) => (-x, -y)))
  honeycomb = Repeat { width: 34.641, height: 30, shift: 17.321 }
  expect faults(honeycomb, [hexagon], 0.01) == (false, false)
  expect faults(Repeat { ..honeycomb, shift: 0 }, [hexagon]) == (true, true)
}

// Returns how far a point is inside the two tiles that it's deepest in, by trying all nearby ones.
fn deepest_two(point: Point, pieces: [Piece]) -> (F64, F64) {
  var depths = List<F64>()
  for x in [-100 * mm, 0, 100 * mm] {
    for y in [-100 * mm, 0, 100 * mm] {
      moved = Point { x: point.x + x, y: point.y + y }
      for piece in pieces { depths.push(plain.depth(moved, piece.corners)) }
    }
  }

  depths.sort_by(depth => -depth)
  (depths[0], depths[1])
}

test "with one corner out of place, the survey agrees with plain measuring" (seed: u64) {
  var rng = random.new(seed), pieces = star_and_cross(), corners = pieces[0].corners
  index = rng.below(corners.size)
  was = corners[index]
  corners[index] = Point { x: was.x + rng.below(1_600) - 800, y: was.y + rng.below(1_600) - 800 }
  pieces[0] = Piece(0, "khatam", "star", corners)

  layout = Layout(hundred, 0.5, pieces)
  survey = Survey(layout)
  (gaps, overlaps) = (survey.gaps(), survey.overlapping_pairs(9))
  for at in gaps { expect deepest_two(at, pieces).0 < -245.0 }
  for overlap in overlaps { expect deepest_two(overlap.at, pieces).1 > 245.0 }

  for _ in 0..100 {
    point = Point { x: was.x + rng.below(2 * mm) - mm, y: was.y + rng.below(2 * mm) - mm }
    (first, second) = deepest_two(point, pieces)
    if first < -250.1 { expect not gaps.is_empty() }
    if second > 250.1 { expect not overlaps.is_empty() }
  }
}

test "a mosaic that closes has no faults, at any tolerance" (seed: u64, tolerance: Tolerance) {
  var rng = random.new(seed)
  mosaic = mosaics.closed(edit rng)
  expect faults(mosaic.repeat, mosaic.pieces, tolerance) == (false, false)
}

type Slip = corner | piece | extra_piece | width | height | shift

// Returns the mosaic with its first piece or its repeat out by this much.
fn slipped(mosaic: Mosaic, slip: Slip, by: Point) -> Mosaic {
  var repeat = mosaic.repeat, pieces = mosaic.pieces, corners = pieces[0].corners
  moved = corners.map(corner => corner.plus(by))
  match slip {
    :corner => corners[0] = moved[0]
    :piece => corners = moved
    :extra_piece => pieces.push(Piece(pieces.size, "extra", "extra", moved))
    :width => repeat.width = Length(repeat.width + Millimeters.units(by.x))
    :height => repeat.height = Length(repeat.height + Millimeters.units(by.y))
    :shift => repeat.shift = Coordinate(repeat.shift + Millimeters.units(by.x))
  }

  pieces[0] = Piece(0, pieces[0].shape, pieces[0].group, corners)
  Mosaic { repeat, pieces }
}

// Returns how far a point is inside each tile around it, with that tile's piece, deepest first.
fn depths(mosaic: Mosaic, point: Point) -> List<(F64, Int)> {
  plain.lay(mosaic.repeat, mosaic.pieces, point, 4 * mm)
    .map(tile => (plain.depth(point, tile.corners), tile.piece))
    .sorted_by(((depth, _)) => -depth)
}

test "whatever slips in a mosaic, the survey agrees with plain measuring" (seed: u64, slip: Slip) {
  var rng = random.new(seed)
  tolerance = rng.between(20, 1_000)
  mosaic = slipped(mosaics.closed(edit rng), slip, mosaics.nudge(edit rng, 2 * tolerance))
  layout = Layout(mosaic.repeat, Tolerance(Millimeters.units(tolerance)), mosaic.pieces)
  survey = Survey(layout)
  (gaps, overlaps) = (survey.gaps(), survey.overlapping_pairs(1_000))

  radius = F64(tolerance) / 2.0
  for at in gaps { expect depths(mosaic, at)[0].0 < -0.98 * radius }
  for overlap in overlaps {
    deep = depths(mosaic, overlap.at).filter(((depth, _)) => depth > 0.98 * radius)
    expect deep.size >= 2
    expect [overlap.first, overlap.second].all(piece => deep.any(each => each.1 == piece))
  }

  // These are near corners, and half of them are near the first piece's first one.
  for _ in 0..40 {
    piece = mosaic.pieces[rng.below(mosaic.pieces.size)]
    corner = if rng.chance(0.5) { mosaic.pieces[0].corners[0] } else { rng.choice(piece.corners) }
    near = depths(mosaic, (corner else never).plus(mosaics.nudge(edit rng, 3 * tolerance)))
    if near[0].0 < -radius - 0.1 { expect not gaps.is_empty() }
    if near[1].0 > radius + 0.1 {
      pair = (min(near[0].1, near[1].1), max(near[0].1, near[1].1))
      expect overlaps.any(overlap => (overlap.first, overlap.second) == pair)
    }
  }
}

test "a mosaic that lacks any one piece has a gap" (seed: u64, tolerance: Tolerance) {
  var rng = random.new(seed)
  mosaic = mosaics.closed(edit rng)
  expect faults(mosaic.repeat, mosaic.pieces[1..], tolerance) == (true, false)
}

// Returns the overlaps among these outlines, in a repeat that keeps its neighbors far from them.
fn overlaps_among(outlines: [List<Point>], tolerance: Tolerance) -> List<Overlap> {
  drawn = sketches.pieces_of(outlines, _ => "a")
  layout = Layout(Repeat { width: 2_000, height: 2_000 }, tolerance, drawn)
  Survey(layout).overlaps(20)
}

// A square around the origin, at any slant.
fn patch(edit rng: random.Rng, side: Int) -> List<Point> {
  sketches.turned(block("a", -side / 2, -side / 2, side, side).corners, rng.float() * 7.0)
}

// Strips at any slant, which reach at least this far from the origin. One of the joints between
// them is centered on it.
fn strips(edit rng: random.Rng, width: Int, joint: Int, reach: Int) -> List<List<Point>> {
  (pitch, slant) = (width + joint, rng.float() * 7.0)
  (start, each_way) = (joint / 2, reach / pitch + 2)
  List.filled_by(2 * each_way, index => {
    left = start + (index - each_way) * pitch
    sketches.turned(block("a", left, -reach, width, 2 * reach).corners, slant)
  })
}

test "a tile that's wider than the tolerance overlaps whatever it lies on" (
  seed: u64,
  tolerance: Tolerance,
) {
  var rng = random.new(seed), outlines = List<List<Point>>()
  limit = tolerance.units

  // Joints of half the tolerance never excuse a tile, and none excuses one that's twice as wide.
  (least, widest) = each((limit + 6, limit / 2 - 3), (2 * limit + 6, limit - 3))
  side = least + rng.below(each(2, limit))
  if each(false, true) {
    outlines = strips(edit rng, rng.between(limit / 4, 2 * limit), rng.between(0, widest), 2 * side)
  } else {
    apex = mosaics.nudge(edit rng, side)
    outlines = sketches.sunburst(rng.between(1, 32), 400 * mm).map(ray => sketches.moved(ray, apex))
  }

  expect overlaps_among(outlines, tolerance).is_empty()
  top = rng.below(outlines.size + 1)
  outlines.insert(top, patch(edit rng, side))
  found = overlaps_among(outlines, tolerance)
  expect not found.is_empty()
  for overlap in found {
    expect overlap.first == top or overlap.second == top
    expect plain.depth(overlap.at, outlines[top]) > 0.0
  }
}

test "two layers overlap even if every piece of both is narrow" (seed: u64, tolerance: Tolerance) {
  var rng = random.new(seed), outlines = List<List<Point>>()
  for _ in 0..2 {
    width = rng.between(max(tolerance.units / 20, 8), tolerance.units)
    outlines += strips(edit rng, width, rng.between(0, width / 20), 2 * tolerance.units)
  }

  expect not overlaps_among(outlines, tolerance).is_empty()
}

test "rays overlap if their tips cross by more than the tolerance, and not by less" (seed: u64) {
  var rng = random.new(seed)
  (count, tolerance) = (rng.between(8, 128), rng.between(500, 4_000))
  (step, is_wide) = (math.tau / F64(count), each(false, true))

  // Every point that's this close to the center is in two of them.
  percent = if is_wide { rng.between(52, 100) } else { rng.between(1, 38) }
  past = tolerance * percent / 100
  half_end = geometry.nearest(F64(400 * mm) * (step / 2.0).tan())
  ray = sketch("ray", "a", [(-past, 0), (400 * mm - past, -half_end), (400 * mm - past, half_end)])
  rays = List.filled_by(count, index => sketches.turned(ray.corners, step * F64(index)))
  expect overlaps_among(rays, Tolerance(Millimeters.units(tolerance))).is_empty() != is_wide
}

test "rims of a fifth of the tolerance are no overlap, wherever a few pieces meet" (seed: u64) {
  var rng = random.new(seed)
  (mosaic, tolerance) = (mosaics.closed(edit rng), rng.between(50, 4_000))
  outlines = mosaic.pieces.map(piece => sketches.grown(piece.corners, tolerance / 10 - 1))
  drawn = sketches.pieces_of(outlines, _ => "a")
  expect faults(mosaic.repeat, drawn, Tolerance(Millimeters.units(tolerance))) == (false, false)
}

test "an overlap is wider where two rims cross" {
  expect faults(hundred, [block("a", 0, 0, 100 * mm + 335, 100 * mm + 335)]) == (false, false)
  expect faults(hundred, [block("a", 0, 0, 100 * mm + 360, 100 * mm + 360)]) == (false, true)
}

test "rims pass up to the limits that README.md gives" {
  (count, rim) = each((3, 416), (4, 333), (6, 208), (8, 156), (16, 78), (64, 19))
  half_end = geometry.nearest(F64(100 * mm) * (math.pi / F64(count)).tan())
  ray = sketch("ray", "a", [(0, 0), (100 * mm, -half_end), (100 * mm, half_end)])
  tips = List.filled_by(count, index => {
    sketches.grown(sketches.turned(ray.corners, math.tau * F64(index) / F64(count)), rim / 2)
  })

  expect overlaps_among(tips, 0.5).is_empty()
}

test "a slim piece may lap each of its neighbors by a quarter of the tolerance" {
  wedge = sketch("wedge", "a", [(0, -124), (90 * mm, -124), (90 * mm, 2_124), (0, 124)])
  above = sketch("above", "a", [(0, 0), (90 * mm, 2_000), (0, 50 * mm)])
  below = block("a", 0, -50 * mm, 90 * mm, 50 * mm)
  expect overlaps_among([wedge.corners, above.corners, below.corners], 0.5).is_empty()
}
