import math
import random
import ./fit { Survey }
import ./geometry { Millimeters, Tolerance }
import ./layout { Piece }
import ./mosaics
import ./plain
import ./repeat { Repeat }
import ./sketches { block, corners_at, mm, sketch, star_and_cross }

// Marks every pair of groups, and returns those that touch.
fn touching(
  drawn: [Piece],
  repeat: Repeat = Repeat { width: 100, height: 100 },
  tolerance: Tolerance = 0.5,
) -> Text {
  marked = drawn.flat_map(a => drawn.map(b => (Name(a.group), Name(b.group))))
  contacts(Layout(repeat, tolerance, drawn), marked)
    .map(contact => "{contact.groups.0}/{contact.groups.1}")
    .sorted()
    .join(" ")
}

test "stars touch crosses, and meet each other only at their tips" {
  expect touching(star_and_cross()) == "ground/star"
}

test "a checkerboard's diagonals don't touch, even if the tiles are a little large or small" {
  side = 50 * mm + each(-300, 0, 300, 500)
  board = [
    block("black", 0, 0, side, side),
    block("white", 50 * mm, 0, side, side),
    block("white", 0, 50 * mm, side, side),
    block("black", 50 * mm, 50 * mm, side, side),
  ]
  expect touching(board) == "black/white"
}

test "pieces touch across the edge of the repeat" {
  stripes = [("a", 0), ("b", 25), ("c", 50), ("d", 75)].map(
    ((group, left)) => block(group, left * mm, 0, 25 * mm, 100 * mm)
  )
  expect touching(stripes) == "a/a a/b a/d b/b b/c c/c c/d d/d"
}

test "pieces touch along part of an edge, and across a joint as wide as the tolerance" {
  square = block("a", 0, 0, 20 * mm, 20 * mm)
  expect touching([square, block("b", 20 * mm + 500, 19 * mm, 20 * mm, 20 * mm)]) == "a/b"
  expect touching([square, block("b", 20 * mm + 510, 0, 20 * mm, 20 * mm)]) == ""
}

test "a slim ray keeps its neighbors apart" {
  rays = [
    sketch("ray", "a", [(0, 0), (40 * mm, 0), (40 * mm, 4 * mm)]),
    sketch("ray", "b", [(0, 0), (40 * mm, 4 * mm), (40 * mm, 8 * mm)]),
    sketch("ray", "c", [(0, 0), (40 * mm, 8 * mm), (40 * mm, 12 * mm)]),
  ]
  expect touching(rays) == "a/b b/c"
}

test "pairs that aren't marked are left out" {
  layout = Layout(Repeat { width: 100, height: 100 }, 0.5, star_and_cross())
  expect contacts(layout, [("star", "star")]).is_empty()
  expect contacts(layout, [("star", "ground"), ("ground", "star")]).size == 1
}

test "pieces touch along a curve whose edges are each shorter than the tolerance" {
  curve = List.filled_by(20, i => (i * 300, i * i * 5))
  expect touching([
    sketch("cup", "a", curve + [(0, 9 * mm)]),
    sketch("cap", "b", curve + [(6 * mm, -9 * mm)]),
  ]) == "a/b"
}

test "pieces touch across a shifted row, whichever of them is drawn first" {
  var drawn: List<Piece> = [
    block("low", 0, 0, 20 * mm, 20 * mm),
    block("high", 30 * mm, 80 * mm, 20 * mm, 20 * mm),
  ]
  if each(false, true) { drawn.reverse() }
  expect touching(drawn, Repeat { width: 100, height: 100, shift: 30 }) == "high/low"
  expect touching(drawn, Repeat { width: 100, height: 100, shift: -30 }) == ""
}

test "in a mosaic that closes, pieces touch just if they share an edge" (
  seed: u64,
  tolerance: Tolerance,
) {
  var rng = random.new(seed)
  mosaic = mosaics.closed(edit rng)
  marked = mosaic.pieces.flat_map(a => mosaic.pieces.map(b => (Name(a.group), Name(b.group))))
  found = contacts(Layout(mosaic.repeat, tolerance, mosaic.pieces), marked)

  piece = mosaic.pieces[rng.below(mosaic.pieces.size)]
  around = plain.lay(mosaic.repeat, mosaic.pieces, piece.corners[0], 40 * mm)
    .filter(tile => tile.corners != piece.corners)
  for index, other in mosaic.pieces {
    tiles = around.filter(tile => tile.piece == index)
    lengths = tiles.map(tile => plain.shared_length(piece.corners, tile.corners))
    count = found.count(contact => {
      contact.groups == (piece.group, other.group) or contact.groups == (other.group, piece.group)
    })

    if lengths.any(length => length > F64(tolerance.units + 1)) { expect count == 1 }

    // Where two corners only just miss each other, edges can run together without being shared.
    is_near_miss = tiles.flat_map(tile => tile.corners).any(corner => {
      piece.corners.any(own => own != corner and own.minus(corner).is_within(2 * tolerance.units))
    })

    if lengths.all(length => length == 0.0) and not is_near_miss { expect count == 0 }
  }
}

test "a joint that's too narrow to be a gap never keeps pieces apart" {
  tolerance: Tolerance = each(0.01, 0.5, 0.501, 4)
  joint = tolerance.units + each(-1..=3)
  stripe = if each(false, true) {
    block("a", 0, 0, 100 * mm - joint, 100 * mm)
  } else {
    block("a", 0, 0, 100 * mm, 100 * mm - joint)
  }

  // `other` is one joint from each of the stripe's long sides.
  (width, height) = (stripe.bounds.right, stripe.bounds.top)
  (repeat, other) = if width < height {
    (Repeat { width: 200, height: 100 }, block("b", 100 * mm, 0, width, height))
  } else {
    (Repeat { width: 100, height: 200 }, block("b", 0, 100 * mm, width, height))
  }

  layout = Layout(repeat, tolerance, [stripe, other])
  expect not Survey(layout).gaps().is_empty() or contacts(layout, [("a", "b")]).size == 1
}

// The wedge would be a needle that nobody could cut, so it stops short of its point.
test "pieces touch along a joint that widens, until something comes between them" {
  low = block("a", 0, -20 * mm, 80 * mm, 20 * mm)
  high = sketch("slant", "c", [(0, 0), (80 * mm, 2 * mm), (80 * mm, 20 * mm), (0, 20 * mm)])
  tip = each(mm, 10 * mm, 20 * mm)
  blunt = sketch("wedge", "b", [(tip, 0), (80 * mm, 0), (80 * mm, 2 * mm), (tip, tip / 40)])
  sharp = sketch("wedge", "b", [(0, 0), (80 * mm, 0), (80 * mm, 2 * mm)])
  expect touching([low, high, blunt]) == "a/b a/c b/c"
  expect touching([low, high, sharp]) == "a/b b/c"
}

test "a tip that pokes into a widening joint doesn't keep its sides apart" {
  low = block("a", 0, -20 * mm, 80 * mm, 20 * mm)
  high = sketch("slant", "c", [(0, 0), (80 * mm, 900), (80 * mm, 20 * mm), (0, 20 * mm)])
  spike = sketch("spike", "b", [(mm, 0), (-15 * mm, mm), (-15 * mm, -mm)])
  expect touching([low, high, spike]).contains("a/c")
}

test "a joint is found between a piece that laps over its end and one that fills the rest" {
  low = block("a", 0, -20 * mm, 80 * mm, 20 * mm)
  high = sketch("slant", "c", [(0, 0), (80 * mm, 2 * mm), (80 * mm, 20 * mm), (0, 20 * mm)])
  blunt = sketch("wedge", "b", [(9 * mm, 0), (80 * mm, 0), (80 * mm, 2 * mm), (9 * mm, 225)])
  lapping = block("d", -10 * mm, -20 * mm, 10 * mm + 500, 40 * mm)
  expect touching([low, high, blunt, lapping]).contains("a/c")
}

test "a wedge's sides touch wherever it's bare for longer than the tolerance" (seed: u64) {
  var rng = random.new(seed)
  run = rng.between(4, 80)
  (end, narrow) = (80 * mm, 500 * run)  // The wedge is 0.5 mm wide at `narrow`.

  // It's bare from `from` to `to`, and other pieces fill the rest.
  from = if rng.chance(0.2) { 0 } else { rng.below(narrow - 600) }
  is_bare = rng.chance(0.8)
  to = if is_bare { min(from + rng.between(520, 3 * mm), narrow) } else { from }
  var drawn: List<Piece> = [
    block("a", 0, -20 * mm, end, 20 * mm),
    sketch("slant", "c", [(0, 0), (end, end / run), (end, 30 * mm), (0, 30 * mm)]),
    sketch("spike", "b", [(from, -5), (from, from / run + 5), (-9 * mm, mm), (-9 * mm, -mm)]),
    sketch("wedge", "b", [(to - 5, -5), (end, 0), (end, end / run), (to - 5, to / run + 5)]),
  ]
  rng.shuffle(edit drawn)

  angle = rng.float() * 7.0
  turned =
    drawn.map(piece => Piece(0, piece.shape, piece.group, sketches.turned(piece.corners, angle)))
  expect touching(turned, Repeat { width: 300, height: 300 }).contains("a/c") == is_bare
}

test "edges that cross touch where they overlap, even if the rest is filled" {
  low = block("a", 0, -20 * mm, 80 * mm, 20 * mm)
  high = sketch("slant", "c", [(0, -400), (80 * mm, 3_600), (80 * mm, 20 * mm), (0, 20 * mm)])
  wedge = sketch("wedge", "b", [(8 * mm, 0), (80 * mm, 0), (80 * mm, 3_600)])
  expect touching([low, high, wedge]) == "a/b a/c b/c"
}

test "a tip doesn't touch the edge that it meets, even close to that edge's end" {
  x = each(300, 1_000, 1_400, 10 * mm)
  expect touching([
    block("a", 0, -20 * mm, 40 * mm, 20 * mm),
    sketch("left", "b", [(x, 0), (x - 20 * mm, 20 * mm), (x - 20 * mm, 0)]),
    sketch("tip", "c", [(x, 0), (x + 20 * mm, 20 * mm), (x - 20 * mm, 20 * mm)]),
    sketch("right", "b", [(x, 0), (x + 20 * mm, 0), (x + 20 * mm, 20 * mm)]),
  ]) == "a/b b/c"
}

test "whether two pieces touch doesn't depend on which is drawn first" (seed: u64) {
  var rng = random.new(seed)
  drawn = List.filled_by(2, index => {
    Piece(0, "chip", "g{index}", List.filled_by(3, _ => mosaics.nudge(edit rng, mm)))
  })

  if drawn.any(piece => not geometry.is_simple(piece.corners)) { return }
  expect touching(drawn) == touching(drawn.reversed())
}

// Returns a few of a sunburst's rays, side by side. They may have corners along their sides, and
// bend there. Each one's point may be rounded in its own way.
fn fan(edit rng: random.Rng, tolerance: Int) -> List<List<Point>> {
  (step, start) = (math.tau / F64(rng.between(16, each(100, 2_000))), rng.float() * 7.0)
  length = max(geometry.nearest(3.0 * F64(tolerance) / step), 20 * mm)
  var bends: List<(Int, F64)> = [(length, 0.0)]
  for _ in 0..rng.below(4) {
    bends.insert(0, (bends[0].0 * rng.between(10, 90) / 100, bends[0].1 + rng.float() / 20.0))
  }

  spokes = List.filled_by(rng.between(4, 9), index => bends.map(((x, twist)) => {
    sketches.turned([Point { x, y: 0 }], start + twist + step * F64(index))[0]
  }))

  List.filled_by(spokes.size - 1, index => {
    point = if rng.chance(0.5) { Point { x: rng.below(2), y: rng.below(2) } } else { origin }
    mosaics.redrawn(edit rng, [point] + spokes[index] + spokes[index + 1].reversed(), origin)
  })
}

const origin = Point { x: 0, y: 0 }

test "rays touch just their neighbors, however slim they are and at any tolerance" (
  seed: u64,
  tolerance: Tolerance,
) {
  var rng = random.new(seed)
  drawn = sketches.pieces_of(fan(edit rng, tolerance.units), index => ["a", "b"][index % 2])
  expect touching(drawn, Repeat { width: 10_000, height: 10_000 }, tolerance) == "a/b"
}

// A piece with a row of strips along its top, whose ends are each this wide and in this group. The
// strips lean. If there's any `play`, they have joints between them, and the piece laps them or
// stops short of them.
fn fringed(edit rng: random.Rng, ends: [(Int, Text)], play: Int) -> List<Piece> {
  (lean, joint) = (rng.between(-30 * mm, 30 * mm), rng.between(0, play / 4))
  var outlines = List<List<Point>>(), left = 0
  for (width, _) in ends {
    corners = [(left, 0), (left + width, 0), (left + width + lean, 30 * mm), (left + lean, 30 * mm)]
    outlines.push(corners_at(corners))
    left += width + joint
  }

  // Its outline may start from the corner along its top. Beside a corner, the sides of one leaning
  // strip can be enough to touch it, so an exact fit has that corner out of the way.
  top = rng.between(-play, play)
  (low, high, middle) =
    (-40 * mm, left + 40 * mm, if play == 0 { -35 * mm } else { rng.below(left) })
  corners = [(low, -30 * mm), (high, -30 * mm), (high, top), (middle, top), (low, top)]
  outlines.push(corners_at(corners))

  angle = rng.float() * 7.0
  sketches.pieces_of(
    outlines.map(outline => mosaics.redrawn(edit rng, sketches.turned(outline, angle), origin)),
    index => ends.get(index)?.1 else "center",
  )
}

test "a group touches a piece just if a run of short joints has twice the tolerance of it" (
  seed: u64,
) {
  var rng = random.new(seed), along = 0, most = 0
  (tolerance, share) = (rng.between(500, 4_000), rng.float())
  long: (Int, Text) = (3 * tolerance, "long")
  var ends: List<(Int, Text)> = [long]
  widest = rng.between(tolerance / 5, tolerance - 5)
  for _ in 0..rng.between(1, 30) {
    width = rng.between(widest / 2, widest)
    if rng.chance(0.1) {
      ends.push(long)
      along = 0
    } else if rng.chance(share) {
      ends.push((width, "a"))
      along += width
    } else {
      ends.push((width, "b"))
    }

    most = max(most, along)
  }

  repeat = Repeat { width: 1_000, height: 1_000 }
  play = each(0, tolerance / 2)
  drawn = fringed(edit rng, ends + [long], play)
  layout = Layout(repeat, Tolerance(Millimeters.units(tolerance)), drawn)
  found = contacts(layout, [("center", "a")])
  if most > 2 * tolerance + 30 { expect found.size == 1 }
  if most < 2 * tolerance - 30 and play == 0 { expect found.is_empty() }
}

test "a center touches the rays all round it, however many there are" (
  seed: u64,
  tolerance: Tolerance,
) {
  var rng = random.new(seed)
  (per_side, half) = (rng.between(1, 40), rng.between(tolerance.units, 5 * tolerance.units) + 100)
  center = block("center", -half, -half, 2 * half, 2 * half).corners
  rays = sketches.sunburst(per_side, 900 * mm, trim: half)
  drawn = sketches.pieces_of(rays + [center], index => {
    if index == rays.size { "center" } else { ["a", "b"][index % 2] }
  })

  expect touching(drawn, Repeat { width: 2_000, height: 2_000 }, tolerance)
    == "a/b a/center b/center"
}

test "pieces that meet at corners don't add up, even if their edges are all short" {
  side = 20 * mm + each(0, 1_000, 2_500)
  square = plain.around(block("a", 0, 0, side, side).corners, each(1_500, 30 * mm))
  start = each(0, 1, 2) * square.size / 8
  outlines = [(0, 0), (1, 1), (1, 0), (0, 1)].map(((x, y)) => {
    sketches.moved(square[start..] + square[..start], Point { x: x * 20 * mm, y: y * 20 * mm })
  })

  board = sketches.pieces_of(outlines, index => ["black", "white"][index / 2])
  expect touching(board, Repeat { width: 40, height: 40 }, 4) == "black/white"
}
