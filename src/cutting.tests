import random
import ./figures { Figure }
import ./geometry { Millimeters, Tolerance }
import ./layout { Piece }
import ./mosaics { Mosaic }
import ./plain { Laid, Shaped }
import ./repeat { Repeat }
import ./sketches { block, mm, sketch, star_and_cross }
import ./stencils { box, circle }

const hundred = Repeat { width: 100, height: 100 }

fn panel_of(width: Int, height: Int) -> Rect {
  Rect { left: 0, bottom: 0, right: width, top: height }
}

// Returns the whole and border tiles of one group.
fn tally(layout: Layout, panel: Rect, wanted: Str) -> (Int, Int) {
  counts = count(layout, panel_tiles(layout, panel), Panel(panel, layout.tolerance))
    .filter_map(((_, group, _), each) => if group == wanted { each } else { none })
  (counts.sum(each => each.whole), counts.sum(each => each.border))
}

type Repeats = Int where 1 <= it <= 12

test "a star that's drawn at all four corners is counted once" (across: Repeats, up: Repeats) {
  var drawn = star_and_cross()
  star = drawn[0]
  for (x, y) in [(100 * mm, 0), (0, 100 * mm), (100 * mm, 100 * mm)] {
    drawn.push(Piece(0, "khatam", "star", star.corners.map(corner => corner.plus(Point { x, y }))))
  }

  layout = Layout(hundred, 0.5, drawn)
  panel = panel_of(across * 100 * mm, up * 100 * mm)
  expect tally(layout, panel, "star") == ((across - 1) * (up - 1), 2 * (across + up))
  expect tally(layout, panel, "ground") == (across * up, 0)
}

test "every other row of bricks has a border piece at each end" {
  wall =
    Layout(Repeat { width: 100, height: 50, shift: 50 }, 0.5, [block("a", 0, 0, 100 * mm, 50 * mm)])
  expect tally(wall, panel_of(400 * mm, 200 * mm), "a") == (14, 4)
}

test "half the tolerance is allowed either way at the panel's edge" {
  squares = Layout(hundred, 0.5, [block("a", 0, 0, 100 * mm, 100 * mm)])
  expect tally(squares, panel_of(200 * mm - 251, 100 * mm), "a") == (1, 1)
  expect tally(squares, panel_of(200 * mm - 250, 100 * mm), "a") == (2, 0)
  expect tally(squares, panel_of(200 * mm + 250, 100 * mm), "a") == (2, 0)
  expect tally(squares, panel_of(200 * mm + 251, 100 * mm), "a") == (2, 1)
}

test "a tile counts only if it's really in the panel, even a panel that's all inside it" {
  lower = sketch("half", "lower", [(0, 0), (100 * mm, 0), (0, 100 * mm)])
  upper = sketch("half", "upper", [(100 * mm, 100 * mm), (100 * mm, 0), (0, 100 * mm)])
  layout = Layout(hundred, 0.5, [lower, upper])
  panel = panel_of(20 * mm, 20 * mm).moved(Point { x: 10 * mm, y: 10 * mm })
  expect tally(layout, panel, "lower") == (0, 1) and tally(layout, panel, "upper") == (0, 0)
}

test "a sliver and the joint next to it can be a gap together" {
  layout = Layout(hundred, 0.5, [block("a", 0, 0, 100 * mm - 400, 100 * mm)])
  (narrow, wide) = (panel_of(100 * mm + 90, 50 * mm), panel_of(100 * mm + 200, 50 * mm))
  expect edge_gap(Survey(layout), panel_tiles(layout, narrow), Panel(narrow, 0.5)) is none
  expect edge_gap(Survey(layout), panel_tiles(layout, wide), Panel(wide, 0.5)) is some(at)
    and at.x > 99 * mm
}

test "groups that share a glaze share a line" {
  counts: Counts = Map.of_pairs([
    (("star", "a", false), Count { whole: 1, border: 2 }),
    (("star", "b", false), Count { whole: 10, border: 20 }),
    (("kite", "a", false), Count { whole: 5 }),
  ])
  totals = by_glaze(counts, Map.of_pairs([("a", "blue"), ("b", "blue")]))
  expect totals.size == 2 and totals.get(("star", "blue", false)) == Count { whole: 11, border: 22 }
}

// Moves a panel so that two of its edges pass close to a corner of the mosaic.
fn grazing_panel(edit rng: random.Rng, mosaic: Mosaic, tolerance: Int) -> Rect {
  panel = mosaics.panel(edit rng)
  own = Point {
    x: if rng.chance(0.5) { panel.left } else { panel.right },
    y: if rng.chance(0.5) { panel.bottom } else { panel.top },
  }

  panel.moved(mosaic.pieces[0].corners[0].plus(mosaics.nudge(edit rng, tolerance)).minus(own))
}

fn reaches_in(tile: Laid, panel: Rect, by: F64) -> Bool {
  (left, bottom) = (F64(panel.left) + by, F64(panel.bottom) + by)
  plain.reaches_into(tile.corners, left, bottom, F64(panel.right) - by, F64(panel.top) - by)
}

// Returns the tiles that reach more than half the tolerance into the panel. Returns none if there's
// one that's too close to call on a grid of micrometers.
fn laid_by_hand(mosaic: Mosaic, panel: Rect, tolerance: Int) -> List<Laid>? {
  near = plain.lay(mosaic.repeat, mosaic.pieces, panel.center(), 51 * mm)
    .filter(tile => reaches_in(tile, panel, F64(tolerance) / 2.0))
  if near.all(tile => reaches_in(tile, panel, F64(tolerance) / 2.0 + 1.1)) { near } else { none }
}

test "a mosaic's counts are those of laying it by hand" (seed: u64, tolerance: Tolerance) {
  var rng = random.new(seed)
  mosaic = mosaics.closed(edit rng)
  panel = grazing_panel(edit rng, mosaic, tolerance.units)
  laid = laid_by_hand(mosaic, panel, tolerance.units) else return

  // Every piece is drawn again in the row above.
  up = Point { x: mosaic.repeat.shift.units, y: mosaic.repeat.height.units }
  again = mosaic.pieces.map(piece => {
    Piece(0, piece.shape, piece.group, piece.corners.map(corner => corner.plus(up)))
  })

  var expected = Counts()
  for tile in laid {
    overhang = tile.corners.flat_map(corner => {
      [panel.left - corner.x, corner.x - panel.right, panel.bottom - corner.y, corner.y - panel.top]
    })

    piece = mosaic.pieces[tile.piece]
    edit line = expected.get_or_insert((piece.shape, piece.group, false), Count {})
    if overhang.all(by => 2 * by <= tolerance.units) { line.whole += 1 } else { line.border += 1 }
  }

  layout = Layout(mosaic.repeat, tolerance, mosaic.pieces + again)
  expect count(layout, panel_tiles(layout, panel), Panel(panel, layout.tolerance)) == expected
}

test "the tiles that are laid leave a gap in a panel just if it's reported" (seed: u64) {
  var rng = random.new(seed), mosaic = mosaics.closed(edit rng)
  tolerance = rng.between(100, 1_000)

  // With the first piece moved, some of its joints are nearly as wide as the tolerance.
  first = mosaic.pieces[0]
  by = mosaics.nudge(edit rng, tolerance * 2 / 3)
  mosaic.pieces[0] = Piece(0, first.shape, first.group, first.corners.map(each => each.plus(by)))
  layout = Layout(mosaic.repeat, Tolerance(Millimeters.units(tolerance)), mosaic.pieces)
  survey = Survey(layout)
  if not survey.gaps().is_empty() { return }

  panel = grazing_panel(edit rng, mosaic, 2 * tolerance)
  laid = laid_by_hand(mosaic, panel, tolerance) else return
  found = edge_gap(survey, panel_tiles(layout, panel), Panel(panel, layout.tolerance))
  (radius, core) = (F64(tolerance) / 2.0, panel.grown(-tolerance / 2 - 1))
  if found is some(at) {
    expect core.meets(Rect.of(at))
    expect laid.all(tile => plain.depth(at, tile.corners) < -0.98 * radius)
    return
  }

  for _ in 0..20 {
    near = mosaic.pieces[0].corners[0].plus(mosaics.nudge(edit rng, 4 * tolerance))
    at = Point { x: near.x.clamp(core.left, core.right), y: near.y.clamp(core.bottom, core.top) }
    expect laid.any(tile => plain.depth(at, tile.corners) > -radius - 0.1)
  }
}

// Returns the whole and border squares of a shaped panel of 300 by 300 mm, which has no gap.
fn tally_squares(outline: Figure?, openings: [Figure]) -> (Int, Int) {
  squares = Layout(hundred, 0.5, [block("a", 0, 0, 100 * mm, 100 * mm)])
  panel = Panel(panel_of(300 * mm, 300 * mm), 0.5, outline, openings)
  tiles = panel_tiles(squares, panel.area)
  expect edge_gap(Survey(squares), tiles, panel) is none
  total = count(squares, tiles, panel).values()[0]
  (total.whole, total.border)
}

test "half the tolerance is allowed either way at an outline and at an opening" {
  for (right, expected) in [(-251, (3, 3)), (-250, (6, 0)), (250, (6, 0)), (251, (6, 3))] {
    expect tally_squares(box(0, 0, 200 * mm + right, 300 * mm), []) == expected
  }

  for (top, expected) in [(-251, (8, 1)), (-250, (8, 0)), (250, (8, 0)), (251, (7, 1))] {
    expect tally_squares(none, [box(100 * mm, 100 * mm, 200 * mm, 200 * mm + top)]) == expected
  }

  for (left, bottom, right) in [(250, 0, 0), (0, 250, 0), (0, 0, 250), (-250, -250, -250)] {
    opening = box(100 * mm + left, 100 * mm + bottom, 200 * mm - right, 200 * mm)
    expect tally_squares(none, [opening]) == (8, 0)
  }

  // This circle comes nearest to four squares in the middle of their edges.
  expect tally_squares(none, [circle(150 * mm, 150 * mm, 100 * mm + 500)]) == (8, 1)
  expect tally_squares(none, [circle(150 * mm, 150 * mm, 100 * mm + 501)]) == (4, 5)
  expect tally_squares(circle(150 * mm, 150 * mm, 100 * mm + 500), []) == (0, 1)
  expect tally_squares(circle(150 * mm, 150 * mm, 100 * mm + 501), []) == (0, 5)
}

test "an opening cuts the tile that it lies in, unless it's no wider than the tolerance" {
  expect tally_squares(none, [circle(150 * mm, 150 * mm, 5 * mm)]) == (8, 1)
  expect tally_squares(none, [box(150 * mm, 50 * mm, 150 * mm + 500, 250 * mm)]) == (9, 0)
  expect tally_squares(none, [box(150 * mm, 50 * mm, 150 * mm + 502, 250 * mm)]) == (6, 3)
}

test "a strip between two openings takes a tile only if it's wider than the tolerance" {
  left = box(100 * mm, 100 * mm, 150 * mm, 200 * mm)
  expect tally_squares(none, [left, box(150 * mm + 300, 100 * mm, 200 * mm, 200 * mm)]) == (8, 0)
  expect tally_squares(none, [left, box(150 * mm + 502, 100 * mm, 200 * mm, 200 * mm)]) == (8, 1)
}

test "past a corner of an outline the distance is a straight line, unlike at the rectangle's" {
  squares = Layout(hundred, 0.5, [block("a", 0, 0, 100 * mm, 100 * mm)])
  side = 100 * mm - 200
  expect tally(squares, panel_of(side, side), "a") == (1, 0)
  expect tally_squares(box(0, 0, side, side), []) == (0, 1)

  pierced = Panel(panel_of(side + 100 * mm, side), 0.5, none, [circle(50 * mm, 50 * mm, 5 * mm)])
  expect count(squares, panel_tiles(squares, pierced.area), pierced).values()
    == [Count { whole: 1, border: 1 }]
}

test "a panel that's too narrow for any tile has a gap" {
  squares = Layout(hundred, 0.5, [block("a", 0, 0, 100 * mm, 100 * mm)])
  (area, table) = (panel_of(100 * mm, 100 * mm), circle(50 * mm, 50 * mm, 80 * mm))
  panel = each(
    Panel(area, 0.5, box(10 * mm, 0, 10 * mm + 500, 100 * mm)),
    Panel(area, 0.5, table, [circle(50 * mm, 50 * mm, 80 * mm - 900)]),
    Panel(area, 0.5, none, [box(100, 100, 100 * mm - 100, 100 * mm - 100)]),
  )
  tiles = panel_tiles(squares, area)
  expect count(squares, tiles, panel).is_empty()
  expect edge_gap(Survey(squares), tiles, panel) is not none
}

fn prepared(shaped: Shaped, tolerance: Tolerance) -> Panel {
  Panel(shaped.area, tolerance, shaped.outline, shaped.openings)
}

// Returns each tile that's laid, and whether it's whole, or none if one is too close to call.
fn shaped_by_hand(mosaic: Mosaic, shaped: Shaped, tolerance: Int) -> List<(Laid, Bool)>? {
  var laid = List<(Laid, Bool)>()
  for tile in plain.lay(mosaic.repeat, mosaic.pieces, shaped.area.center(), 41 * mm) {
    if not try plain.scores_over(tile.corners, tolerance, point => shaped.depth(point)) { continue }
    is_cut = try plain.scores_over(tile.corners, tolerance, point => -shaped.depth(point))
    laid.push((tile, not is_cut))
  }

  laid
}

test "a shaped mosaic's counts are those of laying it by hand" (seed: u64, tolerance: Tolerance) {
  var rng = random.new(seed), expected = Counts()
  mosaic = mosaics.closed(edit rng)
  shaped = stencils.grazing_panel(edit rng, mosaic.pieces[0].corners[0], tolerance.units)
  for (tile, is_whole) in shaped_by_hand(mosaic, shaped, tolerance.units) else return {
    piece = mosaic.pieces[tile.piece]
    edit line = expected.get_or_insert((piece.shape, piece.group, false), Count {})
    if is_whole { line.whole += 1 } else { line.border += 1 }
  }

  layout = Layout(mosaic.repeat, tolerance, mosaic.pieces)
  expect count(layout, panel_tiles(layout, shaped.area), prepared(shaped, tolerance)) == expected
}

// Returns a panel whose opening is the piece's outline, up to `miss` out of place.
fn panel_without(edit rng: random.Rng, piece: Piece, miss: Int) -> Shaped {
  area = piece.bounds.grown(10 * mm)
  by = mosaics.nudge(edit rng, miss).minus(Point { x: area.left, y: area.bottom })
  Shaped {
    area,
    outline: none,
    openings: [stencils.through(piece.corners.map(corner => corner.plus(by)))],
  }
}

test "the tiles that are laid leave a gap in a shaped panel just if it's reported" (seed: u64) {
  var rng = random.new(seed), mosaic = mosaics.closed(edit rng)
  tolerance = rng.between(1_000, 4_000)

  // With the first piece moved, some of its joints are nearly as wide as the tolerance.
  first = mosaic.pieces[0]
  by = sketches.turned([Point { x: tolerance * 19 / 20, y: 0 }], rng.float() * 7.0)[0]
  mosaic.pieces[0] = Piece(0, first.shape, first.group, first.corners.map(each => each.plus(by)))
  layout = Layout(mosaic.repeat, Tolerance(Millimeters.units(tolerance)), mosaic.pieces)
  survey = Survey(layout)
  if not survey.gaps().is_empty() { return }

  shaped = if rng.chance(0.5) {
    stencils.grazing_panel(edit rng, first.corners[0], tolerance)
  } else {
    panel_without(edit rng, mosaic.pieces[0], tolerance / 3)
  }

  laid = (shaped_by_hand(mosaic, shaped, tolerance) else return).map(((tile, _)) => tile.corners)
  radius = F64(tolerance) / 2.0
  found = edge_gap(survey, panel_tiles(layout, shaped.area), prepared(shaped, layout.tolerance))
  if found is some(at) {
    if laid.is_empty() { return }
    expect shaped.depth(at) > 0.98 * radius
    expect laid.all(corners => plain.depth(at, corners) < -0.98 * radius)
    return
  }

  // A gap can only be in one of the joints that were opened.
  expect not laid.is_empty()
  for tile in plain.lay(mosaic.repeat, [first], shaped.area.center(), 41 * mm) {
    for near in plain.around(tile.corners, tolerance / 4) {
      point = near.plus(mosaics.nudge(edit rng, tolerance / 2))
      if shaped.depth(point) <= radius + 0.1 { continue }
      expect laid.any(corners => plain.depth(point, corners) > -radius - 0.1)
    }
  }
}
