import ./layout { Piece }
import ./repeat { Repeat }
import ./sketches { block, mm, polygon, star_and_cross }

const hundred = Repeat { width: 100, height: 100 }

fn panel_of(width: Int, height: Int) -> Rect {
  Rect { left: 0, bottom: 0, right: width, top: height }
}

// Returns the whole and border tiles of one group.
fn tally(layout: Layout, panel: Rect, wanted: Str) -> (Int, Int) {
  counts = count(layout, panel_tiles(layout, panel), panel)
    .filter_map(((_, group, _), each) => if group == wanted { each } else { none })
  (counts.sum(each => each.whole), counts.sum(each => each.border))
}

type Repeats = Int where 1 <= it <= 12

test "a star that's drawn at all four corners is counted once" (across: Repeats, up: Repeats) {
  var drawn = star_and_cross()
  star = drawn[0]
  for (x, y) in [(100 * mm, 0), (0, 100 * mm), (100 * mm, 100 * mm)] {
    drawn.push(Piece(0, "khatam", "star", star.corners.map(corner => corner.plus(Point { x, y }))))
  }

  layout = Layout(hundred, 0.5, drawn)
  panel = panel_of(across * 100 * mm, up * 100 * mm)
  expect tally(layout, panel, "star") == ((across - 1) * (up - 1), 2 * (across + up))
  expect tally(layout, panel, "ground") == (across * up, 0)
}

test "every other row of bricks has a border piece at each end" {
  wall =
    Layout(Repeat { width: 100, height: 50, shift: 50 }, 0.5, [block("a", 0, 0, 100 * mm, 50 * mm)])
  expect tally(wall, panel_of(400 * mm, 200 * mm), "a") == (14, 4)
}

test "half the tolerance is allowed either way at the panel's edge" {
  squares = Layout(hundred, 0.5, [block("a", 0, 0, 100 * mm, 100 * mm)])
  expect tally(squares, panel_of(200 * mm - 251, 100 * mm), "a") == (1, 1)
  expect tally(squares, panel_of(200 * mm - 250, 100 * mm), "a") == (2, 0)
  expect tally(squares, panel_of(200 * mm + 250, 100 * mm), "a") == (2, 0)
  expect tally(squares, panel_of(200 * mm + 251, 100 * mm), "a") == (2, 1)
}

test "a tile counts only if it's really in the panel, even a panel that's all inside it" {
  lower = polygon("half", "lower", [(0, 0), (100 * mm, 0), (0, 100 * mm)])
  upper = polygon("half", "upper", [(100 * mm, 100 * mm), (100 * mm, 0), (0, 100 * mm)])
  layout = Layout(hundred, 0.5, [lower, upper])
  panel = panel_of(20 * mm, 20 * mm).moved(Point { x: 10 * mm, y: 10 * mm })
  expect tally(layout, panel, "lower") == (0, 1) and tally(layout, panel, "upper") == (0, 0)
}

test "a sliver and the joint next to it can be a gap together" {
  layout = Layout(hundred, 0.5, [block("a", 0, 0, 100 * mm - 400, 100 * mm)])
  (narrow, wide) = (panel_of(100 * mm + 90, 50 * mm), panel_of(100 * mm + 200, 50 * mm))
  expect edge_gap(Survey(layout), panel_tiles(layout, narrow), narrow) is none
  expect edge_gap(Survey(layout), panel_tiles(layout, wide), wide) is some(at) and at.x > 99 * mm
}

test "groups that share a glaze share a line" {
  counts: Counts = Map.of_pairs([
    (("star", "a", false), Count { whole: 1, border: 2 }),
    (("star", "b", false), Count { whole: 10, border: 20 }),
    (("kite", "a", false), Count { whole: 5 }),
  ])
  totals = by_glaze(counts, Map.of_pairs([("a", "blue"), ("b", "blue")]))
  expect totals.size == 2 and totals.get(("star", "blue", false)) == Count { whole: 11, border: 22 }
}
