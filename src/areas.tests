import math
import random
import ./mosaics
import ./plain
import ./sketches { block, mm }
import ./stencils { box, circle }

fn is_about(area: F64, expected: F64) -> Bool { (area - expected).abs() < 0.01 }

test "a tile may be inside a figure, around it, on it or against it" {
  tile = block("a", 0, 0, 100 * mm, 100 * mm).corners
  for (figure, expected) in [
    (circle(50 * mm, 50 * mm, 10_000 * mm), 10_000.0),
    (circle(50 * mm, 50 * mm, 100 * mm), 2_500.0 * math.pi),
    (circle(0, 0, 200 * mm), 2_500.0 * math.pi),
    (circle(150 * mm, 50 * mm, 100 * mm), 0.0),
    (box(-9_000 * mm, -9_000 * mm, 9_000 * mm, 9_000 * mm), 10_000.0),
    (box(0, 0, 100 * mm, 100 * mm), 10_000.0),
    (box(10 * mm, 0, 20 * mm, 30 * mm), 300.0),
    (box(0, 100 * mm, 100 * mm, 200 * mm), 0.0),
  ] {
    expect is_about(shared_area(tile, figure), expected)
    expect is_about(shared_area(tile.reversed(), figure), expected)
  }
}

test "the shared area is that of thin strips across both, even far from the origin" (seed: u64) {
  var rng = random.new(seed)
  far = mosaics.nudge(edit rng, 9_900 * mm)
  tile = sketches.jagged(edit rng, each(1, 2_000)).map(corner => corner.plus(far))
  figure = stencils.any_figure(edit rng, tile[0].plus(mosaics.nudge(edit rng, 5 * mm)), 15 * mm)

  var area = 0.0
  for strip in 0..4_000 {
    y = F64(far.y + 5 * strip) + 2.5
    for (left, right) in plain.spans(stencils.through(tile), y) {
      for (from, to) in plain.spans(figure, y) {
        area += max(0.0, min(right, to) - max(left, from))
      }
    }
  }

  expect (shared_area(tile, figure) - area * 5.0 / 1e6).abs() < 0.2
}
