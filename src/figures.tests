import random
import ./mosaics
import ./plain
import ./sketches { mm }
import ./stencils { box, circle, polygon }

// Says how the second figure lies, and that it's the same seen from the other one.
fn relation(first: Figure, second: Figure) -> Str {
  expect first.is_apart_from(second) == second.is_apart_from(first)
  match (first.is_apart_from(second), first.surrounds(second), second.surrounds(first)) {
    (true, false, false) => "apart"
    (false, true, false) => "inside"
    (false, false, true) => "around"
    (false, false, false) => "touching"
    else => "more than one"
  }
}

test "circles that share one point are neither apart nor nested" {
  big = circle(0, 0, 100 * mm)
  expect relation(big, circle(36 * mm, 48 * mm, 20 * mm)) == "touching"
  expect relation(big, circle(36 * mm, 48 * mm, 20 * mm - 1)) == "apart"
  expect relation(big, circle(24 * mm, 32 * mm, 20 * mm)) == "touching"
  expect relation(big, circle(24 * mm, 32 * mm, 20 * mm - 1)) == "inside"
  expect relation(big, big) == "touching"
  expect relation(big, circle(0, 0, 100 * mm + 1)) == "around"
  expect relation(circle(0, 0, 100 * mm - 1), big) == "around"
}

test "a circle touches a polygon at a corner or along an edge, at any size" {
  unit = each(mm, 200 * mm)
  triangle = polygon([(0, 0), (40 * unit, 0), (0, 30 * unit)])
  expect relation(triangle, circle(10 * unit, 10 * unit, 20 * unit)) == "touching"
  expect relation(triangle, circle(10 * unit, 10 * unit, 20 * unit - 1)) == "inside"
  expect relation(triangle, circle(23 * unit, 19 * unit, 10 * unit)) == "touching"
  expect relation(triangle, circle(23 * unit, 19 * unit, 10 * unit - 1)) == "apart"
  expect relation(triangle, circle(-3 * unit, -4 * unit, 10 * unit)) == "touching"
  expect relation(triangle, circle(-3 * unit, -4 * unit, 10 * unit - 1)) == "apart"

  table = circle(0, 0, 10 * unit)
  expect relation(table, box(0, 0, 3 * unit, 4 * unit)) == "touching"
  expect relation(table, box(0, 0, 3 * unit, 4 * unit - 1)) == "inside"
}

test "a polygon with all of its corners in another may still cross a notch" {
  notched = polygon([(0, 0), (300, 0), (300, 200), (160, 200), (150, 50), (140, 200), (0, 200)])
  expect relation(notched, box(100, 100, 200, 150)) == "touching"
  expect relation(notched, box(100, 10, 200, 50)) == "touching"
  expect relation(notched, box(100, 10, 200, 49)) == "inside"
  expect relation(notched, box(149, 150, 151, 190)) == "apart"
}

test "figures lie as the points along their edges do" (seed: u64) {
  var rng = random.new(seed)
  first = stencils.any_figure(edit rng, Point { x: 0, y: 0 }, 30 * mm)
  center = mosaics.nudge(edit rng, 20 * mm)
  second = stencils.any_figure(edit rng, center, rng.between(3 * mm, 20 * mm))
  depths = plain.along(second, 100).map(point => plain.depth_in(first, point))
  (least, most) = (depths.min() else panic("points"), depths.max() else panic("points"))

  // Those points are 0.1 mm apart, so an edge that comes closer than that is too close to call.
  found = relation(first, second)
  if least > 100.0 { expect found == "inside" }
  if least < -1.0 and most > 1.0 { expect found == "touching" }
  if most < -100.0 {
    is_around = plain.depth_in(second, plain.along(first, mm)[0]) > 0.0
    expect found == if is_around { "around" } else { "apart" }
  }
}
