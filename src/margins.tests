import random
import ./plain
import ./sketches

fn is_in(point: Point, regions: [Region]) -> Bool {
  regions.any(region => region.sides.all(side => side.a * point.x + side.b * point.y <= side.c))
}

test "the margins reach half the tolerance, and no further" (seed: u64, tolerance: Tolerance) {
  var rng = random.new(seed)
  corners = sketches.jagged(edit rng, each(1, 2_000))
  margins = Margins(corners, tolerance)
  radius = F64(tolerance.units) / 2.0
  within_bounds = Rect.around(corners).grown(-tolerance.units / 2 - 1)

  for edge in geometry.edges(corners) {
    for _ in 0..40 {
      // These are close to the edge, and a third are close to each of its ends.
      along = (rng.below(300) - 100).clamp(0, 100)
      point = Point {
        x: edge.from.x
          + edge.direction().x * along / 100
          + rng.below(2 * tolerance.units)
          - tolerance.units,
        y: edge.from.y
          + edge.direction().y * along / 100
          + rng.below(2 * tolerance.units)
          - tolerance.units,
      }

      depth = plain.depth(point, corners)
      if -depth > radius + 0.1 { expect not is_in(point, margins.inside) }
      if -depth < 0.98 * radius { expect is_in(point, margins.inside) }
      if depth > radius + 0.1 { expect not is_in(point, margins.outside) }
      if depth < 0.98 * radius and within_bounds.meets(Rect.of(point)) {
        expect is_in(point, margins.outside)
      }
    }
  }
}
