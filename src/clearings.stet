// A clearing is a circle that meets at most one tile, and is too wide to be in a fine joint. A
// point that has one within half the tolerance isn't a pile's center. Lengths are in micrometers.
import ./geometry { Edge, hairline, Point, Rect }
import ./layers { Layer, Sounding }

// Returns the radius that a clearing needs, near a point that's this deep in the tile on top.
// That's half the width of the widest joint that the tile bridges. A tile's middle is half its
// width deep, so each share below is also the joint's width over the tile's.
pub fn radius_under(depth: F64, half_tolerance: F64) -> F64 {
  if depth > half_tolerance { return min(wide_share * depth, half_tolerance) }

  // A narrow tile still bridges the joints that rounding leaves.
  max(narrow_share * depth, (wide_share * depth).clamp(least_radius, hairline / 2.0))
}

// README.md: "at most half as wide as the tile, and no wider than the tolerance".
const wide_share = 1.0 / 2.0

// A tile that's narrower than the tolerance may be what fills the joint between its neighbors, so
// it bridges much less. README.md promises a twentieth. This is more, since such a tile is only
// sampled: a sample anywhere in its middle three fifths is a fifth of its width deep, or 0.4 of
// what its middle is, and 0.4 of an eighth is a twentieth.
const narrow_share = 1.0 / 8.0

// Any tiny length would do. At 0, a point where two tiles meet exactly would count as a clearing.
const least_radius = 0.001

// Rounding a point to the grid moves it by up to half a square micrometer's diagonal, about 0.7.
const rounding = 0.7

// How much further off a clearing may be, so that a rim as wide as the tolerance passes. Its center
// is rounded, and the search for pairs passes a rim that's half a micrometer over on each side.
pub const slack = rounding + 0.5

// A clearing of this radius, whose center is within `reach` of `at`. The search for it is no finer
// than `step`, so it may miss one, which can only make the check stricter.
pub data Wanted { at: Point, reach: F64, radius: F64, step: F64 }

pub fn Wanted.is_among(self, layers: [Frozen<Layer>]) -> Bool {
  @is_in(Rect.of(@at).grown(geometry.nearest(@reach)), layers)
}

// allow(may-not-terminate): each level halves the area, down to `step`.
fn Wanted.is_in(self, area: Rect, layers: [Frozen<Layer>]) -> Bool {
  (center, spread) = (area.center(), area.radius())
  away = geometry.distance(@at, center)
  if away - spread > @reach { return false }

  here = Sounding(layers, center)
  if here.is_clear_for(@radius) and away <= @reach { return true }
  if here.second - spread > -@radius or spread <= @step { return false }

  ((one, other), near) = (area.halves(), here.within(spread + @radius, layers))
  @is_in(one, near) or @is_in(other, near)
}

// More tiles than this seldom make one rim, and trying all their edges would take too long.
const max_rim_tiles = 8

// Returns whether the area is in a rim that's no wider than the tolerance, with clearings of this
// radius all along both of its sides. Without this, such a rim would be followed point by point.
pub fn is_rim(area: Rect, half_tolerance: F64, radius: F64, layers: [Frozen<Layer>]) -> Bool {
  if layers.size > max_rim_tiles { return false }

  (at, spread, reach) = (area.center(), area.radius(), half_tolerance + radius + slack)
  var lines = List<Edge>()
  for layer in layers {
    for edge in layer.edges {
      if edge.from == edge.to or edge.distance_to(at) > half_tolerance + spread { continue }

      // This is clear of the edge's own tile, even once its ends are rounded. If it's clear of all
      // but one of the others, each of its points is a clearing's center.
      line = edge.beside(at, spread, radius + rounding)
      if layers.count(each => each.comes_within(line, radius)) >= 2 { continue }

      lines.push(line)
      if lines.any(other => has_one_within(area, line, other, reach)) { return true }
    }
  }

  false
}

// Returns true only if every point of the area has one of the lines within reach. The sum of its
// distances from the two is greatest at a corner.
fn has_one_within(area: Rect, one: Edge, other: Edge, reach: F64) -> Bool {
  area.corners().all(corner => one.distance_to(corner) + other.distance_to(corner) <= 2.0 * reach)
}

// These are README.md's limits, for tiles of 2, 0.6 and 0.4 mm at a tolerance of 0.5 mm.
test "a tile bridges joints of up to the tolerance, half its width, or a twentieth of it" {
  expect 2.0 * radius_under(2_000.0 / 2.0, 250.0) == 500.0
  expect 2.0 * radius_under(600.0 / 2.0, 250.0) == 600.0 / 2.0
  expect 2.0 * radius_under(400.0 / 5.0, 250.0) == 400.0 / 20.0
}
