// Decides whether a shape's mirror image can be laid on it, so that both are the same cut.
import math { pi, tau }
import ./geometry { Edge, Point, Rect }

// Rounding by a designer may put a symmetrical outline 50 micrometers out, and measuring here may
// be one out. A way to lay the image is taken if it's within `allowed`, and none is missed that's
// within `sure`. The closer those are, the longer the search can take.
const allowed = 49.0
const sure = 46.0

// Some ways to lay the mirror image. It's turned by up to `sway` from `angle`, and then its center
// is put anywhere in `area`.
data Ways { angle: F64, sway: F64, area: Rect }

// Halves the ways until one fits, or none of those that are left can.
pub fn is_symmetrical(corners: [Point]) -> Bool {
  center = center_of(corners)
  own = corners.map(corner => corner.minus(center))
  (outline, flipped) = (geometry.edges(own), own.reversed().map(at => Point { ..at, y: -at.y }))
  sweep = sweep_of(outline)

  area = Rect.of(origin).grown(geometry.nearest(sure * 4.0 / pi) + 2)
  var open: List<Ways> = [Ways { angle: 0.0, sway: pi, area }]
  while open.pop() is some(ways) {
    // None of these ways puts the outline further than `spread` from where the middle one does.
    (image, spread) = (ways.middle(flipped), sweep * ways.sway + ways.area.radius())
    if not corners_fit(outline, image, sure + spread) { continue }
    if corners_fit(outline, image, allowed) {
      if edges_fit(outline, image, allowed) { return true }
      if not edges_fit(outline, image, sure + spread) { continue }
    }

    if sure + spread > allowed { open += ways.halves(sweep) }
  }

  false
}

const origin = Point { x: 0, y: 0 }

fn Ways.middle(self, corners: [Point]) -> List<Edge> {
  (sin, cos, center) = (@angle.sin(), @angle.cos(), @area.center())
  geometry.edges(corners.map(corner => center.plus(Point {
    x: geometry.nearest(F64(corner.x) * cos - F64(corner.y) * sin),
    y: geometry.nearest(F64(corner.x) * sin + F64(corner.y) * cos),
  })))
}

fn Ways.halves(self, sweep: F64) -> [Ways; 2] {
  if sweep * @sway > @area.radius() {
    sway = @sway / 2.0
    [Ways { ..self, angle: @angle - sway, sway }, Ways { ..self, angle: @angle + sway, sway }]
  } else {
    (one, other) = @area.halves()
    [Ways { ..self, area: one }, Ways { ..self, area: other }]
  }
}

// Returns how far the outline may move for each radian that it turns about the origin. A round one
// mostly slides along itself, which doesn't count.
fn sweep_of(outline: [Edge]) -> F64 {
  var sweep = 0.0
  for index, before in outline {
    (corner, after) = (before.to, outline[(index + 1) % outline.size])
    if corner.cross(before.direction()).sign() != corner.cross(after.direction()).sign() {
      sweep = max(sweep, geometry.distance(origin, corner))  // This corner leads as it turns.
    }

    for edge in [before, after] {
      sweep = max(sweep, F64(corner.dot(edge.direction()).abs()) / edge.length())
    }
  }

  sweep
}

// Returns the Steiner point, which is the mean of the convex hull's corners, weighted by how far it
// turns at each. Unlike a centroid, it moves by at most 4 / pi of what the outline does.
fn center_of(corners: [Point]) -> Point {
  sorted = corners.sorted_by(corner => (corner.x, corner.y))
  sides = geometry.edges(half_hull(sorted) + half_hull(sorted.reversed()))
  var x = 0.0, y = 0.0
  for index, side in sides {
    (before, after) = (side.direction(), sides[(index + 1) % sides.size].direction())
    share = F64(before.cross(after)).atan2(F64(before.dot(after))) / tau
    (x, y) = (x + share * F64(side.to.x), y + share * F64(side.to.y))
  }

  Point { x: geometry.nearest(x), y: geometry.nearest(y) }
}

// Returns the hull's corners from the first of these up to the last, which is left out.
fn half_hull(sorted: [Point]) -> List<Point> {
  var hull = List<Point>()
  for corner in sorted {
    while hull.last_items(2) is [from, to] and to.minus(from).cross(corner.minus(from)) <= 0 {
      _ = hull.pop()
    }

    hull.push(corner)
  }

  _ = hull.pop()
  hull
}

fn corners_fit(one: [Edge], other: [Edge], slack: F64) -> Bool {
  corners_are_near(one, other, slack) and corners_are_near(other, one, slack)
}

// Both outlines go round the same way, so each corner's search starts where the last one's ended.
fn corners_are_near(edges: [Edge], sides: [Edge], slack: F64) -> Bool {
  var next = 0
  for edge in edges {
    var tried = 0
    while sides[next].distance_to(edge.from) > slack {
      (next, tried) = ((next + 1) % sides.size, tried + 1)
      if tried == sides.size { return false }
    }
  }

  true
}

fn edges_fit(one: [Edge], other: [Edge], slack: F64) -> Bool {
  one.all(edge => part_stays_near(edge, 0.0, edge.length(), other, slack))
    and other.all(edge => part_stays_near(edge, 0.0, edge.length(), one, slack))
}

// Returns whether this part of an edge is all near the sides. It may follow several in turn.
// allow(may-not-terminate): each level halves the part, down to a micrometer.
fn part_stays_near(edge: Edge, start: F64, end: F64, sides: [Edge], slack: F64) -> Bool {
  if start == end { return true }  // Rounding can shrink an edge to nothing.

  part = Edge { from: edge.point(start, 0.0), to: edge.point(end, 0.0) }
  if sides.any(side => part.follows(side, slack)) { return true }
  if not sides.any(side => side.distance_to(part.from) <= slack) { return false }

  middle = (start + end) / 2.0
  end - start <= 1.0
    or (part_stays_near(edge, middle, end, sides, slack)
      and part_stays_near(edge, start, middle, sides, slack))
}
