// Measures how much of a tile is inside a figure, in square millimeters.
import ./figures { Figure }
import ./geometry { Edge, Point }

pub fn shared_area(corners: [Point], figure: Figure) -> F64 {
  sides = geometry.edges(corners)
  signed = match figure {
    :circle(circle) => {
      radius = F64(circle.diameter.units) / 2.0
      sides.sum(side => wedge(side, Point.at(circle.center), radius))
    }
    :polygon(polygon) => {
      geometry.edges(polygon.points()).sum(edge => sides.sum(side => under_both(edge, side)))
    }
  }

  signed.abs() / 1e6
}

// A polygon is what's under the edges that run one way, less what's under those that run back. So
// what two polygons share adds up from what's under each two of their edges.
fn under_both(first: Edge, second: Edge) -> F64 {
  left = max(min(first.from.x, first.to.x), min(second.from.x, second.to.x))
  right = min(max(first.from.x, first.to.x), max(second.from.x, second.to.x))
  if left >= right { return 0.0 }

  // The lower of two heights is their mean, less half of the distance between them.
  (a, b) = (y_at(first, left), y_at(first, right))
  (c, d) = (y_at(second, left), y_at(second, right))
  height = (a + b + c + d) / 4.0 - mean_distance(a - c, b - d) / 2.0
  F64(first.direction().x.sign() * second.direction().x.sign() * (right - left)) * height
}

fn y_at(edge: Edge, x: Int) -> F64 {
  direction = edge.direction()
  F64(edge.from.y) + F64(direction.y * (x - edge.from.x)) / F64(direction.x)
}

// Returns the mean distance from zero of a number that runs evenly from `start` to `end`.
fn mean_distance(start: F64, end: F64) -> F64 {
  if start * end >= 0.0 { return (start + end).abs() / 2.0 }
  (start * start + end * end) / (2.0 * (start - end).abs())
}

// Returns the part of a disc that's in the triangle from its center to the edge, which is negative
// if the edge runs clockwise. That's a triangle where the edge is in the disc, and sectors
// elsewhere.
fn wedge(edge: Edge, center: Point, radius: F64) -> F64 {
  (from, direction) = (edge.from.minus(center), edge.direction())
  turn = from.cross(direction)
  if turn == 0 { return 0.0 }

  // These are along the edge's line, from where that's nearest to the center.
  length = F64(direction.dot(direction)).sqrt()
  start = F64(from.dot(direction)) / length
  (end, distance) = (start + length, F64(turn.abs()) / length)
  half_chord = max(0.0, radius * radius - distance * distance).sqrt()
  (enters, leaves) = ((-half_chord).clamp(start, end), half_chord.clamp(start, end))

  angle = (enters.atan2(distance) - start.atan2(distance))
    + (end.atan2(distance) - leaves.atan2(distance))
  F64(turn.sign()) * (radius * radius * angle + distance * (leaves - enters)) / 2.0
}
