// Measures how one edge lies alongside another.
import ./geometry { Edge, Point }

// The part of an edge that has another edge alongside it. `start` and `end` are measured along the
// edge, and the other is `start_away` and `end_away` to the left of those.
pub data Stretch { edge: Edge, start: F64, end: F64, start_away: F64, end_away: F64 }

pub fn Stretch.of(edge: Edge, other: Edge) -> Stretch? {
  direction = edge.direction()
  if direction == Point { x: 0, y: 0 } { return none }  // Rounding can shrink an edge to nothing.

  length = edge.length()
  (from, to) = (other.from.minus(edge.from), other.to.minus(edge.from))
  (from_along, to_along) = (F64(direction.dot(from)) / length, F64(direction.dot(to)) / length)
  (from_away, to_away) = (F64(direction.cross(from)) / length, F64(direction.cross(to)) / length)

  (start, end) = (max(min(from_along, to_along), 0.0), min(max(from_along, to_along), length))
  if end <= start { return none }

  slope = (to_away - from_away) / (to_along - from_along)
  start_away = from_away + slope * (start - from_along)
  Stretch { edge, start, end, start_away, end_away: start_away + slope * (end - start) }
}

// `close` edges are within a joint of each other all the way, and `spreading` ones for part of it.
pub type Spacing = apart | close | spreading

pub fn Stretch.spacing(self, widest_joint: F64) -> Spacing {
  (low, high) = (min(@start_away, @end_away), max(@start_away, @end_away))
  if low > widest_joint or high < -widest_joint { return :apart }
  if low >= -widest_joint and high <= widest_joint { :close } else { :spreading }
}

// Returns a line from one edge to the other, which goes this far past each.
pub fn Stretch.across(self, along: F64, past: F64) -> Edge {
  away = @away_at(along)
  Edge {
    from: @edge.point(along, min(away, 0.0) - past),
    to: @edge.point(along, max(away, 0.0) + past),
  }
}

pub fn Stretch.away_at(self, along: F64) -> F64 {
  @start_away + (@end_away - @start_away) * (along - @start) / (@end - @start)
}

// Returns where the other edge is nearest to being this far away. The two mustn't be parallel.
pub fn Stretch.along_at(self, away: F64) -> F64 {
  @start + (@end - @start) * ((away - @start_away) / (@end_away - @start_away)).clamp(0.0, 1.0)
}
