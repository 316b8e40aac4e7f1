// Distances in floating point, and points that are rounded to the grid of whole micrometers. These
// aren't exact.
part of geometry

// Rounding alone can put this many micrometers between points or edges that are meant to meet.
pub const hairline = 2.0

pub fn nearest(number: F64) -> Int {
  number.round().to_int() else panic("the limits on a design keep its numbers in range")
}

pub fn distance(from: Point, to: Point) -> F64 {
  (x, y) = (F64(to.x - from.x), F64(to.y - from.y))
  (x * x + y * y).sqrt()
}

// How far its farthest point is from its center.
pub fn Rect.radius(self) -> F64 { distance(@center(), Point { x: @right, y: @top }) }

pub fn Edge.distance_to(self, point: Point) -> F64 {
  (direction, offset) = (@direction(), point.minus(@from))
  if direction.dot(offset) <= 0 { return distance(@from, point) }
  if direction.dot(offset) >= direction.dot(direction) { return distance(@to, point) }
  F64(direction.cross(offset).abs()) / distance(@from, @to)
}

pub fn Edge.gap_to(self, other: Edge) -> F64 {
  if @meets(other) { return 0.0 }
  min(
    min(@distance_to(other.from), @distance_to(other.to)),
    min(other.distance_to(@from), other.distance_to(@to)),
  )
}

// Returns a line that's `away` to the right of the edge, and runs `reach` each way past the point.
pub fn Edge.beside(self, point: Point, reach: F64, away: F64) -> Edge {
  middle = F64(@direction().dot(point.minus(@from))) / @length()
  Edge { from: @point(middle - reach, -away), to: @point(middle + reach, -away) }
}

// Returns whether all of the edge is this close to the other.
pub fn Edge.follows(self, other: Edge, slack: F64) -> Bool {
  other.distance_to(@from) <= slack and other.distance_to(@to) <= slack
}

pub fn Edge.length(self) -> F64 { distance(@from, @to) }

// Returns the point that's so far along the edge, and so far to its left.
pub fn Edge.point(self, along: F64, away: F64) -> Point {
  (x, y) = (F64(@direction().x) / @length(), F64(@direction().y) / @length())
  @from.plus(Point { x: nearest(x * along - y * away), y: nearest(y * along + x * away) })
}
