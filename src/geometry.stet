// Points, rectangles and polygons, where x runs right and y runs up. Lengths are whole micrometers,
// so all that's in this file is exact. What takes floating point is in measuring.stet.
part measuring

// A length as people send it. Its `units` are micrometers.
pub type Millimeters = Decimal(3)
pub type Coordinate = Millimeters where -10_000 <= it <= 10_000
pub type Position = (Coordinate, Coordinate)

// The widest gap or overlap that the workshop accepts.
pub type Tolerance = Millimeters where 0.01 <= it <= 4

// The side of a repeat or a panel. It's always more than twice the tolerance.
pub type Length = Millimeters where 10 <= it <= 10_000

pub data Point { x: Int, y: Int }

pub fn Point.at(position: Position) -> Point { Point { x: position.0.units, y: position.1.units } }

pub fn Point.plus(self, other: Point) -> Point { Point { x: @x + other.x, y: @y + other.y } }

pub fn Point.minus(self, other: Point) -> Point { Point { x: @x - other.x, y: @y - other.y } }

pub fn Point.dot(self, other: Point) -> Int { @x * other.x + @y * other.y }

pub fn Point.cross(self, other: Point) -> Int { @x * other.y - @y * other.x }

pub fn Point.is_within(self, distance: Int) -> Bool { @dot(self) <= distance * distance }

// A rectangle includes its edges.
pub data Rect { left: Int, bottom: Int, right: Int, top: Int }

pub spec fn Rect.has(self, point: Point) -> Bool {
  @left <= point.x <= @right and @bottom <= point.y <= @top
}

// How far a point is inside the rectangle. That's negative if it's outside.
pub spec fn Rect.depth(self, x: Int, y: Int) -> Int {
  min(min(x - @left, @right - x), min(y - @bottom, @top - y))
}

// It's the smallest rectangle that has all of the points.
pub spec fn Rect.is_around(self, points: [Point]) -> Bool {
  points.all(point => @has(point))
    and points.any(point => point.x == @left)
    and points.any(point => point.y == @bottom)
    and points.any(point => point.x == @right)
    and points.any(point => point.y == @top)
}

pub fn Rect.around(points: [Point]) -> Rect {
  require not points.is_empty()
  claim result.is_around(points)

  var rect = Rect.of(points[0])
  for point in points {
    rect = Rect {
      left: min(rect.left, point.x),
      bottom: min(rect.bottom, point.y),
      right: max(rect.right, point.x),
      top: max(rect.top, point.y),
    }
  }

  rect
}

pub fn Rect.of(point: Point) -> Rect {
  Rect { left: point.x, bottom: point.y, right: point.x, top: point.y }
}

pub fn Rect.moved(self, by: Point) -> Rect {
  Rect { left: @left + by.x, bottom: @bottom + by.y, right: @right + by.x, top: @top + by.y }
}

// A negative margin shrinks it.
pub fn Rect.grown(self, margin: Int) -> Rect {
  Rect {
    left: @left - margin,
    bottom: @bottom - margin,
    right: @right + margin,
    top: @top + margin,
  }
}

pub fn Rect.is_empty(self) -> Bool { @left > @right or @bottom > @top }

pub fn Rect.center(self) -> Point {
  Point { x: (@left + @right).floor_div(2), y: (@bottom + @top).floor_div(2) }
}

pub fn Rect.corners(self) -> [Point; 4] {
  [
    Point { x: @left, y: @bottom },
    Point { x: @right, y: @bottom },
    Point { x: @right, y: @top },
    Point { x: @left, y: @top },
  ]
}

// Cuts across the longer side. Each point is in just one of the halves.
pub fn Rect.halves(self) -> (Rect, Rect) {
  center = @center()
  if @right - @left >= @top - @bottom {
    (Rect { ..self, right: center.x }, Rect { ..self, left: center.x + 1 })
  } else {
    (Rect { ..self, top: center.y }, Rect { ..self, bottom: center.y + 1 })
  }
}

pub fn Rect.quarters(self) -> List<Rect> {
  claim every point: Point {
    if @has(point) {
      any quarter in result { quarter.has(point) }
    }
  }

  (first, second) = @halves()
  ((a, b), (c, d)) = (first.halves(), second.halves())
  [a, b, c, d]
}

pub fn Rect.intersection(self, other: Rect) -> Rect {
  Rect {
    left: max(@left, other.left),
    bottom: max(@bottom, other.bottom),
    right: min(@right, other.right),
    top: min(@top, other.top),
  }
}

pub fn Rect.meets(self, other: Rect) -> Bool {
  @left <= other.right and other.left <= @right and @bottom <= other.top and other.bottom <= @top
}

pub fn Rect.contains(self, other: Rect) -> Bool {
  @left <= other.left and other.right <= @right and @bottom <= other.bottom and other.top <= @top
}

// If no edge of the polygon meets the rectangle, that's either all inside it or all outside.
pub fn Rect.meets_polygon(self, corners: [Point]) -> Bool {
  claim if corners.any(corner => @has(corner)) { result }

  sides = edges(corners)
  sides.any(side => @meets_edge(side))
    or sides.count(side => side.passes_right_of(@center())) % 2 == 1
}

fn Rect.meets_edge(self, edge: Edge) -> Bool {
  claim if @has(edge.from) { result }

  @meets(edge.bounds()) and @corners().sum(corner => edge.side(corner)).abs() < 4
}

pub data Edge { from: Point, to: Point }

pub fn edges(corners: [Point]) -> List<Edge> {
  List.filled_by(corners.size, i => Edge { from: corners[i], to: corners[(i + 1) % corners.size] })
}

pub fn Edge.direction(self) -> Point { @to.minus(@from) }

pub fn Edge.upward(self) -> Edge {
  if @from.y <= @to.y { self } else { Edge { from: @to, to: @from } }
}

pub fn Edge.bounds(self) -> Rect { Rect.around([@from, @to]) }

// Returns 1 for a point on the left of the edge's line, -1 on the right, and 0 on the line.
fn Edge.side(self, point: Point) -> Int { @direction().cross(point.minus(@from)).sign() }

pub fn Edge.passes_right_of(self, point: Point) -> Bool {
  edge = @upward()
  edge.from.y <= point.y < edge.to.y and edge.side(point) > 0
}

fn Edge.meets(self, other: Edge) -> Bool {
  @bounds().meets(other.bounds())
    and @side(other.from) * @side(other.to) <= 0
    and other.side(@from) * other.side(@to) <= 0
}

pub fn Edge.meets_polygon(self, corners: [Point]) -> Bool {
  var is_inside = false
  for index, from in corners {
    side = Edge { from, to: corners[(index + 1) % corners.size] }
    if @meets(side) { return true }
    if side.passes_right_of(@from) { is_inside = not is_inside }
  }

  is_inside
}

// Returns whether the edge shares a point with the circle itself, and not just with its inside.
pub fn Edge.meets_circle(self, center: Point, diameter: Int) -> Bool {
  (from, to, direction) = (@from.minus(center), @to.minus(center), @direction())
  (first, last, limit) = (4 * from.dot(from), 4 * to.dot(to), diameter * diameter)
  if min(first, last) <= limit { return limit <= max(first, last) }

  // Both ends are outside, so it has to pass close enough between them.
  twice = i128(2 * from.cross(to))
  from.dot(direction) < 0
    and to.dot(direction) > 0
    and twice * twice <= i128(limit) * i128(direction.dot(direction))
}

pub fn outlines_meet(first: [Point], second: [Point]) -> Bool {
  sides = edges(second)
  edges(first).any(edge => sides.any(side => edge.meets(side)))
}

// Returns whether the corners enclose one area, with an outline that never touches itself.
pub fn is_simple(corners: [Point]) -> Bool {
  if corners.size < 3 { return false }

  sides = edges(corners)
  for i, side in sides {
    next = sides[(i + 1) % sides.size]
    doubles_back = side.side(next.to) == 0 and side.direction().dot(next.direction()) <= 0
    if doubles_back { return false }

    // The last side is next to the first.
    for j in i + 2..if i == 0 { sides.size - 1 } else { sides.size } {
      if side.meets(sides[j]) { return false }
    }
  }

  true
}

pub fn is_clockwise(corners: [Point]) -> Bool {
  edges(corners).sum(edge => edge.from.minus(corners[0]).cross(edge.direction())) < 0
}

// Two tiles that lie side by side go opposite ways along their joint, if both go counterclockwise.
pub fn Edge.faces(self, other: Edge) -> Bool { @direction().dot(other.direction()) <= 0 }
