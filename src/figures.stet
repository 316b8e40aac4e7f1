// The circles and polygons that give a size its outline and its openings. They're measured from the
// size's bottom left corner.
import json { Json }
import ./geometry { Millimeters, Point, Position, Rect }

pub type Diameter = Millimeters where 5 <= it <= 10_000
pub type Corners = List<Position> where 3 <= it.size <= 256, "must be 3 to 256 corners"

pub data Circle { center: Position, diameter: Diameter }
pub data Polygon { corners: Corners }

pub type Figure = circle(Circle) | polygon(Polygon)
pub Figure is Json { tag = :member("kind") }

pub fn Polygon.points(self) -> List<Point> { @corners.map(corner => Point.at(corner)) }

// Returns the smallest rectangle on the grid that has all of the figure.
pub fn Figure.bounds(self) -> Rect {
  match self {
    :circle(circle) => Rect.of(Point.at(circle.center)).grown(circle.diameter.units.ceil_div(2))
    :polygon(polygon) => Rect.around(polygon.points())
  }
}

pub fn Figure.touches_itself(self) -> Bool {
  self is :polygon(polygon) and not geometry.is_simple(polygon.points())
}

// The other figure is inside this one, and doesn't touch its edge.
pub fn Figure.surrounds(self, other: Figure) -> Bool {
  not @edge_meets(other) and @has(other.anchor()) and @width() > other.width()
}

// The figures have no point in common.
pub fn Figure.is_apart_from(self, other: Figure) -> Bool {
  not @bounds().meets(other.bounds())
    or not (@edge_meets(other) or @has(other.anchor()) or other.has(@anchor()))
}

// Returns a point of the figure, at its edge. If two edges don't meet, either the figures are apart
// or the wider surrounds the other, and this tells which.
pub fn Figure.anchor(self) -> Point {
  match self {
    :circle(circle) => Point.at(circle.center).plus(Point { x: circle.diameter.units / 2, y: 0 })
    :polygon(polygon) => Point.at(polygon.corners[0])
  }
}

fn Figure.width(self) -> Int {
  if self is :circle(circle) { circle.diameter.units } else { @bounds().right - @bounds().left }
}

fn Figure.has(self, point: Point) -> Bool {
  match self {
    :circle(circle) => circle.across(point) <= circle.diameter.units.pow(2)
    :polygon(polygon) => Rect.of(point).meets_polygon(polygon.points())
  }
}

// Returns the square of the diameter that the circle would need to pass through the point.
fn Circle.across(self, point: Point) -> Int {
  offset = point.minus(Point.at(@center))
  4 * offset.dot(offset)
}

fn Figure.edge_meets(self, other: Figure) -> Bool {
  match (self, other) {
    (:circle(one), :circle(two)) => {
      (first, second) = (one.diameter.units, two.diameter.units)
      (first - second).pow(2) <= one.across(Point.at(two.center)) <= (first + second).pow(2)
    }
    (:circle(circle), :polygon(polygon)) | (:polygon(polygon), :circle(circle)) => {
      center = Point.at(circle.center)
      geometry.edges(polygon.points()).any(edge => edge.meets_circle(center, circle.diameter.units))
    }
    (:polygon(one), :polygon(two)) => geometry.outlines_meet(one.points(), two.points())
  }
}
