// Helpers that make figures for the tests, in micrometers.
import math
import random
import ./figures { Circle, Corners, Diameter, Figure, Polygon }
import ./geometry { Coordinate, Millimeters, Point, Position }
import ./mosaics

fn position(point: Point) -> Position {
  (Coordinate(Millimeters.units(point.x)), Coordinate(Millimeters.units(point.y)))
}

pub fn circle(x: Int, y: Int, diameter: Int) -> Figure {
  :circle(Circle {
    center: position(Point { x, y }),
    diameter: Diameter(Millimeters.units(diameter)),
  })
}

pub fn polygon(corners: [(Int, Int)]) -> Figure { through(corners.map(((x, y)) => Point { x, y })) }

pub fn through(corners: [Point]) -> Figure {
  :polygon(Polygon { corners: Corners(corners.map(corner => position(corner))) })
}

pub fn box(left: Int, bottom: Int, right: Int, top: Int) -> Figure {
  polygon([(left, bottom), (right, bottom), (right, top), (left, top)])
}

// Returns a circle, or a polygon that's mostly concave, within `reach` of the center. That has to
// be at least 2.5 mm.
pub fn any_figure(edit rng: random.Rng, center: Point, reach: Int) -> Figure {
  if rng.chance(0.4) {
    return circle(center.x, center.y, rng.between(max(5_000, reach), 2 * reach))
  }

  (count, start) = (rng.between(3, 14), rng.float() * math.tau)
  corners = List.filled_by(count, index => {
    (angle, far) = (start + math.tau * F64(index) / F64(count), F64(rng.between(reach / 4, reach)))
    Point { x: geometry.nearest(far * angle.cos()), y: geometry.nearest(far * angle.sin()) }
  })

  through(mosaics.redrawn(edit rng, corners, center))
}
