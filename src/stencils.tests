// Helpers that make figures for the tests, in micrometers.
import math
import random
import ./figures { Circle, Corners, Diameter, Figure, Polygon }
import ./geometry { Coordinate, Millimeters, Point, Position, Rect }
import ./mosaics
import ./plain { Shaped }
import ./sketches { mm }

fn position(point: Point) -> Position {
  (Coordinate(Millimeters.units(point.x)), Coordinate(Millimeters.units(point.y)))
}

pub fn circle(x: Int, y: Int, diameter: Int) -> Figure {
  :circle(Circle {
    center: position(Point { x, y }),
    diameter: Diameter(Millimeters.units(diameter)),
  })
}

pub fn polygon(corners: [(Int, Int)]) -> Figure { through(sketches.corners_at(corners)) }

pub fn through(corners: [Point]) -> Figure {
  :polygon(Polygon { corners: Corners(corners.map(corner => position(corner))) })
}

pub fn box(left: Int, bottom: Int, right: Int, top: Int) -> Figure {
  polygon([(left, bottom), (right, bottom), (right, top), (left, top)])
}

// Returns a circle, or a polygon that's mostly concave, within `reach` of the center. That has to
// be at least 2.5 mm.
pub fn any_figure(edit rng: random.Rng, center: Point, reach: Int) -> Figure {
  if rng.chance(0.4) {
    return circle(center.x, center.y, rng.between(max(5_000, reach), 2 * reach))
  }

  (count, start) = (rng.between(3, 14), rng.float() * math.tau)
  corners = List.filled_by(count, index => {
    (angle, far) = (start + math.tau * F64(index) / F64(count), F64(rng.between(reach / 4, reach)))
    Point { x: geometry.nearest(far * angle.cos()), y: geometry.nearest(far * angle.sin()) }
  })

  through(mosaics.redrawn(edit rng, corners, center))
}

// Returns a panel with an outline, openings or both, one of which passes within `miss` of a point.
pub fn grazing_panel(edit rng: random.Rng, near: Point, miss: Int) -> Shaped {
  side = rng.between(40 * mm, 80 * mm)
  center = Point { x: side / 2, y: side / 2 }
  outline = if rng.chance(0.7) { some(any_figure(edit rng, center, side / 2)) } else { none }
  outer = outline else box(0, 0, side, side)

  var openings = List<Figure>()
  for _ in 0..6 {
    opening = any_figure(
      edit rng,
      center.plus(mosaics.nudge(edit rng, side / 4)),
      rng.between(3 * mm, side / 5),
    )
    if outer.surrounds(opening) and openings.all(other => other.is_apart_from(opening)) {
      openings.push(opening)
    }
  }

  edge = (openings + [outer]).flat_map(figure => plain.along(figure, 5 * mm))
  from = near.plus(mosaics.nudge(edit rng, miss)).minus(edge[rng.below(edge.size)])
  Shaped {
    area: Rect { left: 0, bottom: 0, right: side, top: side }.moved(from),
    outline,
    openings,
  }
}
