// The part of the pattern that a size shows: what's inside its outline, or its rectangle if it has
// none, and outside its openings.
import ./cover { Region, Round }
import ./figures { Figure }
import ./geometry { Point, Rect, Tolerance }
import ./margins { Margins }
import ./zones { Zone }

pub type Panel {
  pub readonly area: Rect,
  pub readonly rim_point: Point,  // a point on the outer edge

  // Its bare points are more than half the tolerance inside the panel.
  pub readonly core: Zone,

  // One for each figure. Its bare points are more than half the tolerance on that one's wrong side.
  pub readonly beyond: List<Zone>,
}

pub fn Panel.new(
  area: Rect,
  tolerance: Tolerance,
  outline: Figure? = none,
  openings: [Figure] = [],
) -> Panel {
  claim result.area == area
  claim result.is_shaped() == (outline is not none or not openings.is_empty())
  claim every point: Point {
    (x, y) = (point.x - area.left, point.y - area.bottom)
    result.core.is_bare(point)
      == (2 * area.depth(point.x, point.y) > tolerance.units
        and not (outline is some(outer)
          and cover.is_covered(x, y, margins_of(outer, tolerance).outside))
        and every opening in openings {
          not cover.is_covered(x, y, margins_of(opening, tolerance).inside)
        })
  }

  claim every point: Point {
    (x, y) = (point.x - area.left, point.y - area.bottom)
    result.is_beyond(point)
      == (area.depth(point.x, point.y) >= -tolerance.units
        and ((outline is some(outer)
            and not cover.is_covered(x, y, margins_of(outer, tolerance).inside))
          or any opening in openings {
            not cover.is_covered(x, y, margins_of(opening, tolerance).outside)
          }))
  }

  corner = Point { x: area.left, y: area.bottom }
  reach = area.grown(tolerance.units)
  var rim = List<Region>(), beyond = List<Zone>()
  if outline is some(outer) {
    sides = margins_of(outer, tolerance)
    rim += cover.moved(sides.outside, corner)
    beyond.push(Zone(reach, cover.moved(sides.inside, corner)))
  }

  spec outer_rim = rim
  for done, opening in openings {
    invariant every point: Point {
      (x, y) = (point.x - area.left, point.y - area.bottom)
      cover.is_covered(point.x, point.y, rim)
        == (cover.is_covered(point.x, point.y, outer_rim) or any seen in openings[..done] {
          cover.is_covered(x, y, margins_of(seen, tolerance).inside)
        })
    }

    sides = margins_of(opening, tolerance)
    rim += cover.moved(sides.inside, corner)
    beyond.push(Zone(reach, cover.moved(sides.outside, corner)))
  }

  Panel {
    area,
    rim_point: if outline is some(outer) { outer.anchor().plus(corner) } else { corner },
    core: Zone(area.grown(-(tolerance.units / 2 + 1)), rim),
    beyond,
  }
}

pub fn Panel.is_shaped(self) -> Bool { not @beyond.is_empty() }

// The point is more than half the tolerance outside the outline, or inside an opening.
pub spec fn Panel.is_beyond(self, point: Point) -> Bool {
  any zone in @beyond { zone.is_bare(point) }
}

// Unlike a piece's, a figure's `outside` goes on past its bounds.
fn margins_of(figure: Figure, tolerance: Tolerance) -> Margins {
  // A circle's are exact.
  claim if figure is :circle(circle) {
    every point: Point {
      (dx, dy) = (point.x - circle.center.0.units, point.y - circle.center.1.units)
      (wide, narrow) =
        (circle.diameter.units + tolerance.units, circle.diameter.units - tolerance.units)
      cover.is_covered(point.x, point.y, result.inside) == (4 * (dx * dx + dy * dy) <= wide * wide)
        and cover.is_covered(point.x, point.y, result.outside)
          == (4 * (dx * dx + dy * dy) >= narrow * narrow)
    }
  }

  match figure {
    :circle(circle) => {
      (center, diameter) = (Point.at(circle.center), circle.diameter.units)
      wide = Round { center, diameter: diameter + tolerance.units }
      narrow = Round { center, diameter: diameter - tolerance.units, is_hollow: true }
      Margins { inside: [Region { round: wide }], outside: [Region { round: narrow }] }
    }
    :polygon(polygon) => {
      var own = Margins(polygon.points(), tolerance)
      inner = figure.bounds().grown(-(tolerance.units / 2 + 1))
      own.outside += cover.outside_of(margins.sides_of(inner))
      own
    }
  }
}
