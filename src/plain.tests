// A slow, plain model of the geometry, which shares no code with the real one.
import math
import ./figures { Figure }
import ./geometry { Point, Rect }
import ./layout { Piece }
import ./repeat { Repeat }

// Returns how far a point is inside a polygon. That's negative if it's outside.
pub fn depth(point: Point, corners: [Point]) -> F64 {
  var nearest = F64.infinity(), winding = 0.0
  for index, from in corners {
    to = corners[(index + 1) % corners.size]
    (ax, ay) = (F64(from.x - point.x), F64(from.y - point.y))
    (bx, by) = (F64(to.x - point.x), F64(to.y - point.y))
    (dx, dy) = (bx - ax, by - ay)
    along = (-(ax * dx + ay * dy) / (dx * dx + dy * dy)).clamp(0.0, 1.0)
    nearest = min(nearest, (ax + along * dx).hypot(ay + along * dy))
    winding += (ax * by - ay * bx).atan2(ax * bx + ay * by)
  }

  if winding.abs() > math.pi { nearest } else { -nearest }
}

// Returns how far a point is inside a figure, in the same way.
pub fn depth_in(figure: Figure, point: Point) -> F64 {
  match figure {
    :circle(circle) => {
      (x, y) = (point.x - circle.center.0.units, point.y - circle.center.1.units)
      F64(circle.diameter.units) / 2.0 - F64(x).hypot(F64(y))
    }
    :polygon(polygon) => depth(point, polygon.corners.map(corner => Point.at(corner)))
  }
}

pub data Shaped { area: Rect, outline: Figure?, openings: List<Figure> }

// Returns how far a point of the pattern is inside the panel. That's negative if it's outside.
pub fn Shaped.depth(self, point: Point) -> F64 {
  own = Point { x: point.x - @area.left, y: point.y - @area.bottom }
  var least = F64(min(min(own.x, own.y), min(@area.right - point.x, @area.top - point.y)))
  if @outline is some(outline) { least = depth_in(outline, own) }
  for opening in @openings { least = min(least, -depth_in(opening, own)) }
  least
}

// Returns whether some point of a polygon scores more than half the tolerance, or none if that's
// too close to call. Scores are distances, so one point's limits those of all the points near it.
pub fn scores_over(corners: [Point], tolerance: Int, score: fn(Point) -> F64) -> Bool? {
  radius = F64(tolerance) / 2.0
  var squares: List<(Point, Int)> = [(corners[0], 65_536)], answer: Bool? = false
  while squares.pop() is some((center, half)) {
    (inside, reach) = (depth(center, corners), 1.42 * F64(half))
    if inside + reach < 0.0 { continue }

    scored = score(center)
    if inside >= 0.0 and scored > radius + 1.0 { return true }
    if scored + reach < 0.98 * radius - 1.0 { continue }
    if reach < 0.01 * radius + 2.0 {
      answer = none
      continue
    }

    for (x, y) in [(-1, -1), (-1, 1), (1, -1), (1, 1)] {
      squares.push((Point { x: center.x + x * half / 2, y: center.y + y * half / 2 }, half / 2))
    }
  }

  answer
}

// Returns where a level line enters and leaves a figure. It mustn't pass through a corner.
pub fn spans(figure: Figure, y: F64) -> List<(F64, F64)> {
  var crossings = List<F64>()
  match figure {
    :circle(circle) => {
      (x, up) = (F64(circle.center.0.units), y - F64(circle.center.1.units))
      squared = F64(circle.diameter.units).powi(2) / 4.0 - up * up
      if squared > 0.0 { crossings = [x - squared.sqrt(), x + squared.sqrt()] }
    }
    :polygon(polygon) => {
      corners = polygon.corners.map(((x, up)) => (F64(x.units), F64(up.units) - y))
      for index, from in corners {
        to = corners[(index + 1) % corners.size]
        if from.1 * to.1 < 0.0 {
          crossings.push(from.0 + (to.0 - from.0) * from.1 / (from.1 - to.1))
        }
      }
    }
  }

  crossings.sort_by(x => x)
  List.filled_by(crossings.size / 2, pair => (crossings[2 * pair], crossings[2 * pair + 1]))
}

// Returns points all round a figure's edge, about `step` apart at most.
pub fn along(figure: Figure, step: Int) -> List<Point> {
  match figure {
    :circle(circle) => {
      (count, radius) = (4 * circle.diameter.units / step, F64(circle.diameter.units) / 2.0)
      List.filled_by(count, index => {
        angle = math.tau * F64(index) / F64(count)
        Point {
          x: circle.center.0.units + geometry.nearest(radius * angle.cos()),
          y: circle.center.1.units + geometry.nearest(radius * angle.sin()),
        }
      })
    }
    :polygon(polygon) => around(polygon.corners.map(corner => Point.at(corner)), step)
  }
}

pub fn around(corners: [Point], step: Int) -> List<Point> {
  var points = List<Point>()
  for index, from in corners {
    to = corners[(index + 1) % corners.size]
    (dx, dy) = (to.x - from.x, to.y - from.y)
    count = (dx * dx + dy * dy).isqrt() / step + 1
    points += List.filled_by(count, at => Point {
      x: from.x + dx * at / count,
      y: from.y + dy * at / count,
    })
  }

  points
}

// `piece` is a position in the list of pieces.
pub data Laid { piece: Int, corners: List<Point> }

// No piece in these tests is wider or taller than this.
const largest_piece = 40_000

// Lays every tile that comes within `reach` of the center on both axes, and some others.
pub fn lay(repeat: Repeat, pieces: [Piece], center: Point, reach: Int) -> List<Laid> {
  (width, height, far) = (repeat.width.units, repeat.height.units, reach + largest_piece)
  var laid = List<Laid>()
  for index, piece in pieces {
    (x, y) = (center.x - piece.corners[0].x, center.y - piece.corners[0].y)
    for row in (y - far) / height..=(y + far) / height {
      shift = row * repeat.shift.units
      for column in (x - shift - far) / width..=(x - shift + far) / width {
        corners = piece.corners.map(corner => {
          Point { x: corner.x + column * width + shift, y: corner.y + row * height }
        })

        laid.push(Laid { piece: index, corners })
      }
    }
  }

  laid
}

// Returns the length along which two outlines lie exactly on each other.
pub fn shared_length(first: [Point], second: [Point]) -> F64 {
  var total = 0.0
  for i, from in first {
    to = first[(i + 1) % first.size]
    (dx, dy) = (to.x - from.x, to.y - from.y)
    for j, start in second {
      ends = [start, second[(j + 1) % second.size]]
      if ends.any(end => (end.x - from.x) * dy != (end.y - from.y) * dx) { continue }
      along =
        ends.map(end => ((end.x - from.x) * dx + (end.y - from.y) * dy).clamp(0, dx * dx + dy * dy))
      total += F64((along[1] - along[0]).abs()) / F64(dx).hypot(F64(dy))
    }
  }

  total
}

// Returns whether any of a polygon's area is in the rectangle, by cutting it down to each side.
pub fn reaches_into(corners: [Point], left: F64, bottom: F64, right: F64, top: F64) -> Bool {
  var kept = corners.map(corner => (F64(corner.x) - left, F64(corner.y) - bottom))
  for (a, b, c) in [
    (-1.0, 0.0, 0.0),
    (0.0, -1.0, 0.0),
    (1.0, 0.0, right - left),
    (0.0, 1.0, top - bottom),
  ] {
    var cut = List<(F64, F64)>()
    for index, from in kept {
      to = kept[(index + 1) % kept.size]
      (from_out, to_out) = (a * from.0 + b * from.1 - c, a * to.0 + b * to.1 - c)
      if from_out <= 0.0 { cut.push(from) }
      if (from_out <= 0.0) != (to_out <= 0.0) {
        part = from_out / (from_out - to_out)
        cut.push((from.0 + part * (to.0 - from.0), from.1 + part * (to.1 - from.1)))
      }
    }

    kept = cut
  }

  var area = 0.0
  for index, from in kept {
    to = kept[(index + 1) % kept.size]
    area += (from.0 - kept[0].0) * (to.1 - from.1) - (from.1 - kept[0].1) * (to.0 - from.0)
  }

  area.abs() > 0.000_1
}
