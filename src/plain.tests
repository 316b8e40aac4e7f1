// A slow, plain model of the geometry, which shares no code with the real one.
import math
import ./geometry { Point }

// Returns how far a point is inside a polygon. That's negative if it's outside.
pub fn depth(point: Point, corners: [Point]) -> F64 {
  var nearest = F64.infinity(), winding = 0.0
  for index, from in corners {
    to = corners[(index + 1) % corners.size]
    (ax, ay) = (F64(from.x - point.x), F64(from.y - point.y))
    (bx, by) = (F64(to.x - point.x), F64(to.y - point.y))
    (dx, dy) = (bx - ax, by - ay)
    along = (-(ax * dx + ay * dy) / (dx * dx + dy * dy)).clamp(0.0, 1.0)
    nearest = min(nearest, (ax + along * dx).hypot(ay + along * dy))
    winding += (ax * by - ay * bx).atan2(ax * bx + ay * by)
  }

  if winding.abs() > math.pi { nearest } else { -nearest }
}
