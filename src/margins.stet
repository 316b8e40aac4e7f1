// Turns a piece into convex regions, grown by half the tolerance. A gap is too wide if it has a
// point that's near no piece. Two tiles overlap too much if they share one that's near the outside
// of neither. An overlap that takes more tiles is a pile, which isn't judged by margins.
//
// The growth is right to 0.001 mm along an edge. Around a corner it falls up to 2% short, which can
// only make a check stricter.
import math { pi }
import ./cover { HalfPlane, Region }
import ./geometry { Edge, Point, Rect, Tolerance }

// `outside` only covers what's within the piece's bounds.
pub data Margins { inside: List<Region>, outside: List<Region> }

pub fn Margins.new(corners: [Point], tolerance: Tolerance) -> Margins {
  radius = F64(tolerance.units) / 2.0
  parts = trapezoids(corners)
  Margins {
    inside: parts.filter(part => part.is_inside).map(part => part.grown(radius)),
    outside: parts.filter(part => not part.is_inside).map(part => part.grown(radius)),
  }
}

// Cuts a polygon into convex parts that aren't grown, and returns the sides of each.
pub fn parts(corners: [Point]) -> List<List<HalfPlane>> {
  trapezoids(corners)
    .filter(part => part.is_inside)
    .map(part => part.facings()[..4].map(facing => part.side(facing, 0.0)))
}

pub fn sides_of(rect: Rect) -> List<HalfPlane> {
  unit = geometry.nearest(normal_length)
  [
    HalfPlane { a: -unit, b: 0, c: -unit * rect.left },
    HalfPlane { a: 0, b: -unit, c: -unit * rect.bottom },
    HalfPlane { a: unit, b: 0, c: unit * rect.right },
    HalfPlane { a: 0, b: unit, c: unit * rect.top },
  ]
}

// What lies between two upward edges, from one height to another.
data Trapezoid { left: Edge, right: Edge, bottom: Int, top: Int, is_inside: Bool }

// Cuts a polygon's bounds into trapezoids. Between the heights of two corners, the edges divide
// the bounds into parts that are outside and inside by turns.
fn trapezoids(corners: [Point]) -> List<Trapezoid> {
  frame = Rect.around(corners).grown(1)
  var walls = geometry.edges(corners).map(edge => edge.upward())
  for x in [frame.left, frame.right] {
    walls.push(Edge { from: Point { x, y: frame.bottom }, to: Point { x, y: frame.top } })
  }

  var heights = corners.map(corner => corner.y).sorted()
  heights.dedup()

  // An outline has no islands, so two walls are next to each other for one unbroken stretch.
  var between = Map<(Edge, Edge), Trapezoid>()
  for level in 1..heights.size {
    (bottom, top) = (heights[level - 1], heights[level])
    crossed = walls
      .filter(wall => wall.from.y <= bottom and top <= wall.to.y)
      .sorted_by(wall => x_at(wall, bottom) + x_at(wall, top))
    for index in 1..crossed.size {
      (left, right) = (crossed[index - 1], crossed[index])
      part = Trapezoid { left, right, bottom, top, is_inside: index % 2 == 0 }
      edit stretch = between.get_or_insert((left, right), part)
      stretch.top = top
    }
  }

  between.values()
}

fn x_at(wall: Edge, y: Int) -> F64 {
  direction = wall.direction()
  F64(wall.from.x) + F64(direction.x * (y - wall.from.y)) / F64(direction.y)
}

// The widest angle that one chord of a rounded corner spans. It falls short by 1 - cos(pi / 16).
const chord_angle = pi / 8.0

// The angles that its sides face, from the bottom round to the bottom again.
fn Trapezoid.facings(self) -> [F64; 5] {
  [-pi / 2.0, right_of(@right), pi / 2.0, right_of(@left) + pi, 1.5 * pi]
}

// Moves each side out by the radius, and rounds each corner with chords.
fn Trapezoid.grown(self, radius: F64) -> Region {
  facings = @facings()
  var sides = List<HalfPlane>()
  for index in 0..4 {
    sides.push(@side(facings[index], radius))

    turn = facings[index + 1] - facings[index]
    chords = geometry.nearest((turn / chord_angle).ceil())
    for chord in 0..chords {
      step = turn / F64(chords)
      sides.push(@side(facings[index] + step * (F64(chord) + 0.5), radius * (step / 2.0).cos()))
    }
  }

  Region { sides }
}

// The angle that the right side of an upward edge faces.
fn right_of(wall: Edge) -> F64 { F64(-wall.direction().x).atan2(F64(wall.direction().y)) }

// The length of each side's (a, b). Rounding those tilts a side by 0.1 micrometers in 3 meters.
const normal_length = 16_777_216.0

// Returns the half plane that faces this way, and reaches `distance` past the trapezoid.
fn Trapezoid.side(self, facing: F64, distance: F64) -> HalfPlane {
  a = geometry.nearest(facing.cos() * normal_length)
  b = geometry.nearest(facing.sin() * normal_length)
  wall = if a > 0 { @right } else { @left }
  farthest = max(
    F64(a) * x_at(wall, @bottom) + F64(b) * F64(@bottom),
    F64(a) * x_at(wall, @top) + F64(b) * F64(@top),
  )
  HalfPlane { a, b, c: geometry.nearest(farthest + distance * normal_length) }
}
