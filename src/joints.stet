// Judges whether a group of pieces touches one piece, from the joints along that piece's outline.
import ./geometry { Edge, hairline, Point }
import ./layout { Layout, Tile }

// A part of an outline that another runs along. `start` and `end` are measured round the outline.
// `gap` crosses the space between the two, toward the piece's inside, unless that's known to be
// empty.
data Joint { start: F64, end: F64, at: Point, gap: Edge? = none }

fn Joint.length(self) -> F64 { @end - @start }

// A piece where it was drawn, with all the tiles around it.
type Surroundings { layout: read Layout, own: Tile, edges: List<Edge>, near: [Tile] }

// Returns a point where the group touches the piece. `near` is all the tiles around that.
//
// A tile touches it if their outlines run together for longer than the tolerance. A curve is made
// of many short edges, so those are added up. Their sum has to be twice as long, since two corners
// that overlap a little have two short joints. So does that of a group's tiles, in one run of short
// joints.
pub fn contact(layout: Layout, piece: Size, group: Str, near: [Tile]) -> Point? {
  around = Surroundings { layout, own: Tile.of(piece), edges: layout.edges(Tile.of(piece)), near }
  tolerance = F64(layout.tolerance.units)
  var of_group = List<Joint>()
  for tile in near {
    if layout.pieces[tile.piece].group != group { continue }

    joints = around.joints_with(tile)
    var total = 0.0
    for joint in joints {
      total += joint.length()
      if joint.length() > tolerance or total > 2.0 * tolerance { return joint.at }
    }

    of_group += around.short_joints(tile, joints)
  }

  of_group = around.merged(of_group, 0.0)
  if of_group.sum(joint => joint.length()) <= 2.0 * tolerance { return none }

  short = near.flat_map(tile => around.short_joints(tile, around.joints_with(tile)))
  for run in around.merged(short, F64(layout.widest_joint())) {
    along = of_group.filter(joint => {
      run.start <= joint.start <= run.end or joint.start + around.perimeter() <= run.end
    })

    if along.sum(joint => joint.length()) > 2.0 * tolerance { return along[0].at }
  }

  none
}

// Returns a joint for each of the piece's edges and each of the tile's that runs along it.
fn Surroundings.joints_with(self, tile: Tile) -> List<Joint> {
  var joints = List<Joint>(), offset = 0.0
  if tile == @own { return joints }

  (tolerance, widest) = (F64(@layout.tolerance.units), @layout.widest_joint())
  others = @layout.edges(tile)
  for edge in @edges {
    reach = edge.bounds().grown(widest)
    for other in others {
      if not reach.meets(other.bounds()) { continue }
      stretch = Stretch.of(edge, other) else continue
      joint = stretch.shared(
        tolerance,
        F64(widest),
        () => are_rays(@edges, others),
        across => @has_between(tile, across),
      ) else continue

      joints.push(Joint { ..joint, start: offset + joint.start, end: offset + joint.end })
    }

    offset += edge.length()
  }

  joints
}

// Returns whether some third tile lies on a line from the piece to this one.
fn Surroundings.has_between(self, tile: Tile, line: Edge) -> Bool {
  @near.any(third => third != @own and third != tile and tile_meets_line(@layout, third, line))
}

// Returns those of a tile's joints that are short, even where they follow one another round a
// curve. The tile has to be next to the piece there, or lap it, and not lie behind another.
fn Surroundings.short_joints(self, tile: Tile, joints: [Joint]) -> List<Joint> {
  tolerance = F64(@layout.tolerance.units)
  direct = joints.filter(joint => {
    if joint.length() > tolerance { return false }
    gap = joint.gap else return true
    tile_meets_line(@layout, @own, Edge { from: gap.to, to: gap.to }) or not @has_between(tile, gap)
  })

  @merged(direct, hairline).filter(joint => joint.length() <= 2.0 * tolerance)
}

// Joins up those that are at most this far apart. The last may end past the outline's start.
fn Surroundings.merged(self, joints: [Joint], apart: F64) -> List<Joint> {
  var runs = List<Joint>()
  for joint in joints.sorted_by(joint => joint.start) {
    if edit runs.last() is some(run) and joint.start <= run.end + apart {
      run.end = max(run.end, joint.end)
    } else {
      runs.push(joint)
    }
  }

  last = runs.size - 1
  if last > 0 and runs[0].start + @perimeter() <= runs[last].end + apart {
    runs[last].end = max(runs[last].end, runs[0].end + @perimeter())
    _ = runs.remove(0)
  }

  runs
}

fn Surroundings.perimeter(self) -> F64 { @edges.sum(edge => edge.length()) }

// Returns whether two outlines meet point to point.
fn are_rays(first: [Edge], second: [Edge]) -> Bool {
  others = sharp_corners(second)
  sharp_corners(first)
    .any(point => others.any(other => geometry.distance(point, other) <= hairline))
}

// Returns the corners that are sharper than a right angle.
fn sharp_corners(edges: [Edge]) -> List<Point> {
  var found = List<Point>()
  for index, edge in edges {
    (before, after) = (edge.direction(), edges[(index + 1) % edges.size].direction())
    if before.cross(after) >= 0 and before.dot(after) < 0 { found.push(edge.to) }
  }

  found
}

fn tile_meets_line(layout: Layout, tile: Tile, line: Edge) -> Bool {
  (piece, offset) = (layout.pieces[tile.piece], layout.offset(tile))
  moved = Edge { from: line.from.minus(offset), to: line.to.minus(offset) }
  piece.bounds.meets(moved.bounds()) and moved.meets_polygon(piece.corners)
}

// The part of an edge that has another edge alongside it. `start` and `end` are measured along the
// edge, and the other is `start_away` and `end_away` to the left of those.
data Stretch { edge: Edge, start: F64, end: F64, start_away: F64, end_away: F64 }

fn Stretch.of(edge: Edge, other: Edge) -> Stretch? {
  direction = edge.direction()
  if direction == Point { x: 0, y: 0 } { return none }  // Rounding can shrink an edge to nothing.

  length = edge.length()
  (from, to) = (other.from.minus(edge.from), other.to.minus(edge.from))
  (from_along, to_along) = (F64(direction.dot(from)) / length, F64(direction.dot(to)) / length)
  (from_away, to_away) = (F64(direction.cross(from)) / length, F64(direction.cross(to)) / length)

  (start, end) = (max(min(from_along, to_along), 0.0), min(max(from_along, to_along), length))
  if end <= start { return none }

  slope = (to_away - from_away) / (to_along - from_along)
  start_away = from_away + slope * (start - from_along)
  Stretch { edge, start, end, start_away, end_away: start_away + slope * (end - start) }
}

// Returns the part of the edge along which the two run together. Edges that spread apart do so
// until they're more than `widest` apart, unless other pieces fill the wedge between them. Two
// rays' sides make a wedge even if they end before they're that far apart.
fn Stretch.shared(
  self,
  tolerance: F64,
  widest: F64,
  are_rays: fn() -> Bool,
  is_filled: fn(Edge) -> Bool,
) -> Joint? {
  (low, high) = (min(@start_away, @end_away), max(@start_away, @end_away))
  if low > widest or high < -widest { return none }
  if low >= -widest and high <= widest {
    if are_rays() and @bare_point(@start, @end, tolerance, is_filled) is none { return none }
    middle = (@start + @end) / 2.0
    is_tight = @away_at(middle).abs() <= 2.0 * hairline
    gap = if is_tight { none } else { @across(middle, -hairline) }
    return Joint { start: @start, end: @end, at: @edge.point(middle, 0.0), gap }
  }

  // If the edges cross, there's a wedge on each side of that.
  narrowest = @along_at(0.0)
  var start = narrowest, end = narrowest, at: Point? = none
  for limit in [@along_at(-widest), @along_at(widest)] {
    if (limit - narrowest).abs() <= hairline { continue }
    at = @bare_point(narrowest, limit, tolerance, is_filled) else continue
    (start, end) = (min(start, limit), max(end, limit))
  }

  Joint { start, end, at: try at }
}

// Looking once in every tolerance finds any part that's bare for longer than that.
fn Stretch.bare_point(
  self,
  from: F64,
  to: F64,
  tolerance: F64,
  is_filled: fn(Edge) -> Bool,
) -> Point? {
  length = (to - from).abs()
  last = max(length - hairline, length / 2.0)  // What fills it may have been rounded short.
  for step in 1..=max(geometry.nearest((length / tolerance).floor()), 1) {
    along = from + (to - from) * min(F64(step) * tolerance, last) / length

    // A wedge may be narrower than the grid, so rounding could put a shorter line all to one side.
    if not is_filled(@across(along, hairline)) { return @edge.point(along, 0.0) }
  }

  none
}

// Returns a line from one edge to the other, which goes this far past each.
fn Stretch.across(self, along: F64, past: F64) -> Edge {
  away = @away_at(along)
  Edge {
    from: @edge.point(along, min(away, 0.0) - past),
    to: @edge.point(along, max(away, 0.0) + past),
  }
}

fn Stretch.away_at(self, along: F64) -> F64 {
  @start_away + (@end_away - @start_away) * (along - @start) / (@end - @start)
}

// Returns where the other edge is nearest to being this far away. The two mustn't be parallel.
fn Stretch.along_at(self, away: F64) -> F64 {
  @start + (@end - @start) * ((away - @start_away) / (@end_away - @start_away)).clamp(0.0, 1.0)
}
