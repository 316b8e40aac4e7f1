// Judges whether a group of pieces touches one piece, from the joints along that piece's outline.
import ./geometry { Edge, hairline, Point }
import ./layout { Layout, Tile }
import ./stretches { Stretch }

// A part of an outline that another runs along. `start` and `end` are measured round the outline.
// `gap` crosses the space between the two, toward the piece's inside, unless that's known to be
// empty.
data Joint { start: F64, end: F64, at: Point, gap: Edge? = none }

fn Joint.length(self) -> F64 { @end - @start }

fn total_length(joints: [Joint]) -> F64 { joints.sum(joint => joint.length()) }

// A piece where it was drawn, with all the tiles around it.
type Surroundings { layout: read Layout, own: Tile, edges: List<Edge>, near: [Tile] }

fn Surroundings.new(layout: Layout, piece: Size, near: [Tile]) -> Surroundings {
  Surroundings { layout, own: Tile.of(piece), edges: layout.edges(Tile.of(piece)), near }
}

// Returns a point where the group touches the piece, either by one tile alone or by a run of short
// joints. `near` is all the tiles around the piece.
pub fn contact(layout: Layout, piece: Size, group: Str, near: [Tile]) -> Point? {
  // Each of the group's tiles is tried, so one that touches by itself is never missed.
  claim if result is none {
    every tile in near {
      if layout.pieces.get(tile.piece) is some(other) and other.group == group {
        contact_with_tile(layout, piece, tile, near) is none
      }
    }
  }

  around = Surroundings(layout, piece, near)
  var short = List<Joint>()
  for tile in near {
    if layout.pieces[tile.piece].group != group { continue }

    joints = around.joints_with(tile)
    if around.contact_alone(joints) is some(at) { return at }
    short += around.short_joints(tile, joints)
  }

  around.contact_in_a_run(short)
}

// Returns a point where one tile touches the piece by itself. Only claims use this, since `contact`
// needs the tile's joints for both rules.
pub fn contact_with_tile(layout: Layout, piece: Size, tile: Tile, near: [Tile]) -> Point? {
  around = Surroundings(layout, piece, near)
  around.contact_alone(around.joints_with(tile))
}

// One joint makes two pieces touch if it's longer than the tolerance.
fn Surroundings.is_long(self, joint: Joint) -> Bool {
  joint.length() > F64(@layout.tolerance.units)
}

// Shorter joints have to add up to twice that. Two corners that overlap a little have two joints,
// each up to the tolerance long, and pieces that only meet at a corner don't touch.
fn Surroundings.is_long_in_all(self, total: F64) -> Bool {
  total > 2.0 * F64(@layout.tolerance.units)
}

// The first rule, which is given one tile's joints. That tile touches the piece if one of them is
// long, or if they are in all, as along a curve of many short edges.
fn Surroundings.contact_alone(self, joints: [Joint]) -> Point? {
  var total = 0.0
  for joint in joints {
    total += joint.length()
    if @is_long(joint) or @is_long_in_all(total) { return joint.at }
  }

  none
}

// The second rule, which is given a group's short joints. The group touches the piece if those in
// one run are long in all. Any group's short joints keep a run going.
fn Surroundings.contact_in_a_run(self, short: [Joint]) -> Point? {
  of_group = @merged(short, 0.0)
  if not @is_long_in_all(total_length(of_group)) { return none }

  of_all = @near.flat_map(tile => @short_joints(tile, @joints_with(tile)))
  for run in @merged(of_all, F64(@layout.widest_joint())) {
    along = of_group.filter(joint => {
      run.start <= joint.start <= run.end or joint.start + @perimeter() <= run.end
    })

    if @is_long_in_all(total_length(along)) { return along[0].at }
  }

  none
}

// Returns a joint for each of the piece's edges and each of the tile's that runs along it.
fn Surroundings.joints_with(self, tile: Tile) -> List<Joint> {
  var joints = List<Joint>(), offset = 0.0
  if tile == @own { return joints }

  others = @layout.edges(tile)
  for edge in @edges {
    reach = edge.bounds().grown(@layout.widest_joint())
    for other in others {
      if not reach.meets(other.bounds()) { continue }
      stretch = Stretch.of(edge, other) else continue
      joint = @joint_along(tile, others, stretch) else continue
      joints.push(Joint { ..joint, start: offset + joint.start, end: offset + joint.end })
    }

    offset += edge.length()
  }

  joints
}

// Returns the part of the stretch where the two edges run together. `others` is the tile's outline.
fn Surroundings.joint_along(self, tile: Tile, others: [Edge], stretch: Stretch) -> Joint? {
  match stretch.spacing(F64(@layout.widest_joint())) {
    :apart => none
    :close if are_rays(@edges, others) => @joint_of_rays(tile, stretch)
    :close => plain_joint(stretch)
    :spreading => @joint_of_wedge(tile, stretch)
  }
}

// Edges that stay close run together all the way.
fn plain_joint(stretch: Stretch) -> Joint {
  middle = (stretch.start + stretch.end) / 2.0
  is_tight = stretch.away_at(middle).abs() <= 2.0 * hairline  // Each edge may have been rounded.
  gap = if is_tight { none } else { stretch.across(middle, -hairline) }
  Joint { start: stretch.start, end: stretch.end, at: stretch.edge.point(middle, 0.0), gap }
}

// Two rays' sides make a wedge even if they end before they've spread apart. So they don't run
// together if other pieces fill it.
fn Surroundings.joint_of_rays(self, tile: Tile, stretch: Stretch) -> Joint? {
  if @bare_point(tile, stretch, stretch.start, stretch.end) is none { return none }
  plain_joint(stretch)
}

// Edges that spread apart run together for as long as they're within a joint of each other, unless
// other pieces fill the wedge between them. If they cross, there's a wedge on each side of that.
fn Surroundings.joint_of_wedge(self, tile: Tile, stretch: Stretch) -> Joint? {
  (narrowest, widest) = (stretch.along_at(0.0), F64(@layout.widest_joint()))
  var start = narrowest, end = narrowest, at: Point? = none
  for limit in [stretch.along_at(-widest), stretch.along_at(widest)] {
    if (limit - narrowest).abs() <= hairline { continue }
    at = @bare_point(tile, stretch, narrowest, limit) else continue
    (start, end) = (min(start, limit), max(end, limit))
  }

  Joint { start, end, at: try at }
}

// Returns a point on this part of the stretch where nothing lies between the piece and the tile.
// Looking once in every tolerance finds any part that's bare for longer than that.
fn Surroundings.bare_point(self, tile: Tile, stretch: Stretch, from: F64, to: F64) -> Point? {
  (length, tolerance) = ((to - from).abs(), F64(@layout.tolerance.units))
  last = max(length - hairline, length / 2.0)  // What fills it may have been rounded short.
  for step in 1..=max(geometry.nearest((length / tolerance).floor()), 1) {
    along = from + (to - from) * min(F64(step) * tolerance, last) / length

    // A wedge may be narrower than the grid, so rounding could put a shorter line all to one side.
    if not @has_between(tile, stretch.across(along, hairline)) {
      return stretch.edge.point(along, 0.0)
    }
  }

  none
}

// Returns whether some third tile lies on a line from the piece to this one.
fn Surroundings.has_between(self, tile: Tile, line: Edge) -> Bool {
  @near.any(third => third != @own and third != tile and tile_meets_line(@layout, third, line))
}

// Returns those of a tile's joints that are short, even where they follow one another round a
// curve. The tile has to be next to the piece there, or lap it, and not lie behind another.
fn Surroundings.short_joints(self, tile: Tile, joints: [Joint]) -> List<Joint> {
  direct = joints.filter(joint => {
    if @is_long(joint) { return false }
    gap = joint.gap else return true
    tile_meets_line(@layout, @own, Edge { from: gap.to, to: gap.to }) or not @has_between(tile, gap)
  })

  @merged(direct, hairline).filter(joint => not @is_long_in_all(joint.length()))
}

// Joins up those that are at most this far apart. The last may end past the outline's start.
fn Surroundings.merged(self, joints: [Joint], apart: F64) -> List<Joint> {
  var runs = List<Joint>()
  for joint in joints.sorted_by(joint => joint.start) {
    if edit runs.last() is some(run) and joint.start <= run.end + apart {
      run.end = max(run.end, joint.end)
    } else {
      runs.push(joint)
    }
  }

  last = runs.size - 1
  if last > 0 and runs[0].start + @perimeter() <= runs[last].end + apart {
    runs[last].end = max(runs[last].end, runs[0].end + @perimeter())
    _ = runs.remove(0)
  }

  runs
}

fn Surroundings.perimeter(self) -> F64 { @edges.sum(edge => edge.length()) }

// Returns whether two outlines meet point to point.
fn are_rays(first: [Edge], second: [Edge]) -> Bool {
  others = sharp_corners(second)
  sharp_corners(first)
    .any(point => others.any(other => geometry.distance(point, other) <= hairline))
}

// Returns the corners that are sharper than a right angle.
fn sharp_corners(edges: [Edge]) -> List<Point> {
  var found = List<Point>()
  for index, edge in edges {
    (before, after) = (edge.direction(), edges[(index + 1) % edges.size].direction())
    if before.cross(after) >= 0 and before.dot(after) < 0 { found.push(edge.to) }
  }

  found
}

fn tile_meets_line(layout: Layout, tile: Tile, line: Edge) -> Bool {
  (piece, offset) = (layout.pieces[tile.piece], layout.offset(tile))
  moved = Edge { from: line.from.minus(offset), to: line.to.minus(offset) }
  piece.bounds.meets(moved.bounds()) and moved.meets_polygon(piece.corners)
}
