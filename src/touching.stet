// Finds where pieces of contrasting groups touch.
import ./geometry { Edge, Point }
import ./layout { Layout }
import ./materials { Name }

// One of the places where pieces of these two groups touch.
pub data Contact { groups: (Text, Text), at: Point }

// Returns a contact for each of the marked pairs whose pieces touch, within a repeat or across its
// edge.
pub fn contacts(layout: Layout, marked: [(Name, Name)]) -> List<Contact> {
  var unseen = Set.of(marked.map(((first, second)) => in_order(first, second)))
  var found = List<Contact>()
  for index, piece in layout.pieces {
    for tile in layout.later_neighbors(index) {
      groups = in_order(piece.group, layout.pieces[tile.piece].group)
      if not unseen.has(groups) { continue }

      corners = layout.corners(tile)
      at = (joint(layout, piece.corners, corners) else joint(layout, corners, piece.corners))
        else continue
      _ = unseen.swap_remove(groups)
      found.push(Contact { groups, at })
    }
  }

  found
}

fn in_order(first: Str, second: Str) -> (Text, Text) {
  if first <= second { (first, second) } else { (second, first) }
}

// Returns a point on the joint, if the outlines run together for longer than the tolerance. A curve
// is made of many short edges, so those are added up. Their sum has to be twice as long, since two
// corners that overlap a little have two short stretches.
fn joint(layout: Layout, corners: [Point], other_corners: [Point]) -> Point? {
  (tolerance, widest) = (layout.tolerance.units, layout.widest_joint())
  others = geometry.edges(other_corners)
  var total = 0.0
  for edge in geometry.edges(corners) {
    near = edge.bounds().grown(widest)
    for other in others {
      if not near.meets(other.bounds()) { continue }
      (length, middle) = shared_stretch(edge, other, widest) else continue
      total += length
      if length > F64(tolerance) or total > 2.0 * F64(tolerance) { return middle }
    }
  }

  none
}

// Returns the length and the middle of the part of `edge` that has `other` alongside it, unless
// they're more than `widest` apart there. Edges that only spread from one corner are.
fn shared_stretch(edge: Edge, other: Edge, widest: Int) -> (F64, Point)? {
  direction = edge.direction()
  if direction == Point { x: 0, y: 0 } { return none }  // Rounding can shrink an edge to nothing.

  // These measure along `edge` and away from it.
  length = F64(direction.dot(direction)).sqrt()
  (from, to) = (other.from.minus(edge.from), other.to.minus(edge.from))
  (from_along, to_along) = (F64(direction.dot(from)) / length, F64(direction.dot(to)) / length)
  (from_away, to_away) = (F64(direction.cross(from)) / length, F64(direction.cross(to)) / length)

  (start, end) = (max(min(from_along, to_along), 0.0), min(max(from_along, to_along), length))
  if end <= start { return none }

  middle = (start + end) / 2.0
  away = from_away + (to_away - from_away) * (middle - from_along) / (to_along - from_along)
  if away.abs() > F64(widest) { return none }

  step = Point {
    x: geometry.nearest(F64(direction.x) * middle / length),
    y: geometry.nearest(F64(direction.y) * middle / length),
  }

  (end - start, edge.from.plus(step))
}
