// Finds the overlaps that take more than two tiles to make, as when one lies on top of many rays.
// A pile is a circle, wider than the tolerance, that's covered twice except for fine joints.
import ./geometry { Edge, hairline, Point, Rect }
import ./layout { Layout, Overlap, Tile }

// Returns a pile for each of these parts of the repeat that has one, unless it's of the same two
// pieces as an earlier one.
pub fn find(layout: Layout, parts: [Rect]) -> List<Overlap> {
  lapping = lapping_pieces(layout)
  var found = List<Overlap>()
  if lapping.is_empty() { return found }

  for part in parts {
    near = layout.tiles_near(part.grown(layout.tolerance.units / 2)).map(tile => Frozen.of(Layer {
      tile,
      is_lapping: lapping.has(tile.piece),
      edges: layout.edges(tile),
    }))

    pile = pile_in(part, near, layout) else continue
    if not found.any(each => each.first == pile.first and each.second == pile.second) {
      found.push(pile)
    }
  }

  found
}

// Returns the pieces that lie on or under another by more than a hairline. Following the joints of
// all the others would take far longer than the rest of an inspection does.
fn lapping_pieces(layout: Layout) -> Set<Size> {
  var lapping = Set<Size>()
  for index, piece in layout.pieces {
    sides = layout.edges(Tile.of(index))
    for tile in layout.tiles_near(piece.bounds) {
      if tile == Tile.of(index) or (lapping.has(index) and lapping.has(tile.piece)) { continue }
      if layout.edges(tile)
          .any(edge => edge.bounds().meets(piece.bounds) and cuts_into(edge, sides)) {
        lapping.extend([index, tile.piece])
      }
    }
  }

  lapping
}

// Returns whether a part of the edge is inside an outline, and doesn't just follow one of its
// sides.
fn cuts_into(edge: Edge, sides: [Edge]) -> Bool {
  // These are where the edge's line enters and leaves by turns, measured along the edge.
  var crossings = List<F64>()
  for side in sides {
    (from, to) = (side.from.minus(edge.from), side.to.minus(edge.from))
    (before, after) = (edge.direction().cross(from), edge.direction().cross(to))
    if (before > 0) == (after > 0) { continue }
    crossings.push((F64(from.cross(to)) / F64(after - before)).clamp(0.0, 1.0) * edge.length())
  }

  crossings.sort_by(along => along)
  for index in 1..crossings.size by 2 {
    (start, end) = (crossings[index - 1], crossings[index])
    if start == end { continue }
    inside = Edge { from: edge.point(start, 0.0), to: edge.point(end, 0.0) }
    if not sides.any(side => inside.faces(side) and inside.follows(side, hairline)) { return true }
  }

  false
}

// A tile, with just the edges that matter in the area that's being searched.
data Layer { tile: Tile, is_lapping: Bool, edges: List<Edge> }

// Edges to the right of the area stay, however far off, since they tell inside from outside.
fn Layer.trimmed(self, area: Rect, layout: Layout) -> Layer {
  band = Rect { ..area.grown(2 * layout.tolerance.units), right: Int.max_value() }
  edges = @edges.filter(edge => edge.bounds().meets(band))
  Layer { tile: @tile, is_lapping: @is_lapping, edges }
}

// Returns how far a point is inside the tile. That's negative if it's outside.
fn Layer.depth(self, point: Point) -> F64 {
  var distance = F64.infinity(), is_inside = false
  for edge in @edges {
    distance = min(distance, edge.distance_to(point))
    if edge.passes_right_of(point) { is_inside = not is_inside }
  }

  if is_inside { distance } else { -distance }
}

// Returns half the width of a joint that doesn't count, under a point that's this deep in a tile. A
// narrow tile may be what fills the joint between its neighbors, so it bridges much less, though
// still the joints that rounding leaves.
fn bridged(depth: F64, radius: F64) -> F64 {
  if depth > radius { return min(depth / 2.0, radius) }
  max(depth / 8.0, (depth / 2.0).clamp(0.001, hairline / 2.0))
}

// How deep a point is in each of some tiles, and in the deepest two. If `second` is negative, the
// point is at least that far from anywhere that's covered twice.
data Sounding { depths: List<F64>, top: F64, second: F64 }

fn Sounding.new(layers: [Frozen<Layer>], point: Point) -> Sounding {
  depths = layers.map(layer => layer.depth(point))
  var top = -F64.infinity(), second = -F64.infinity()
  for depth in depths {
    (top, second) = (max(top, depth), max(second, min(top, depth)))
  }

  Sounding { depths, top, second }
}

// Returns those of the same tiles that come this close to the point.
fn Sounding.within(self, distance: F64, layers: [Frozen<Layer>]) -> List<Frozen<Layer>> {
  var near = List<Frozen<Layer>>()
  for index, depth in @depths {
    if depth >= -distance { near.push(layers[index]) }
  }

  near
}

// A clearing is a circle that's as wide as such a joint, and meets at most one tile. A point is a
// pile's center if no clearing comes within half the tolerance of it. This halves the area until
// each part plainly has no such point, or is one.
// allow(may-not-terminate): each level halves the area, and a single point isn't halved.
fn pile_in(area: Rect, layers: [Frozen<Layer>], layout: Layout) -> Overlap? {
  (at, spread, radius) = (area.center(), area.radius(), F64(layout.tolerance.units) / 2.0)
  (here, step) = (Sounding(layers, at), radius / 50.0)

  // Narrow tiles are only sampled, or the halving would go on until it was finer than they are.
  clear = bridged(if here.top + spread > radius { here.top + spread } else { here.top }, radius)
  if spread <= radius and here.second <= -clear { return none }

  // What two tiles make by themselves has been judged already.
  if here.depths.count(depth => depth + spread >= -radius) < 3 { return none }

  var near = here.within(spread + 3.0 * radius, layers)
  if near.count(layer => layer.is_lapping) < 2 { return none }

  if spread > radius / 2.0 {
    for edit layer in near {
      if layer.edges.size > 4 { layer = Frozen.of(layer.trimmed(area, layout)) }
    }
  } else if here.top >= 1.0 {
    reach = radius - spread + clear + slack
    around = Rect.of(at).grown(geometry.nearest(reach))
    wanted = Wanted { at, reach, clear, step: max(spread, step) }
    if is_rim(area, radius, clear, near) or has_clearing(around, near, wanted) { return none }
    if spread == 0.0 { return overlap_at(at, near, layout) }
    if spread <= step and pile_in(Rect.of(at), near, layout) is some(pile) { return pile }
  } else if spread <= step {
    return none  // A pile that has its center on an outline has others close by.
  }

  (one, other) = area.halves()
  pile_in(one, near, layout) else pile_in(other, near, layout)
}

// Names the two tiles that the point is deepest in.
fn overlap_at(at: Point, layers: [Frozen<Layer>], layout: Layout) -> Overlap {
  pair = layers.sorted_by(layer => -layer.depth(at))[..2].sorted_by(layer => layer.tile.piece)
  (first, second) = (pair[0].tile, pair[1].tile)
  Overlap { at: at.minus(layout.offset(first)), first: first.piece, second: second.piece }
}

// Lets a clearing that's only just within reach be found on the grid of micrometers.
const slack = 1.2

// A clearing of radius `clear`, whose center is within `reach` of `at`. The search for it is no
// finer than `step`, so it may miss one, which can only make the check stricter.
data Wanted { at: Point, reach: F64, clear: F64, step: F64 }

// allow(may-not-terminate): each level halves the area, down to `step`.
fn has_clearing(area: Rect, layers: [Frozen<Layer>], wanted: Wanted) -> Bool {
  (at, spread) = (area.center(), area.radius())
  away = geometry.distance(wanted.at, at)
  if away - spread > wanted.reach { return false }

  here = Sounding(layers, at)
  if here.second <= -wanted.clear and away <= wanted.reach { return true }
  if here.second - spread > -wanted.clear or spread <= wanted.step { return false }

  ((one, other), near) = (area.halves(), here.within(spread + wanted.clear, layers))
  has_clearing(one, near, wanted) or has_clearing(other, near, wanted)
}

// Returns whether every point of the area has a clearing within reach, just past one of two edges.
// Without this, a rim that's as wide as the tolerance would be followed point by point.
fn is_rim(area: Rect, reach: F64, clear: F64, layers: [Frozen<Layer>]) -> Bool {
  (at, spread) = (area.center(), area.radius())

  // So many tiles seldom make one rim, and trying all their edges would take too long.
  if layers.size > 8 { return false }

  var lines = List<Edge>()
  for layer in layers {
    for edge in layer.edges {
      if edge.from == edge.to or edge.distance_to(at) > reach + spread { continue }
      line = edge.beside(at, spread, clear + 0.7)
      if layers.count(each => each.comes_within(line, clear)) >= 2 { continue }

      lines.push(line)
      if lines.any(other => area.corners().all(corner => {
        line.distance_to(corner) + other.distance_to(corner) <= 2.0 * (reach + clear + slack)
      })) {
        return true
      }
    }
  }

  false
}

fn Layer.comes_within(self, line: Edge, distance: F64) -> Bool {
  @depth(line.from) > -distance or @edges.any(edge => edge.gap_to(line) < distance)
}
