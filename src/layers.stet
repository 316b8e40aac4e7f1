// Measures how tiles lie on one another, for the search for piles.
import ./geometry { Edge, hairline, Point, Rect }
import ./layout { Layout, Tile }

// A tile, with just the edges that matter in the area that's being searched. `is_lapping` says
// whether its piece is one of the `lapping_pieces`.
pub data Layer { tile: Tile, is_lapping: Bool, edges: List<Edge> }

// Keeps the edges that come into the area. Those to the right of it stay too, however far off,
// since they tell inside from outside.
pub fn Layer.trimmed(self, area: Rect) -> Layer {
  band = Rect { ..area, right: Int.max_value() }
  edges = @edges.filter(edge => edge.bounds().meets(band))
  Layer { tile: @tile, is_lapping: @is_lapping, edges }
}

// Returns how far a point is inside the tile. That's negative if it's outside.
pub fn Layer.depth(self, point: Point) -> F64 {
  var distance = F64.infinity(), is_inside = false
  for edge in @edges {
    distance = min(distance, edge.distance_to(point))
    if edge.passes_right_of(point) { is_inside = not is_inside }
  }

  if is_inside { distance } else { -distance }
}

pub fn Layer.comes_within(self, line: Edge, distance: F64) -> Bool {
  @depth(line.from) > -distance or @edges.any(edge => edge.gap_to(line) < distance)
}

// How deep a point is in each of some tiles, and in the deepest two. If `second` is negative, the
// point is at least that far from anywhere that's covered twice.
pub data Sounding { depths: List<F64>, top: F64, second: F64 }

pub fn Sounding.new(layers: [Frozen<Layer>], point: Point) -> Sounding {
  depths = layers.map(layer => layer.depth(point))
  var top = -F64.infinity(), second = -F64.infinity()
  for depth in depths {
    (top, second) = (max(top, depth), max(second, min(top, depth)))
  }

  Sounding { depths, top, second }
}

// Returns whether a circle of this radius around the point meets at most one of the tiles.
pub fn Sounding.is_clear_for(self, radius: F64) -> Bool { @second <= -radius }

// Returns those of the same tiles that come this close to the point.
pub fn Sounding.within(self, distance: F64, layers: [Frozen<Layer>]) -> List<Frozen<Layer>> {
  var near = List<Frozen<Layer>>()
  for index, depth in @depths {
    if depth >= -distance { near.push(layers[index]) }
  }

  near
}

// Returns the pieces that lie on or under another by more than a hairline. Following the joints of
// all the others would take far longer than the rest of an inspection does.
pub fn lapping_pieces(layout: Layout) -> Set<Size> {
  var lapping = Set<Size>()
  for index, piece in layout.pieces {
    sides = layout.edges(Tile.of(index))
    for tile in layout.tiles_near(piece.bounds) {
      if tile == Tile.of(index) or (lapping.has(index) and lapping.has(tile.piece)) { continue }
      if layout.edges(tile)
          .any(edge => edge.bounds().meets(piece.bounds) and cuts_into(edge, sides)) {
        lapping.extend([index, tile.piece])
      }
    }
  }

  lapping
}

// Returns whether a part of the edge is inside an outline, and doesn't just follow one of its
// sides.
fn cuts_into(edge: Edge, sides: [Edge]) -> Bool {
  // These are where the edge's line enters and leaves by turns, measured along the edge.
  var crossings = List<F64>()
  for side in sides {
    (from, to) = (side.from.minus(edge.from), side.to.minus(edge.from))
    (before, after) = (edge.direction().cross(from), edge.direction().cross(to))
    if (before > 0) == (after > 0) { continue }
    crossings.push((F64(from.cross(to)) / F64(after - before)).clamp(0.0, 1.0) * edge.length())
  }

  crossings.sort_by(along => along)
  for index in 1..crossings.size by 2 {
    (start, end) = (crossings[index - 1], crossings[index])
    if start == end { continue }
    inside = Edge { from: edge.point(start, 0.0), to: edge.point(end, 0.0) }
    if not sides.any(side => inside.faces(side) and inside.follows(side, hairline)) { return true }
  }

  false
}
