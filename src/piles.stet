// Finds the overlaps that take more than two tiles to make, as when one lies on top of many rays.
// A pile is a circle, wider than the tolerance, that's covered twice except for fine joints. So a
// point is a pile's center if no clearing (see clearings.stet) comes within half the tolerance of
// it.
//
// The search is in floating point, and is only tested. Lengths are in micrometers, and the limits
// that the comments name are those under "Overlaps" in README.md.
import ./clearings { Wanted }
import ./geometry { Point, Rect }
import ./layers { Layer, lapping_pieces, Sounding }
import ./layout { Layout, Overlap }

// Returns a pile for each of these parts of the repeat that has one, unless it's of the same two
// pieces as an earlier one.
pub fn find(layout: Layout, parts: [Rect]) -> List<Overlap> {
  lapping = lapping_pieces(layout)
  var found = List<Overlap>()
  if lapping.is_empty() { return found }

  for part in parts {
    near = layout.tiles_near(part.grown(layout.tolerance.units / 2)).map(tile => Frozen.of(Layer {
      tile,
      is_lapping: lapping.has(tile.piece),
      edges: layout.edges(tile),
    }))

    pile = pile_in(part, near, layout) else continue
    if not found.any(each => each.first == pile.first and each.second == pile.second) {
      found.push(pile)
    }
  }

  found
}

// What the search does next with an area.
type Step =
  | drop    // It has no pile's center.
  | report  // It's a single point, which is one.
  | trim    // It's too large to look for clearings, so halve it, with just the edges that matter.
  | sample  // Its points are much alike, so try its center before halving it.
  | halve

// allow(may-not-terminate): each level halves the area, and a single point isn't halved.
fn pile_in(area: Rect, layers: [Frozen<Layer>], layout: Layout) -> Overlap? {
  probe = Probe(area, layers, layout)
  near = try probe.suspects(layers)
  match probe.next_step(near) {
    :drop => none
    :report => overlap_at(probe.at, near, layout)
    :trim => pile_in_halves(area, trimmed(near, area, layout), layout)
    :sample => pile_in(Rect.of(probe.at), near, layout) else pile_in_halves(area, near, layout)
    :halve => pile_in_halves(area, near, layout)
  }
}

// allow(may-not-terminate): as for `pile_in`.
fn pile_in_halves(area: Rect, layers: [Frozen<Layer>], layout: Layout) -> Overlap? {
  (one, other) = area.halves()
  pile_in(one, layers, layout) else pile_in(other, layers, layout)
}

// What an area's center tells of it. Each of its points is within `spread` of `at`, so that point's
// depth in a tile is within `spread` of the one that's sounded.
data Probe {
  area: Rect,
  at: Point,
  spread: F64,
  half_tolerance: F64,
  here: Sounding,
  clearing_radius: F64,
}

fn Probe.new(area: Rect, layers: [Frozen<Layer>], layout: Layout) -> Probe {
  (at, spread, half_tolerance) = (area.center(), area.radius(), F64(layout.tolerance.units) / 2.0)
  here = Sounding(layers, at)

  // If the area may reach the middle of a wide tile, a clearing has to do for its deepest point.
  // Narrow tiles are only sampled, or the halving would go on until it was finer than they are.
  depth = if here.top + spread > half_tolerance { here.top + spread } else { here.top }
  clearing_radius = clearings.radius_under(depth, half_tolerance)
  Probe { area, at, spread, half_tolerance, here, clearing_radius }
}

// Returns the tiles that could matter to a pile here, or none if there plainly is no pile.
fn Probe.suspects(self, layers: [Frozen<Layer>]) -> List<Frozen<Layer>>? {
  // The center is itself a clearing, and is close enough to every point.
  if @spread <= @half_tolerance and @here.is_clear_for(@clearing_radius) { return none }

  // What two tiles make by themselves has been judged already.
  if @here.depths.count(depth => depth + @spread >= -@half_tolerance) < 3 { return none }

  // A clearing comes within half the tolerance of a point, and is at most the tolerance across.
  farthest_clearing = 3.0 * @half_tolerance
  near = @here.within(@spread + farthest_clearing, layers)
  if near.count(layer => layer.is_lapping) < 2 { none } else { near }
}

fn Probe.next_step(self, near: [Frozen<Layer>]) -> Step {
  if @spread > widest_spread * @half_tolerance { return :trim }

  // A pile that has its center on an outline has others close by.
  is_finest = @spread <= @precision()
  if @here.top < least_depth {
    return if is_finest { :drop } else { :halve }
  }

  if @has_clearing_for_each_point(near) { return :drop }
  if @spread == 0.0 { :report } else if is_finest { :sample } else { :halve }
}

// A clearing that does for a whole area has to be closer by its spread. So one is only looked for
// once that leaves at least half of the reach.
const widest_spread = 1.0 / 2.0

// A pile's center is at least a step of the grid inside a tile. One that's three steps wide always
// has such points, which is why an overlap of pieces under 0.003 mm wide may be missed.
const least_depth = 1.0

// Clearings are found to within 2%, as margins are around a corner. That's part of why rims "may be
// refused a little before they're that wide". Those of four squares make a cross, whose middle is
// as wide as the tolerance when they're 0.71 of it. A clearing in the cross's corner has to be
// clear of both arms, which takes that to 0.68, and 2% less is the two thirds that README.md
// promises.
fn Probe.precision(self) -> F64 { @half_tolerance / 50.0 }

fn Probe.has_clearing_for_each_point(self, near: [Frozen<Layer>]) -> Bool {
  wanted = Wanted {
    at: @at,
    reach: @half_tolerance - @spread + @clearing_radius + clearings.slack,
    radius: @clearing_radius,
    step: max(@spread, @precision()),
  }

  clearings.is_rim(@area, @half_tolerance, @clearing_radius, near) or wanted.is_among(near)
}

// Copying a triangle or a square would cost more than dropping an edge or two would save.
const few_edges = 4

// Drops the edges that no clearing of the area can meet. One ends within one and a half tolerances
// of its point, and the rest of the two allows for the slack.
fn trimmed(take layers: List<Frozen<Layer>>, area: Rect, layout: Layout) -> List<Frozen<Layer>> {
  around = area.grown(2 * layout.tolerance.units)
  for edit layer in layers {
    if layer.edges.size > few_edges { layer = Frozen.of(layer.trimmed(around)) }
  }

  layers
}

// Names the two tiles that the point is deepest in.
fn overlap_at(at: Point, layers: [Frozen<Layer>], layout: Layout) -> Overlap {
  pair = layers.sorted_by(layer => -layer.depth(at))[..2].sorted_by(layer => layer.tile.piece)
  (first, second) = (pair[0].tile, pair[1].tile)
  Overlap { at: at.minus(layout.offset(first)), first: first.piece, second: second.piece }
}
