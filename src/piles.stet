// Finds the overlaps that take more than two tiles to make, as when one lies on top of many rays.
// A pile is a circle, wider than the tolerance, that's covered twice except for fine joints.
import ./clearings { Wanted }
import ./geometry { Point, Rect }
import ./layers { Layer, lapping_pieces, Sounding }
import ./layout { Layout, Overlap }

// Returns a pile for each of these parts of the repeat that has one, unless it's of the same two
// pieces as an earlier one.
pub fn find(layout: Layout, parts: [Rect]) -> List<Overlap> {
  lapping = lapping_pieces(layout)
  var found = List<Overlap>()
  if lapping.is_empty() { return found }

  for part in parts {
    near = layout.tiles_near(part.grown(layout.tolerance.units / 2)).map(tile => Frozen.of(Layer {
      tile,
      is_lapping: lapping.has(tile.piece),
      edges: layout.edges(tile),
    }))

    pile = pile_in(part, near, layout) else continue
    if not found.any(each => each.first == pile.first and each.second == pile.second) {
      found.push(pile)
    }
  }

  found
}

// A point is a pile's center if no clearing comes within half the tolerance of it. This halves the
// area until each part plainly has no such point, or is one.
// allow(may-not-terminate): each level halves the area, and a single point isn't halved.
fn pile_in(area: Rect, layers: [Frozen<Layer>], layout: Layout) -> Overlap? {
  (at, spread, radius) = (area.center(), area.radius(), F64(layout.tolerance.units) / 2.0)
  (here, step) = (Sounding(layers, at), radius / 50.0)

  // Narrow tiles are only sampled, or the halving would go on until it was finer than they are.
  clear = clearings.radius_under(
    if here.top + spread > radius { here.top + spread } else { here.top },
    radius,
  )
  if spread <= radius and here.is_clear_for(clear) { return none }

  // What two tiles make by themselves has been judged already.
  if here.depths.count(depth => depth + spread >= -radius) < 3 { return none }

  var near = here.within(spread + 3.0 * radius, layers)
  if near.count(layer => layer.is_lapping) < 2 { return none }

  if spread > radius / 2.0 {
    for edit layer in near {
      if layer.edges.size > 4 {
        layer = Frozen.of(layer.trimmed(area.grown(2 * layout.tolerance.units)))
      }
    }
  } else if here.top >= 1.0 {
    reach = radius - spread + clear + clearings.slack
    wanted = Wanted { at, reach, radius: clear, step: max(spread, step) }
    if clearings.is_rim(area, radius, clear, near) or wanted.is_among(near) { return none }
    if spread == 0.0 { return overlap_at(at, near, layout) }
    if spread <= step and pile_in(Rect.of(at), near, layout) is some(pile) { return pile }
  } else if spread <= step {
    return none  // A pile that has its center on an outline has others close by.
  }

  (one, other) = area.halves()
  pile_in(one, near, layout) else pile_in(other, near, layout)
}

// Names the two tiles that the point is deepest in.
fn overlap_at(at: Point, layers: [Frozen<Layer>], layout: Layout) -> Overlap {
  pair = layers.sorted_by(layer => -layer.depth(at))[..2].sorted_by(layer => layer.tile.piece)
  (first, second) = (pair[0].tile, pair[1].tile)
  Overlap { at: at.minus(layout.offset(first)), first: first.piece, second: second.piece }
}
