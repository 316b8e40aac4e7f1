// Counts the tiles that a panel takes.
import ./fit { Survey }
import ./geometry { Point, Rect }
import ./layout { Layout, Tile }
import ./materials { Name }
import ./panel { Panel }
import ./zones

// Enough for 10 by 10 meters of centimeter tiles.
const max_panel_tiles = 1_100_000

// A border tile is cut down to the panel's edge. Half the tolerance is allowed either way there,
// so a whole tile may stick out by that much, and a sliver that thin isn't laid.
pub type Cut = whole | border | sliver | outside

// How far a corner of the tile's piece is inside the panel.
spec fn depth(layout: Layout, tile: Tile, corner: Point, panel: Rect) -> Int {
  panel.depth(corner.x + layout.repeat.x_of(tile.cell), corner.y + layout.repeat.y_of(tile.cell))
}

spec fn sticks_out(layout: Layout, tile: Tile, panel: Rect) -> Bool {
  layout.pieces.get(tile.piece) is some(piece) and any corner in piece.corners {
    -2 * depth(layout, tile, corner, panel) > layout.tolerance.units
  }
}

spec fn has_corner_in(layout: Layout, tile: Tile, panel: Rect) -> Bool {
  layout.pieces.get(tile.piece) is some(piece) and any corner in piece.corners {
    2 * depth(layout, tile, corner, panel) > layout.tolerance.units
  }
}

// How a panel's rectangle alone would cut the tile.
fn square_cut(layout: Layout, tile: Tile, panel: Rect) -> Cut {
  claim if result is :whole { not sticks_out(layout, tile, panel) }
  claim if result is :border { sticks_out(layout, tile, panel) }

  // Whether a tile is laid if it has no corner in the panel is only tested.
  claim if has_corner_in(layout, tile, panel) { result is :whole | :border }

  bounds = layout.bounds(tile)
  core = layout.core(panel)
  if core.contains(bounds) { return :whole }

  corners = layout.corners(tile)
  if core.meets_polygon(corners) {
    if panel.grown(layout.tolerance.units / 2).contains(bounds) { :whole } else { :border }
  } else {
    if panel.grown(-1).meets_polygon(corners) { :sliver } else { :outside }
  }
}

spec fn has_point_in_core(layout: Layout, tile: Tile, panel: Panel) -> Bool {
  any point: Point {
    zones.is_in(point, layout.corners(tile)) and panel.core.is_bare(point)
  }
}

spec fn has_point_beyond(layout: Layout, tile: Tile, panel: Panel) -> Bool {
  any point: Point {
    zones.is_in(point, layout.corners(tile)) and panel.is_beyond(point)
  }
}

// Figures only take away from the rectangle. Beside one, any tile that isn't laid counts as a
// sliver if it may be the only one that's close to some point of the panel.
fn cut_of(layout: Layout, tile: Tile, panel: Panel) -> Cut {
  claim if not panel.is_shaped() { result == square_cut(layout, tile, panel.area) }
  claim if panel.is_shaped() {
    (result is :whole | :border)
      == (square_cut(layout, tile, panel.area) is :whole | :border
        and has_point_in_core(layout, tile, panel))
  }

  claim if result is :whole | :border {
    (result is :border)
      == (sticks_out(layout, tile, panel.area) or has_point_beyond(layout, tile, panel))
  }

  // A tile that the figures rule out is too far off for the panel to miss it.
  claim if result is :outside and square_cut(layout, tile, panel.area) is not :outside {
    every point: Point { not is_beside(layout, tile, panel, point) }
  }

  cut = square_cut(layout, tile, panel.area)
  if not panel.is_shaped() or cut is :sliver | :outside { return cut }

  corners = layout.corners(tile)
  if panel.core.bares(corners) {
    if panel.beyond.any(zone => zone.bares(corners)) { :border } else { cut }
  } else {
    if panel.core.bare_point(surroundings(layout, tile)) is none { :outside } else { :sliver }
  }
}

fn surroundings(layout: Layout, tile: Tile) -> Rect {
  layout.bounds(tile).grown(layout.tolerance.units)
}

pub fn panel_tiles(layout: Layout, panel: Rect) -> List<Tile> {
  claim if succeeds {
    every tile: Tile {
      result.count(each => each == tile) == if layout.reaches(tile, panel) { 1 } else { 0 }
    }
  }

  layout.tiles_in(panel, max_panel_tiles)
}

pub data Count { whole: Int = 0, border: Int = 0 }

// A shape, a group and whether it's mirrored, since a glazed tile can't be laid face down. After
// `by_glaze`, there's a glaze in place of the group.
pub type Kind = (Text, Text, Bool)

pub type Counts = Map<Kind, Count>

pub spec fn count_at(counts: Counts, key: Kind) -> Count { counts.get(key) else Count {} }

spec fn is_of_kind(layout: Layout, tile: Tile, kind: Kind) -> Bool {
  layout.pieces.get(tile.piece) is some(piece)
    and piece.shape == kind.0
    and piece.group == kind.1
    and piece.is_mirrored == kind.2
}

fn kind_of(layout: Layout, tile: Tile) -> Kind {
  piece = layout.pieces[tile.piece]
  (piece.shape, piece.group, piece.is_mirrored)
}

pub fn count(layout: Layout, tiles: [Tile], panel: Panel) -> Counts {
  claim every kind: Kind {
    count_at(result, kind).whole == tiles.count(
      tile => is_of_kind(layout, tile, kind) and cut_of(layout, tile, panel) is :whole
    )
  }

  claim every kind: Kind {
    count_at(result, kind).border == tiles.count(
      tile => is_of_kind(layout, tile, kind) and cut_of(layout, tile, panel) is :border
    )
  }

  var counts = Counts()
  for tile in tiles {
    match cut_of(layout, tile, panel) {
      :whole => counts.get_or_insert(kind_of(layout, tile), Count {}).whole += 1
      :border => counts.get_or_insert(kind_of(layout, tile), Count {}).border += 1
      :sliver | :outside => {}
    }
  }

  counts
}

// There are as many of these tiles as the counts have border pieces, of every kind.
pub spec fn are_borders_of(layout: Layout, tiles: [Tile], counts: Counts) -> Bool {
  every kind: Kind {
    tiles.count(tile => is_of_kind(layout, tile, kind)) == count_at(counts, kind).border
  }
}

pub fn borders(layout: Layout, tiles: [Tile], panel: Panel) -> List<Tile> {
  claim if count(layout, tiles, panel) returns counts { are_borders_of(layout, result, counts) }
  claim every tile: Tile {
    result.count(each => each == tile) <= tiles.count(each => each == tile)
  }

  claim every tile in tiles { result.has(tile) == (cut_of(layout, tile, panel) is :border) }

  tiles.filter(tile => cut_of(layout, tile, panel) is :border)
}

pub fn agrees(layout: Layout, tiles: [Tile], counts: Counts) -> Bool {
  claim result == are_borders_of(layout, tiles, counts)

  var listed = Counts()
  for tile in tiles {
    listed.get_or_insert(kind_of(layout, tile), Count {}).border += 1
  }

  prove are_borders_of(layout, tiles, listed)

  listed.all((kind, each) => each.border == (counts.get(kind)?.border else 0))
    and counts.all((kind, each) => each.border == (listed.get(kind)?.border else 0))
}

// Whether a group's kind of tile belongs on this line of a cutting list.
pub spec fn goes_on(kind: Kind, glazes: Map<Name, Name>, line: Kind) -> Bool {
  kind.0 == line.0 and glazes.get(kind.1) is some(glaze) and glaze == line.1 and kind.2 == line.2
}

// Adds up the groups that share a glaze.
pub fn by_glaze(counts: Counts, glazes: Map<Name, Name>) -> Counts {
  claim every line: Kind {
    count_at(result, line).whole
      == counts.entry_list()
        .sum(entry => if goes_on(entry.key, glazes, line) { entry.value.whole } else { 0 })
  }

  claim every line: Kind {
    count_at(result, line).border
      == counts.entry_list()
        .sum(entry => if goes_on(entry.key, glazes, line) { entry.value.border } else { 0 })
  }

  claim result.values().sum(each => each.whole) == counts.values().sum(each => each.whole)
  claim result.values().sum(each => each.border) == counts.values().sum(each => each.border)

  var totals = Counts()
  for (shape, group, is_mirrored), each in counts {
    glaze = glazes.get(group) else panic("a scheme has a glaze for every group")
    edit total = totals.get_or_insert((shape, glaze, is_mirrored), Count {})
    total.whole += each.whole
    total.border += each.border
  }

  totals
}

// A sliver that isn't laid and the joint next to it may be too wide together, even though the
// repeat has no gap. Returns a point in the first such gap, or on the edge of a panel that's too
// narrow to take any tile.
pub fn edge_gap(survey: Survey, tiles: [Tile], panel: Panel) -> Point? {
  claim if succeeds and result is none {
    every tile in tiles {
      if cut_of(survey.layout, tile, panel) is :sliver { gap_beside(survey, tile, panel) is none }
    }
  }

  claim if succeeds and result is none {
    any tile in tiles { cut_of(survey.layout, tile, panel) is :whole | :border }
  }

  for tile in tiles {
    if cut_of(survey.layout, tile, panel) is not :sliver { continue }
    if gap_beside(survey, tile, panel) is some(at) { return at }
  }

  is_tiled = tiles.any(tile => cut_of(survey.layout, tile, panel) is :whole | :border)
  if is_tiled { none } else { panel.rim_point }
}

// The point is more than half the tolerance inside the panel, and near the tile's bounds.
spec fn is_beside(layout: Layout, tile: Tile, panel: Panel, point: Point) -> Bool {
  bounds = layout.pieces.get(tile.piece)?.bounds else return false
  (x, y) = (point.x - layout.repeat.x_of(tile.cell), point.y - layout.repeat.y_of(tile.cell))
  panel.core.is_bare(point) and bounds.depth(x, y) >= -layout.tolerance.units
}

fn gap_beside(survey: Survey, sliver: Tile, panel: Panel) -> Point? {
  claim if succeeds and result is none {
    every point: Point {
      if is_beside(survey.layout, sliver, panel, point) {
        any tile: Tile {
          survey.is_close_to(tile, point) and cut_of(survey.layout, tile, panel) is :whole | :border
        }
      }
    }
  }

  layout = survey.layout
  area = surroundings(layout, sliver).intersection(panel.core.area)
  laid = layout.tiles_near(area).filter(near => cut_of(layout, near, panel) is :whole | :border)
  panel.core.bare_point(area, survey.reach_of(laid))
}
