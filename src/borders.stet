// Lists a size's border pieces for the cutter: where each one goes, and how much of it stays.
import error
import ./cutting { Counts }
import ./design { PanelSize, Scheme }
import ./geometry { Point }
import ./inspection { Place }
import ./layout { Layout, Tile }
import ./paging { Page, Wanted }
import ./areas

// `corners` are the uncut tile's, measured as figures are. `area` is in square millimeters.
pub data Border { shape: Text, glaze: Text, mirrored: Bool, corners: List<Place>, area: Int }

// A tile's lowest y, its lowest x and its piece, which no other tile shares.
type Rank = (Int, Int, Int)

fn rank(layout: Layout, tile: Tile) -> Rank {
  bounds = layout.bounds(tile)
  (bounds.bottom, bounds.left, tile.piece)
}

// `counts` are the size's, from an inspection at the layout's tolerance.
pub fn tiles_of(layout: Layout, size: PanelSize, counts: Counts) -> List<Tile> {
  claim if succeeds { cutting.are_borders_of(layout, result, counts) }

  // Counts that this release made are never refused.
  claim if cutting.panel_tiles(layout, size.area()) returns all
      and cutting.count(layout, all, size.panel(layout.tolerance)) returns made
      and identical(made, counts) {
    succeeds
  }

  claim if succeeds {
    every tile: Tile { result.count(each => each == tile) <= 1 }
  }

  near = cutting.panel_tiles(layout, size.area())
  var tiles = cutting.borders(layout, near, size.panel(layout.tolerance))
  tiles.sort_by(tile => rank(layout, tile))

  // A published version keeps its counts, even if the release that made them judged otherwise.
  if not cutting.agrees(layout, tiles, counts) {
    fail error.conflict(
      "an earlier release made these counts, so the version has to be approved again",
      code: "stale_counts",
    )
  }

  tiles
}

// A cursor has the list's name and the rank of the last tile that was sent. So if the tolerance
// changes between two pages, no tile that stays in the list is skipped or repeated.
pub fn page(list: Str, layout: Layout, tiles: [Tile], wanted: Wanted) -> Page<Tile> {
  start = if rank_in(wanted.from, list) is some(last) {
    tiles.partition_point(tile => rank(layout, tile) <= last)
  } else {
    0
  }

  items = tiles[start..].first_items(wanted.limit)
  if start + items.size == tiles.size { return Page { items: copy items, next: none } }

  (y, x, piece) = rank(layout, items[items.size - 1])
  Page { items: copy items, next: "{list}.{y}.{x}.{piece}" }
}

fn rank_in(cursor: Str, list: Str) -> Rank? {
  [y, x, piece] = (try cursor.strip_prefix("{list}.")).split('.').list() else return none
  (try y.to_int(), try x.to_int(), try piece.to_int())
}

pub fn Border.new(layout: Layout, tile: Tile, size: PanelSize, scheme: Scheme) -> Border {
  // It's on the line of the cutting list that its tile is counted on.
  claim layout.pieces.get(tile.piece) is some(own)
    and cutting.goes_on(
      (own.shape, own.group, own.is_mirrored),
      scheme.glazes,
      (result.shape, result.glaze, result.mirrored),
    )

  piece = layout.pieces[tile.piece]
  corners = layout.corners(tile).map(corner => corner.minus(Point.at(size.from)))
  lost = size.holes().sum(opening => areas.shared_area(corners, opening))
  Border {
    shape: piece.shape,
    glaze: scheme.glazes.get(piece.group) else panic("a scheme has a glaze for every group"),
    mirrored: piece.is_mirrored,
    corners: corners.map(corner => inspection.place(corner)),
    area: geometry.nearest(areas.shared_area(corners, size.outer()) - lost),
  }
}
