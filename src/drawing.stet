// Draws a panel as SVG, in millimeters.
import markup
import ./geometry { Millimeters, Point, Rect }
import ./layout { Layout }
import ./recolor { Coloring }
import ./cutting

// One repeat is drawn once, and then used along a row, and the row up the panel. So the file stays
// small, however large the panel is. Gaps show as the dark mortar behind the tiles.
pub fn draw(title: Str, layout: Layout, coloring: Coloring, panel: Rect) -> Text {
  repeat = layout.repeat
  var tiles = List<Html>()
  for tile in cutting.panel_tiles(layout, repeat.area()) {
    points = layout.corners(tile).map(corner => pair(corner)).join(" ")
    color = coloring[layout.pieces[tile.piece].group].color
    tiles.push("<polygon points='{points}' fill='{color}'/>")
  }

  var rows = List<Html>(), row = List<Html>()
  cells = repeat.cells_reaching(repeat.area(), panel)
  for cells_of_row in cells.chunks_by(cell => cell.row) {
    rows.push("<use href='#row' transform='translate({pair(repeat.offset(cells_of_row[0]))})'/>")
    while row.size < cells_of_row.size {
      row.push("<use href='#repeat' x='{mm(row.size * repeat.width.units)}'/>")
    }
  }

  // SVG's y runs down, so the picture is flipped.
  (width, height) = (mm(panel.right - panel.left), mm(panel.top - panel.bottom))
  picture: Html = """
    <svg xmlns="http://www.w3.org/2000/svg" viewBox="0 0 {width} {height}">
    <title>{title}</title>
    <defs><g id="repeat">{tiles}</g><g id="row">{row}</g></defs>
    <svg width="{width}" height="{height}">
    <rect width="{width}" height="{height}" fill="#3b332b"/>
    <g transform="translate({mm(-panel.left)},{mm(panel.top)}) scale(1,-1)" stroke="#b9ad98" stroke-width="0.8" stroke-linejoin="round">{rows}</g>
    </svg>
    </svg>
    """
  picture.xml()
}

fn mm(micrometers: Int) -> Text {
  Millimeters.units(micrometers).text().without_trailing_zeros()
}

fn pair(point: Point) -> Text { "{mm(point.x)},{mm(point.y)}" }
