// Draws a panel as SVG, in millimeters.
import markup
import ./figures { Figure }
import ./geometry { Millimeters, Point, Rect }
import ./layout { Layout }
import ./recolor { Coloring }
import ./cutting

// One repeat is drawn once, and then used along a row, and the row up the panel. So the file stays
// small, however large the panel is. Gaps show as the dark mortar behind the tiles.
//
// A shaped panel's `edges` are its outer one and its openings.
pub fn draw(
  title: Str,
  layout: Layout,
  coloring: Coloring,
  panel: Rect,
  edges: [Figure] = [],
) -> Text {
  repeat = layout.repeat
  var tiles = List<Html>()
  for tile in cutting.panel_tiles(layout, repeat.area()) {
    points = layout.corners(tile).map(corner => pair(corner)).join(" ")
    color = coloring[layout.pieces[tile.piece].group].color
    tiles.push("<polygon points='{points}' fill='{color}'/>")
  }

  var rows = List<Html>(), row = List<Html>()
  cells = repeat.cells_reaching(repeat.area(), panel)
  for cells_of_row in cells.chunks_by(cell => cell.row) {
    rows.push("<use href='#row' transform='translate({pair(repeat.offset(cells_of_row[0]))})'/>")
    while row.size < cells_of_row.size {
      row.push("<use href='#repeat' x='{mm(row.size * repeat.width.units)}'/>")
    }
  }

  // SVG's y runs down, so the picture is flipped.
  (width, height) = (mm(panel.right - panel.left), mm(panel.top - panel.bottom))
  var stencil: Html = "", surface: Html = """
    <rect width="{width}" height="{height}" fill="#3b332b"/>
    <g transform="translate({mm(-panel.left)},{mm(panel.top)}) scale(1,-1)" stroke="#b9ad98" stroke-width="0.8" stroke-linejoin="round">{rows}</g>
    """
  if not edges.is_empty() {
    path = edges.map(figure => path_of(figure, panel.top - panel.bottom)).join(" ")
    stencil = "<clipPath id='panel'><path d='{path}' clip-rule='evenodd'/></clipPath>"
    surface = "<g clip-path='url(#panel)'>{surface}</g>"
  }

  picture: Html = """
    <svg xmlns="http://www.w3.org/2000/svg" viewBox="0 0 {width} {height}">
    <title>{title}</title>
    <defs><g id="repeat">{tiles}</g><g id="row">{row}</g>{stencil}</defs>
    <svg width="{width}" height="{height}">
    {surface}
    </svg>
    </svg>
    """
  picture.xml()
}

// Traces a figure in a picture of this height. A circle takes two arcs.
fn path_of(figure: Figure, height: Int) -> Text {
  match figure {
    :circle(circle) => {
      (center, diameter) = (Point.at(circle.center), circle.diameter.units)
      (y, radius) = (mm(height - center.y), half_mm(diameter))
      (left, right) = (half_mm(2 * center.x - diameter), half_mm(2 * center.x + diameter))
      arc = "A {radius},{radius} 0 0 0"
      "M {left},{y} {arc} {right},{y} {arc} {left},{y} Z"
    }
    :polygon(polygon) => {
      corners = polygon.points().map(corner => pair(Point { ..corner, y: height - corner.y }))
      "M {corners.join(" L ")} Z"
    }
  }
}

type Fine = Decimal(4)

fn half_mm(micrometers: Int) -> Text { Fine.units(5 * micrometers).text().without_trailing_zeros() }

fn mm(micrometers: Int) -> Text {
  Millimeters.units(micrometers).text().without_trailing_zeros()
}

fn pair(point: Point) -> Text { "{mm(point.x)},{mm(point.y)}" }
