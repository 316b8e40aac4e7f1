import random
import ./materials { Color }
import ./mosaics
import ./plain
import ./recolor { Swatch }
import ./stencils

// A polygon as a viewer shows it, in micrometers from the picture's top left corner.
data Patch { corners: List<Point>, fill: Text }

fn attribute(tag: Str, name: Str) -> Text? {
  rest = try tag.cut_text(" {name}=").1
  copy rest[1..].cut(rest[0]).0
}

fn micrometers(text: Str) -> Int {
  geometry.nearest((text.to_float() else panic("a number")) * 1000.0)
}

fn point_of(text: Str) -> Point {
  (x, y) = text.cut(',')
  Point { x: micrometers(x), y: micrometers(y else panic("a pair")) }
}

// Applies a tag's `x` and `transform` to a point inside it.
fn transformed(tag: Str, point: Point) -> Point {
  var moved = Point { ..point, x: point.x + micrometers(attribute(tag, "x") else "0") }
  steps = attribute(tag, "transform") else ""
  for step in steps.words().list().reversed() {
    (name, arguments) = step.trim_suffix(")").cut('(')
    by = point_of(arguments else panic("arguments"))
    moved = match name {
      "translate" => moved.plus(by)
      "scale" => Point { x: moved.x * by.x / 1000, y: moved.y * by.y / 1000 }
      else => panic("a transform that this viewer doesn't know")
    }
  }

  moved
}

// Returns what the first tag that begins with `start` shows.
fn shown(tags: [Str], start: Str) -> List<Patch> {
  shown_at(tags, tags.find_where(tag => tag.starts_with(start)) else panic("a tag"))
}

fn shown_at(tags: [Str], at: Int) -> List<Patch> {
  tag = tags[at]
  var patches = List<Patch>()
  if attribute(tag, "points") is some(points) {
    corners = points.words().map(pair => point_of(pair))
    patches.push(Patch { corners, fill: attribute(tag, "fill") else panic("a fill") })
  } else if attribute(tag, "href") is some(href) {
    patches = shown(tags, "g id=\"{href[1..]}\"")
  } else {
    for inner in at + 1..tags.size {
      if tags[inner].starts_with("/g>") { break }
      patches += shown_at(tags, inner)
    }
  }

  patches.map(patch => Patch {
    ..patch,
    corners: patch.corners.map(each => transformed(tag, each)),
  })
}

fn color_of(piece: Int) -> Color { Color("#0000{piece.hex(2)}") }

test "each spot of a drawing has the color of the tile that's laid there" (seed: u64) {
  var rng = random.new(seed), coloring = Coloring()
  (mosaic, panel) = (mosaics.closed(edit rng), mosaics.panel(edit rng))
  for index, piece in mosaic.pieces {
    coloring[piece.group] = Swatch { glaze: "any", color: color_of(index) }
  }

  picture = draw("Mosaic", Layout(mosaic.repeat, 0.5, mosaic.pieces), coloring, panel)
  (width, height) = (panel.right - panel.left, panel.top - panel.bottom)
  view = attribute(picture, "viewBox") else ""
  expect view.words().map(word => micrometers(word)) == [0, 0, width, height]

  patches = shown(picture.split('<').list(), "g transform=")
  for _ in 0..12 {
    // A third of these are on each edge of the panel.
    spot = Point {
      x: rng.between(-width, 2 * width).clamp(0, width),
      y: rng.between(-height, 2 * height).clamp(0, height),
    }

    point = Point { x: panel.left + spot.x, y: panel.top - spot.y }
    laid = plain.lay(mosaic.repeat, mosaic.pieces, point, 0)
    tile = laid.first_where(tile => plain.depth(point, tile.corners) > 1.0) else continue
    top = patches.last_where(patch => plain.depth(spot, patch.corners) > 0.0)
    expect top?.fill == color_of(tile.piece)
  }
}

// Returns whether a spot is inside one closed path, which is all lines or two halves of a circle.
fn encloses(path: Str, spot: Point) -> Bool {
  words = path.words().list()
  if words is ["M", from, "A", radii, "0", "0", "0", to, "A", same, "0", "0", "0", back] {
    (start, end, radius) = (point_of(from), point_of(to), point_of(radii))
    expect same == radii and back == from and radius.x == radius.y and start.y == end.y
    expect (end.x - start.x - 2 * radius.x).abs() <= 2
    return spot.minus(Point { ..start, x: start.x + radius.x }).is_within(radius.x)
  }

  corners = path.trim().trim_prefix("M ").split_text(" L ").map(pair => point_of(pair))
  plain.depth(spot, corners) > 0.0
}

test "a shaped drawing is the plain one, clipped to the panel" (seed: u64) {
  var rng = random.new(seed), coloring = Coloring()
  mosaic = mosaics.closed(edit rng)
  for piece in mosaic.pieces {
    coloring[piece.group] = Swatch { glaze: "any", color: color_of(0) }
  }

  shaped = stencils.grazing_panel(edit rng, Point { x: 0, y: 0 }, 100_000)
  (area, side) = (shaped.area, shaped.area.top - shaped.area.bottom)
  edges = [shaped.outline else stencils.box(0, 0, side, side)] + shaped.openings
  layout = Layout(mosaic.repeat, 0.5, mosaic.pieces)
  picture = draw("Mosaic", layout, coloring, area, edges)
  path = attribute(picture, "d") else panic("a path")

  // Even the mortar is clipped.
  stencil = "<clipPath id='panel'><path d='{path}' clip-rule='evenodd'/></clipPath>"
  expect picture
    == draw("Mosaic", layout, coloring, area)
      .replace("</defs>", "{stencil}</defs>")
      .replace("<rect", "<g clip-path='url(#panel)'><rect")
      .replace("</g>\n</svg>", "</g></g>\n</svg>")

  for _ in 0..60 {
    spot = Point { x: rng.below(side), y: rng.below(side) }
    depth = shaped.depth(Point { x: area.left + spot.x, y: area.top - spot.y })
    crossed = path.trim_suffix(" Z").split_text(" Z ").list().count(part => encloses(part, spot))
    if depth.abs() > 2.0 { expect (crossed % 2 == 1) == (depth > 0.0) }
  }
}
