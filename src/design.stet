// What a designer sends: one repeat of a pattern, and the sizes and colors that it's offered in.
import error
import json { Json }
import ./figures { Figure, Polygon }
import ./geometry { Length, Point, Position, Rect, Tolerance }
import ./layout { Layout, Piece }
import ./materials { Color, Material, Name, Outline }
import ./panel { Panel }
import ./placing { Placement }
import ./recolor { Coloring, Swatch }
import ./repeat { Repeat }
import ./symmetry
import ./touching

pub type Openings = List<Figure> where it.size <= 8, "must be at most 8 figures"

// `from` is the place in the pattern where the panel has its bottom left corner. The figures are
// measured from that corner.
pub data PanelSize {
  name: Name,
  width: Length,
  height: Length,
  from: Position = (0, 0),
  outline: Figure? = none,
  openings: Openings? = none,  // This is optional so that a size without any doesn't show it.
}

pub fn PanelSize.area(self) -> Rect {
  claim result.left == @from.0.units and result.right - result.left == @width.units
  claim result.bottom == @from.1.units and result.top - result.bottom == @height.units

  Rect { left: 0, bottom: 0, right: @width.units, top: @height.units }.moved(Point.at(@from))
}

pub fn PanelSize.holes(self) -> [Figure] { @openings else [] }

// Returns the outline, or the rectangle if there's none.
pub fn PanelSize.outer(self) -> Figure {
  @outline
    else :polygon(Polygon { corners: [(0, 0), (@width, 0), (@width, @height), (0, @height)] })
}

// Returns the outer edge and the openings, or nothing for a plain rectangle.
pub fn PanelSize.shaped_edges(self) -> List<Figure> {
  if @outline is none and @holes().is_empty() { [] } else { [@outer()] + @holes() }
}

pub fn PanelSize.panel(self, tolerance: Tolerance) -> Panel {
  Panel(@area(), tolerance, @outline, @holes())
}

// `field` is where the size is in the request.
fn PanelSize.check_figures(self, field: Str) {
  outer = @outer()
  frame = Rect { left: 0, bottom: 0, right: @width.units, top: @height.units }
  if outer.touches_itself() { fail misdrawn("{field}.outline", "must not touch itself") }
  if not frame.contains(outer.bounds()) {
    fail misdrawn("{field}.outline", "must lie within the size's width and height")
  }

  for index, opening in @holes() {
    at = "{field}.openings[{index}]"
    if opening.touches_itself() { fail misdrawn(at, "must not touch itself") }
    if not outer.surrounds(opening) {
      fail misdrawn(at, "must lie inside the panel's outer edge, without touching it")
    }

    if not @holes()[..index].all(other => other.is_apart_from(opening)) {
      fail misdrawn(at, "must not share a point with another opening")
    }
  }
}

fn misdrawn(field: Str, reason: Literal) -> error.Error {
  error.with_field(error.bad_request("{reason}"), field)
}

// Gives each group its glaze.
pub data Scheme { name: Name, glazes: Map<Name, Name> }
pub Scheme is Json

pub type Title = Text
  where not it.is_blank() and it.char_count() <= 200, "must be 1 to 200 characters"

pub type Placements = List<Placement>
  where 1 <= it.size <= 2_000 and it.sum(placement => placement.count()) <= 2_000,
    "must come to between 1 and 2,000 pieces"

pub type Sizes = List<PanelSize>
  where 1 <= it.size <= 12 and are_distinct(it.map(size => size.name)),
    "must be 1 to 12 sizes, with different names"

pub type Schemes = List<Scheme>
  where 1 <= it.size <= 12 and are_distinct(it.map(scheme => scheme.name)),
    "must be 1 to 12 schemes, with different names"

// Pairs of groups whose pieces must differ in color wherever they touch.
pub type Contrasts = List<(Name, Name)> where it.size <= 256

pub data Design {
  title: Title,
  repeat: Repeat,
  placements: Placements,
  contrast: Contrasts = [],
  sizes: Sizes,
  schemes: Schemes,
}
  where groups_of(placements).size <= 16, "must have at most 16 groups",
    are_placed(contrast, placements), "must only contrast groups that it places",
    color_all(schemes, placements), "must have schemes that glaze just the groups that it places"

pub Design is Json

fn are_distinct(names: [Name]) -> Bool { Set.of(names).size == names.size }

fn groups_of(placements: [Placement]) -> Set<Name> { Set.of(placements.map(each => each.group)) }

fn are_placed(contrast: [(Name, Name)], placements: [Placement]) -> Bool {
  groups = groups_of(placements)
  contrast.all(((first, second)) => groups.has(first) and groups.has(second))
}

fn color_all(schemes: [Scheme], placements: [Placement]) -> Bool {
  groups = groups_of(placements)
  schemes.all(scheme => Set.of(scheme.glazes.keys()) == groups)
}

// This can take too long for a `where`, which would hold up other requests as it read this one.
pub fn Design.check_figures(self) {
  for index, size in @sizes { size.check_figures("sizes[{index}]") }
}

pub fn Design.with_schemes(self, schemes: Schemes) -> Design? {
  if color_all(schemes, @placements) { Design { ..self, schemes } } else { none }
}

pub fn Design.needs(self, material: Material) -> Bool {
  match material.kind {
    :shape => @placements.any(placement => placement.shape == material.name)
    :glaze => @schemes.any(scheme => scheme.glazes.values().any(glaze => glaze == material.name))
  }
}

// A material is listed each time that it's used.
pub fn Design.materials(self) -> List<Material> {
  claim every material: Material { result.has(material) == @needs(material) }

  shapes = @placements.map(placement => Material { kind: :shape, name: placement.shape })
  glazes = @schemes.flat_map(scheme => scheme.glazes.values())
  shapes + glazes.map(name => Material { kind: :glaze, name })
}

// The outlines and colors that a design names.
pub data Stock { outlines: Map<Text, Outline>, colors: Map<Text, Color> }

// The scheme never gives one color to touching pieces that are marked as contrasting.
pub spec fn Scheme.has_contrast(
  self,
  colors: Map<Text, Color>,
  layout: Layout,
  marked: Contrasts,
) -> Bool {
  every first, first_glaze in @glazes {
    every second, second_glaze in @glazes {
      if touching.must_differ(layout, marked, first, second) {
        colors.get(first_glaze) != colors.get(second_glaze)
      }
    }
  }
}

pub fn Stock.coloring(self, scheme: Scheme) -> Coloring {
  claim every group, glaze in scheme.glazes {
    result.get(group) is some(swatch)
      and swatch.glaze == glaze
      and @colors.get(glaze) == swatch.color
  }

  var coloring = Coloring()
  for group, glaze in scheme.glazes {
    color = @colors.get(glaze) else panic("the stock has the design's glazes")
    coloring[group] = Swatch { glaze, color }
  }

  coloring
}

pub fn Design.layout(self, stock: Stock, tolerance: Tolerance) -> Layout {
  claim result.repeat == @repeat and result.tolerance == tolerance
  claim every piece in result.pieces {
    @placements.get(piece.placement) is some(placement)
      and piece.shape == placement.shape
      and piece.group == placement.group
  }

  var drawn = List<Piece>(), is_lopsided = Map<Text, Bool>()
  for index, placement in @placements {
    outline = stock.outlines.get(placement.shape) else panic("the stock has the design's shapes")
    template = outline.map(corner => Point.at(corner))
    for corners in placement.outlines(outline) {
      is_mirrored = geometry.is_clockwise(corners) != geometry.is_clockwise(template)
        and is_lopsided.get_or_insert_by(
          placement.shape,
          () => not symmetry.is_symmetrical(template),
        )
      drawn.push(Piece(index, placement.shape, placement.group, corners, is_mirrored))
    }
  }

  Layout(@repeat, tolerance, drawn)
}
