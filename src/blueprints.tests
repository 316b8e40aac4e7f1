// The one way that tests write a design, a shape or a figure to send, in millimeters. These types
// aren't the service's own, so they pin its field names, and can hold what it would refuse.
import json { Json }
import ./geometry { Millimeters }
import ./inspection { Place }
import ./samples

pub data Blueprint {
  title: Text = "Plain",
  repeat: Repeat,
  placements: List<Placement>,
  contrast: List<(Text, Text)>? = none,
  sizes: List<Extent>,
  schemes: List<Scheme>,
}

pub Blueprint is Json

pub fn Blueprint.text(self) -> Text { json.encode(self) }

// The star and cross of README.md.
pub fn example() -> Blueprint { json.decode_strict<Blueprint>(samples.star_and_cross) }

// The example, with a name or a title replaced wherever it appears.
pub fn example_with(from: Str, to: Str) -> Blueprint {
  json.decode_strict<Blueprint>(samples.edited(from, to))
}

pub data Repeat { width: Millimeters, height: Millimeters, shift: Millimeters? = none }

pub data Placement {
  shape: Text,
  group: Text,
  flip: Bool? = none,
  turn: Int? = none,
  at: Place? = none,
  copies: List<Copying>? = none,
}

pub data Turns { around: Place? = none, count: Int }
pub data Mirror { through: Place? = none, angle: Int }
pub data Steps { offset: Place, count: Int }
pub type Copying = turn(Turns) | mirror(Mirror) | step(Steps)
pub Copying is Json { tag = :member("by") }

pub fn placed(shape: Shape, group: Str, at: Place? = none) -> Placement {
  Placement { shape: shape.name, group, at }
}

// One of a design's sizes.
pub data Extent {
  name: Text = "table",
  width: Millimeters,
  height: Millimeters,
  from: Place? = none,
  outline: Figure? = none,
  openings: List<Figure>? = none,
}

pub fn sized(
  width: Millimeters,
  height: Millimeters,
  outline: Figure? = none,
  openings: [Figure] = [],
  from: Place? = none,
) -> Extent {
  Extent {
    width,
    height,
    from,
    outline,
    openings: if openings.is_empty() { none } else { some(copy openings) },
  }
}

pub data Circle { center: Place, diameter: Millimeters }
pub data Polygon { corners: List<Place> }
pub type Figure = circle(Circle) | polygon(Polygon)
pub Figure is Json { tag = :member("kind") }

pub fn circle(x: Millimeters, y: Millimeters, diameter: Millimeters) -> Figure {
  :circle(Circle { center: (x, y), diameter })
}

pub fn through(corners: [Place]) -> Figure { :polygon(Polygon { corners: copy corners }) }

pub fn box(left: Millimeters, bottom: Millimeters, right: Millimeters, top: Millimeters) -> Figure {
  through([(left, bottom), (right, bottom), (right, top), (left, top)])
}

pub data Scheme { name: Text, glazes: Map<Text, Text> }

// Each pair is a group and its glaze.
pub fn scheme(glazes: [(Text, Text)], name: Str = "plain") -> Scheme {
  Scheme { name, glazes: Map.of_pairs(glazes) }
}

pub data Shape { name: Text, outline: List<Place> }
pub Shape is Json

pub fn Shape.text(self) -> Text { json.encode(self) }

pub const example_shapes: List<Shape> =
  samples.shapes.map(text => json.try_decode<Shape>(text) else panic("a shape"))

// A rectangle's name has its sides, as in `block-49-6-by-100`, so no name stands for two of them.
pub fn block(width: Millimeters, height: Millimeters) -> Shape {
  Shape {
    name: "block-{spelled(width)}-by-{spelled(height)}",
    outline: [(0, 0), (width, 0), (width, height), (0, height)],
  }
}

pub fn square(side: Millimeters) -> Shape {
  Shape { ..block(side, side), name: "square-{spelled(side)}" }
}

fn spelled(length: Millimeters) -> Text { length.text().without_trailing_zeros().replace(".", "-") }

// White squares that close, which are quick to inspect.
pub fn squares(side: Millimeters, size: Extent) -> Blueprint {
  Blueprint {
    repeat: Repeat { width: side, height: side },
    placements: [placed(square(side), "a")],
    sizes: [size],
    schemes: [scheme([("a", "white")])],
  }
}

test "a blueprint leaves out what it isn't given, so the service's defaults are used" {
  expect squares(2.5, sized(10, 20)).text()
    == `{"title":"Plain","repeat":{"width":2.500,"height":2.500},`
      + `"placements":[{"shape":"square-2-5","group":"a"}],`
      + `"sizes":[{"name":"table","width":10.000,"height":20.000}],`
      + `"schemes":[{"name":"plain","glazes":{"a":"white"}}]}`
  expect samples.design_of(example().text()) == samples.design_of(samples.star_and_cross)
}
