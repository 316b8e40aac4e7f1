// The README's example and its glazes, with a few darker ones, for the tests.
import json { Json }
import ./design { Design, Stock }
import ./materials { Outline }

const khatam: Str = embed "../examples/khatam.json"
const arm: Str = embed "../examples/arm.json"
pub const shapes: List<Text> = [khatam, arm]
pub const star_and_cross: Str = embed "../examples/star-and-cross.json"

pub table Paint | color: Str {
  white         | "#f4efe1"
  cobalt        | "#1f4e9c"
  green         | "#1d6b4f"
  honey         | "#d99a2b"
  black         | "#101010"
  coal          | "#151515"
  soot          | "#232323"
  slate         | "#242424"
}

pub const glazes: List<Paint> = [:white, :cobalt, :green, :honey]

// Returns the example, with one piece of its text replaced.
pub fn edited(from: Str, to: Str) -> Text {
  expect star_and_cross.contains(from)
  star_and_cross.replace(from, to)
}

pub fn design_of(text: Str) -> Design { json.decode<Design>(text) }

data NamedShape is Json { name: Text, outline: Outline }

pub fn stock() -> Stock {
  named = shapes.map(text => json.decode<NamedShape>(text))
  Stock {
    outlines: Map.of(named, shape => (shape.name, shape.outline)),
    colors: Map.of(
      glazes,
      paint => (copy paint.name, materials.Color.of(paint.color) else panic("a color")),
    ),
  }
}
