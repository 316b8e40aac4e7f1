// The README's example, for the tests.
import json { Json }
import ./design { Design, Stock }
import ./materials { Outline }

const khatam: Str = embed "../examples/khatam.json"
const arm: Str = embed "../examples/arm.json"
pub const shapes: List<Text> = [khatam, arm]
pub const star_and_cross: Str = embed "../examples/star-and-cross.json"

pub const glazes: List<(Text, Text)> = [
  ("white", "#f4efe1"),
  ("cobalt", "#1f4e9c"),
  ("green", "#1d6b4f"),
  ("honey", "#d99a2b"),
]

// Returns the example, with one piece of its text replaced.
pub fn edited(from: Str, to: Str) -> Text {
  expect star_and_cross.contains(from)
  star_and_cross.replace(from, to)
}

pub fn design_of(text: Str) -> Design { json.decode<Design>(text) }

data NamedShape is Json { name: Text, outline: Outline }

pub fn stock() -> Stock {
  named = shapes.map(text => json.decode<NamedShape>(text))
  Stock {
    outlines: Map.of(named, shape => (shape.name, shape.outline)),
    colors: Map.of(
      glazes,
      ((name, color)) => (name, materials.Color.of(color) else panic("a color")),
    ),
  }
}
