// What the workshop makes its pieces from.
import ./geometry { Point, Position }

// Names appear in paths and are compared exactly, so each has just one spelling.
pub type Name = Text where is_name(it), "must be 1 to 64 lower-case letters, digits or hyphens"

pub type Color = Text where is_color(it), "must be written like #1f4e9c, in lower case"

fn is_name(text: Str) -> Bool {
  1 <= text.size <= 64 and text.bytes.all(byte => byte is 'a'..='z' | '0'..='9' | '-')
}

fn is_color(text: Str) -> Bool {
  text.size == 7 and text[0] == '#' and text.bytes[1..].all(byte => byte is '0'..='9' | 'a'..='f')
}

pub type Outline = List<Position>
  where is_outline(it),
    "must be 3 to 64 corners, within 1000 mm, of a polygon that doesn't touch itself"

fn is_outline(corners: [Position]) -> Bool {
  corners.size <= 64
    and corners.all(((x, y)) => -1_000 <= x <= 1_000 and -1_000 <= y <= 1_000)
    and geometry.is_simple(corners.map(corner => Point.at(corner)))
}

pub type Kind = shape | glaze
pub data Material { kind: Kind, name: Text }

pub fn Material.key(self) -> (Text, Text) { (@kind.name, @name) }

pub data Glaze { color: Color }
pub data Shape { outline: Outline }

test is_name {
  "khatam-8" => true
  ""         => false
  "Khatam"   => false
  "a/b"      => false
}

test is_color {
  "#1f4e9c" => true
  "#1F4E9C" => false
  "#fff"    => false
  "1f4e9c0" => false
}
