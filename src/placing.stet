// How a designer puts a shape into a pattern, and the copies that follow from it.
import json { Json }
import math
import ./geometry { Point, Position }
import ./materials { Name, Outline }

// Angles run counterclockwise from the x axis.
pub type Angle = Decimal(6)
pub type Degrees = Angle where -360 <= it <= 360

// How many there are in all, including the first.
pub type Count = Int where 2 <= it <= 64

pub data Turns { around: Position = (0, 0), count: Count }
pub data Mirror { through: Position = (0, 0), angle: Degrees }
pub data Steps { offset: Position, count: Count }

pub type Copying = turn(Turns) | mirror(Mirror) | step(Steps)
pub Copying is Json { tag = :member("by") }

pub type Copyings = List<Copying> where it.size <= 8

// The shape is flipped top to bottom, turned about its own origin and moved to `at`. Each of
// `copies` then applies to all that came before it. A scheme gives each `group` its glaze.
pub data Placement {
  shape: Name,
  group: Name,
  flip: Bool = false,
  turn: Degrees = 0,
  at: Position = (0, 0),
  copies: Copyings = [],
}

pub Placement is Json

fn Copying.count(self) -> Int {
  match self {
    :turn(turns) => turns.count
    :mirror(_) => 2
    :step(steps) => steps.count
  }
}

pub fn Placement.count(self) -> Int {
  var count = 1
  for copying in @copies { count *= copying.count() }
  count
}

// Returns the corners of each copy. They're rounded once, at the end, so errors don't add up.
pub fn Placement.outlines(self, outline: Outline) -> List<List<Point>> {
  first = outline.map(corner => {
    drawn = Exact.at(corner)
    flipped = if @flip { drawn.flipped() } else { drawn }
    flipped.turned(radians(@turn)).plus(Exact.at(@at))
  })

  var outlines: List<List<Exact>> = [first]
  for copying in @copies {
    var copied = List<List<Exact>>()
    for index in 0..copying.count() {
      for corners in outlines {
        copied.push(corners.map(corner => copying.move(corner, index)))
      }
    }

    outlines = copied
  }

  outlines.map(corners => corners.map(corner => corner.rounded()))
}

// Returns where a point is in the copy with this index. Copy 0 is the original.
fn Copying.move(self, point: Exact, index: Int) -> Exact {
  if index == 0 { return point }

  match self {
    :turn(turns) => {
      center = Exact.at(turns.around)
      point.minus(center).turned(math.tau * F64(index) / F64(turns.count)).plus(center)
    }
    :mirror(mirror) => {
      through = Exact.at(mirror.through)
      point.minus(through).flipped().turned(2.0 * radians(mirror.angle)).plus(through)
    }
    :step(steps) => {
      offset = Exact.at(steps.offset)
      point.plus(Exact { x: offset.x * F64(index), y: offset.y * F64(index) })
    }
  }
}

fn radians(angle: Degrees) -> F64 { (F64(angle.units) / 1e6).to_radians() }

// A point that hasn't been rounded to whole micrometers yet.
data Exact { x: F64, y: F64 }

fn Exact.at(position: Position) -> Exact {
  Exact { x: F64(position.0.units), y: F64(position.1.units) }
}

fn Exact.plus(self, other: Exact) -> Exact { Exact { x: @x + other.x, y: @y + other.y } }

fn Exact.minus(self, other: Exact) -> Exact { Exact { x: @x - other.x, y: @y - other.y } }

fn Exact.flipped(self) -> Exact { Exact { x: @x, y: -@y } }

fn Exact.turned(self, angle: F64) -> Exact {
  (sin, cos) = (angle.sin(), angle.cos())
  Exact { x: @x * cos - @y * sin, y: @x * sin + @y * cos }
}

fn Exact.rounded(self) -> Point { Point { x: geometry.nearest(@x), y: geometry.nearest(@y) } }
