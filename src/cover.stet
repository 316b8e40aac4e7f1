// Decides whether regions cover a rectangle, down to its last point. The searches for gaps, and
// for overlaps of two tiles, both come down to this. piles.stet finds those that take more.
import ./geometry { Point, Rect }

// The points where `a * x + b * y <= c`.
pub data HalfPlane { a: Int, b: Int, c: Int }

// A circle and what's inside it, or if it's hollow, the circle and what's outside it.
pub data Round { center: Point, diameter: Int, is_hollow: Bool = false }

// The points that are in all of its sides, and in its round if it has one.
pub data Region { sides: List<HalfPlane> = [], round: Round? = none }

pub spec fn HalfPlane.has(self, x: Int, y: Int) -> Bool { @a * x + @b * y <= @c }

// This is positive outside the circle, and negative inside it.
spec fn Round.excess(self, x: Int, y: Int) -> Int {
  4 * (square(x - @center.x) + square(y - @center.y)) - @diameter * @diameter
}

spec fn square(n: Int) -> Int { n * n }

spec fn Round.has(self, x: Int, y: Int) -> Bool {
  if @is_hollow { @excess(x, y) >= 0 } else { @excess(x, y) <= 0 }
}

spec fn Region.has(self, x: Int, y: Int) -> Bool {
  (every side in @sides { side.has(x, y) })
    and (if @round is some(round) { round.has(x, y) } else { true })
}

pub spec fn is_covered(x: Int, y: Int, regions: [Region]) -> Bool {
  any region in regions { region.has(x, y) }
}

// Halves the area until each part is plainly covered or plainly bare. It's exact for any regions,
// and quick if all of their sides' (a, b) are about as long.
// allow(deep-input): each level halves the area, so there are fewer than 128.
pub fn uncovered_point(area: Rect, regions: [Region]) -> Point? {
  claim terminates
  decreases area.right - area.left + area.top - area.bottom
  claim if result is some(point) {
    area.has(point) and not is_covered(point.x, point.y, regions)
  }

  claim if result is none {
    every point: Point {
      if area.has(point) { is_covered(point.x, point.y, regions) }
    }
  }

  if area.is_empty() { return none }

  near = trim_all(regions, area)
  if near.is_empty() { return area.center() }
  if near.any(region => region.is_everywhere()) or two_cover(near, area) { return none }

  (first, second) = area.halves()
  uncovered_point(first, near) else uncovered_point(second, near)
}

pub fn Region.is_everywhere(self) -> Bool { @sides.is_empty() and @round is none }

// Keeps just the regions and the sides that make a difference within the area.
pub fn trim_all(regions: [Region], area: Rect) -> List<Region> {
  claim every point: Point {
    if area.has(point) {
      is_covered(point.x, point.y, result) == is_covered(point.x, point.y, regions)
    }
  }

  regions.filter_map(region => region.trimmed(area))
}

fn Region.trimmed(self, area: Rect) -> Region? {
  claim every point: Point {
    if area.has(point) {
      @has(point.x, point.y) == (result is some(kept) and kept.has(point.x, point.y))
    }
  }

  // One point is either in a region or not, which is what ends the search.
  claim if area.left == area.right and area.bottom == area.top and result is some(kept) {
    kept.is_everywhere()
  }

  if @sides.any(side => side.misses(area)) { return none }

  var kept = @round
  if @round is some(round) {
    if round.misses(area) { return none }
    if round.covers(area) { kept = none }
  }

  Region { sides: @sides.filter(side => not side.covers(area)), round: kept }
}

// Without this, a joint between two regions would be followed in steps as small as their overlap.
fn two_cover(regions: [Region], area: Rect) -> Bool {
  claim every point: Point {
    if result and area.has(point) { is_covered(point.x, point.y, regions) }
  }

  // So many regions are seldom one joint, and the pairs would take longer than halving does.
  if regions.size > 8 { return false }

  for index, region in regions {
    if regions[..index].any(other => region.covers_with(other, area)) { return true }
  }

  false
}

// A point that's outside both regions is outside a side of each, and so outside those sides' sum.
// It's outside each by at least 1, which settles a joint where the two only just meet.
fn Region.covers_with(self, other: Region, area: Rect) -> Bool {
  claim every point: Point {
    if result and area.has(point) { @has(point.x, point.y) or other.has(point.x, point.y) }
  }

  @round is none and other.round is none and @sides.all(one => {
    other.sides.all(two => {
      HalfPlane { a: one.a + two.a, b: one.b + two.b, c: one.c + two.c + 1 }.covers(area)
    })
  })
}

fn HalfPlane.covers(self, area: Rect) -> Bool {
  claim every point: Point {
    if result and area.has(point) { @has(point.x, point.y) }
  }

  max(@a * area.left, @a * area.right) + max(@b * area.bottom, @b * area.top) <= @c
}

fn HalfPlane.misses(self, area: Rect) -> Bool {
  claim every point: Point {
    if result and area.has(point) { not @has(point.x, point.y) }
  }

  min(@a * area.left, @a * area.right) + min(@b * area.bottom, @b * area.top) > @c
}

fn Round.covers(self, area: Rect) -> Bool {
  claim every point: Point {
    if result and area.has(point) { @has(point.x, point.y) }
  }

  (least, most) = @excesses(area)
  if @is_hollow { least >= 0 } else { most <= 0 }
}

fn Round.misses(self, area: Rect) -> Bool {
  claim every point: Point {
    if result and area.has(point) { not @has(point.x, point.y) }
  }

  (least, most) = @excesses(area)
  if @is_hollow { most < 0 } else { least > 0 }
}

// Returns the excess at the area's nearest point, and at its farthest.
fn Round.excesses(self, area: Rect) -> (Int, Int) {
  claim every point: Point {
    if area.has(point) { result.0 <= @excess(point.x, point.y) <= result.1 }
  }

  claim if area.left == area.right and area.bottom == area.top { result.0 == result.1 }

  (near_x, far_x) = squares(area.left - @center.x, area.right - @center.x)
  (near_y, far_y) = squares(area.bottom - @center.y, area.top - @center.y)
  limit = @diameter * @diameter
  (4 * (near_x + near_y) - limit, 4 * (far_x + far_y) - limit)
}

// Returns the least and the greatest square of a number from `low` to `high`.
fn squares(low: Int, high: Int) -> (Int, Int) {
  claim every n in low..=high { result.0 <= square(n) <= result.1 }
  claim if low == high { result.0 == result.1 }

  (near, far) = (max(0, max(low, -high)), max(-low, high))
  (near * near, far * far)
}

// Returns regions that cover just the points which aren't in all of these sides.
pub fn outside_of(sides: [HalfPlane]) -> List<Region> {
  claim every point: Point {
    is_covered(point.x, point.y, result) == any side in sides { not side.has(point.x, point.y) }
  }

  sides.map(side => Region { sides: [HalfPlane { a: -side.a, b: -side.b, c: -side.c - 1 }] })
}

pub fn moved(regions: [Region], by: Point) -> List<Region> {
  claim every point: Point {
    is_covered(point.x, point.y, result) == is_covered(point.x - by.x, point.y - by.y, regions)
  }

  regions.map(region => region.moved(by))
}

fn Region.moved(self, by: Point) -> Region {
  claim every point: Point {
    result.has(point.x, point.y) == @has(point.x - by.x, point.y - by.y)
  }

  Region {
    sides: @sides.map(side => HalfPlane { ..side, c: side.c + side.a * by.x + side.b * by.y }),
    round: @round.map(round => Round { ..round, center: round.center.plus(by) }),
  }
}
