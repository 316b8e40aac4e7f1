// Decides whether convex regions cover a rectangle, down to its last point. The searches for gaps
// and for overlaps both come down to this.
import ./geometry { Point, Rect }

// The points where `a * x + b * y <= c`.
pub data HalfPlane { a: Int, b: Int, c: Int }

// The points that are in all of its sides.
pub data Region { sides: List<HalfPlane> }

spec fn HalfPlane.has(self, x: Int, y: Int) -> Bool { @a * x + @b * y <= @c }

spec fn Region.has(self, x: Int, y: Int) -> Bool {
  every side in @sides { side.has(x, y) }
}

pub spec fn is_covered(x: Int, y: Int, regions: [Region]) -> Bool {
  any region in regions { region.has(x, y) }
}

// Halves the area until each part is plainly covered or plainly bare. It's exact for any regions,
// and quick if all of their sides' (a, b) are about as long.
// allow(deep-input): each level halves the area, so there are fewer than 128.
pub fn uncovered_point(area: Rect, regions: [Region]) -> Point? {
  claim terminates
  decreases area.right - area.left + area.top - area.bottom
  claim if result is some(point) {
    area.has(point) and not is_covered(point.x, point.y, regions)
  }

  claim if result is none {
    every point: Point {
      if area.has(point) { is_covered(point.x, point.y, regions) }
    }
  }

  if area.is_empty() { return none }

  near = trim_all(regions, area)
  if near.is_empty() { return area.center() }
  if near.any(region => region.sides.is_empty()) or two_cover(near, area) { return none }

  (first, second) = area.halves()
  uncovered_point(first, near) else uncovered_point(second, near)
}

// Keeps just the regions and the sides that make a difference within the area.
fn trim_all(regions: [Region], area: Rect) -> List<Region> {
  claim every point: Point {
    if area.has(point) {
      is_covered(point.x, point.y, result) == is_covered(point.x, point.y, regions)
    }
  }

  regions.filter_map(region => region.trimmed(area))
}

fn Region.trimmed(self, area: Rect) -> Region? {
  claim every point: Point {
    if area.has(point) {
      @has(point.x, point.y) == (result is some(kept) and kept.has(point.x, point.y))
    }
  }

  if @sides.any(side => side.misses(area)) { return none }
  Region { sides: @sides.filter(side => not side.covers(area)) }
}

// Without this, a joint between two regions would be followed in steps as small as their overlap.
fn two_cover(regions: [Region], area: Rect) -> Bool {
  claim every point: Point {
    if result and area.has(point) { is_covered(point.x, point.y, regions) }
  }

  // So many regions are seldom one joint, and the pairs would take longer than halving does.
  if regions.size > 8 { return false }

  for index, region in regions {
    if regions[..index].any(other => region.covers_with(other, area)) { return true }
  }

  false
}

// A point that's outside both regions is outside a side of each, and so outside those sides' sum.
fn Region.covers_with(self, other: Region, area: Rect) -> Bool {
  claim every point: Point {
    if result and area.has(point) { @has(point.x, point.y) or other.has(point.x, point.y) }
  }

  @sides.all(one => {
    other.sides.all(two => {
      HalfPlane { a: one.a + two.a, b: one.b + two.b, c: one.c + two.c }.covers(area)
    })
  })
}

fn HalfPlane.covers(self, area: Rect) -> Bool {
  claim every point: Point {
    if result and area.has(point) { @has(point.x, point.y) }
  }

  max(@a * area.left, @a * area.right) + max(@b * area.bottom, @b * area.top) <= @c
}

fn HalfPlane.misses(self, area: Rect) -> Bool {
  claim every point: Point {
    if result and area.has(point) { not @has(point.x, point.y) }
  }

  min(@a * area.left, @a * area.right) + min(@b * area.bottom, @b * area.top) > @c
}

pub fn moved(regions: [Region], by: Point) -> List<Region> {
  claim every point: Point {
    is_covered(point.x, point.y, result) == is_covered(point.x - by.x, point.y - by.y, regions)
  }

  regions.map(region => region.moved(by))
}

fn Region.moved(self, by: Point) -> Region {
  claim every point: Point {
    result.has(point.x, point.y) == @has(point.x - by.x, point.y - by.y)
  }

  Region {
    sides: @sides.map(side => HalfPlane { ..side, c: side.c + side.a * by.x + side.b * by.y }),
  }
}
