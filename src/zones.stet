// A panel's figures make thousands of regions, and a million tiles may be tried against them. A
// zone sorts the regions by where they are, so that each search only looks at a few.
import ./cover { Region }
import ./geometry { Point, Rect }
import ./margins

// It has either its regions or its two halves.
pub type Zone { pub readonly area: Rect, regions: List<Region>, halves: List<Zone> }

// The point is in the zone's area, and none of the regions that it was made from covers it.
pub spec fn Zone.is_bare(self, point: Point) -> Bool {
  claim if result { @area.has(point) }

  @area.has(point)
    and if @halves.is_empty() {
      not cover.is_covered(point.x, point.y, @regions)
    } else {
      any half in @halves { half.is_bare(point) }
    }
}

// This many halvings cut 10 by 10 meters down to 8 by 8 centimeters.
const max_levels = 14

const few_regions = 4

// allow(deep-input): it counts down its levels.
pub fn Zone.new(area: Rect, regions: [Region], levels: Int = max_levels) -> Zone {
  claim terminates
  decreases levels
  claim every point: Point {
    result.is_bare(point) == (area.has(point) and not cover.is_covered(point.x, point.y, regions))
  }

  near = cover.trim_all(regions, area)
  if near.size <= few_regions or levels <= 0 or near.any(region => region.is_everywhere()) {
    if cover.uncovered_point(area, near) is none { return covered() }
    return Zone { area, regions: near, halves: [] }
  }

  (first, second) = area.halves()
  halves: List<Zone> = [Zone(first, near, levels - 1), Zone(second, near, levels - 1)]
  if halves.all(half => half.area.is_empty()) {
    covered()
  } else {
    Zone { area, regions: [], halves }
  }
}

// A zone with no bare point has no area, so that a search leaves it at once.
fn covered() -> Zone {
  Zone { area: Rect { left: 0, bottom: 0, right: -1, top: -1 }, regions: [], halves: [] }
}

// Returns a bare point of the window that the other regions don't cover either.
pub fn Zone.bare_point(self, window: Rect, others: [Region] = []) -> Point? {
  claim terminates
  claim if result is some(point) {
    window.has(point) and @is_bare(point) and not cover.is_covered(point.x, point.y, others)
  }

  claim if result is none {
    every point: Point {
      if window.has(point) and @is_bare(point) { cover.is_covered(point.x, point.y, others) }
    }
  }

  area = window.intersection(@area)
  if area.is_empty() { return none }

  if @halves.is_empty() and others.is_empty() { return cover.uncovered_point(area, @regions) }

  near = cover.trim_all(others, area)
  if @halves.is_empty() { return cover.uncovered_point(area, near + @regions) }
  for done, half in @halves {
    invariant every seen in @halves[..done] {
      every point: Point {
        if area.has(point) and seen.is_bare(point) { cover.is_covered(point.x, point.y, near) }
      }
    }

    if half.area.meets(area) and half.bare_point(area, near) is some(at) { return at }
  }

  none
}

// The point is in the polygon or on its edge, going by its convex parts.
pub spec fn is_in(point: Point, corners: [Point]) -> Bool {
  corners.has(point)
    or (Rect.around(corners).has(point) and any sides in margins.parts(corners) {
      every side in sides { side.has(point.x, point.y) }
    })
}

// Returns whether any point of the polygon is bare.
pub fn Zone.bares(self, corners: [Point]) -> Bool {
  require not corners.is_empty()
  claim result == any point: Point { is_in(point, corners) and @is_bare(point) }

  // The first two tests settle nearly every tile, without cutting it up.
  bounds = Rect.around(corners)
  if @bare_point(bounds) is none { return false }
  if corners.any(corner => @bare_point(Rect.of(corner)) is not none) { return true }
  margins.parts(corners).any(sides => @bare_point(bounds, cover.outside_of(sides)) is not none)
}
