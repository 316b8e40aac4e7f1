fn half(a: Int, b: Int, c: Int) -> Region { Region { sides: [HalfPlane { a, b, c }] } }

const wall = Rect { left: 0, bottom: 0, right: 10_000_000, top: 10_000_000 }

test "a long joint with nothing to spare is settled at once" {
  expect uncovered_point(wall, [half(1, -1, 0), half(-1, 1, 0)]) is none
}

test "so is one between a region and all that's outside it" {
  region = half(16_777_215, -11_863_283, 5)
  expect uncovered_point(wall, [region] + outside_of(region.sides)) is none
}

test "one bare point is found in a whole wall" {
  around = [half(1, 0, 776), half(-1, 0, -778), half(0, 1, 4_000_000), half(0, -1, -4_000_002)]
  expect uncovered_point(wall, around) == Point { x: 777, y: 4_000_001 }
}

test "the search ends, whatever the regions" (regions: List<List<(i8, i8, i8)>>) {
  area = Rect { left: -6, bottom: -6, right: 6, top: 6 }
  found = uncovered_point(area, regions.map(sides => Region {
    sides: sides.map(((a, b, c)) => HalfPlane { a, b, c }),
  }))

  var is_bare = false
  for x in -6..=6 {
    for y in -6..=6 {
      if not regions.any(sides => sides.all(((a, b, c)) => a * x + b * y <= c)) { is_bare = true }
    }
  }

  expect (found is not none) == is_bare
}

test "a circle is true to its last point" {
  center = Point { x: 5_000_000, y: 5_000_000 }
  (disc, table) = (Round { center, diameter: 10_000_000 }, Round { center, diameter: 9_999_999 })

  // This corner is 3 m across and 4 m up from the center.
  corner = Point { x: 8_000_000, y: 9_000_000 }
  square = Rect.around([center, corner])
  expect uncovered_point(square, [Region { round: disc }]) is none
  expect uncovered_point(square, [Region { round: table }]) == corner
}

type Near = Int where -12 <= it <= 12

test "discs and what's outside them leave just the points that are in none" (
  drawn: List<(Near, Near, Near, Bool)>,
) {
  rounds = drawn.map(((x, y, size, is_hollow)) => {
    Round { center: Point { x, y }, diameter: 12 + size, is_hollow }
  })

  var bare = List<Point>()
  for x in -4..=4 {
    for y in -4..=4 {
      is_in = rounds.any(round => {
        across = 2.0 * F64((x - round.center.x).pow(2) + (y - round.center.y).pow(2)).sqrt()
        if round.is_hollow { across >= F64(round.diameter) } else { across <= F64(round.diameter) }
      })

      if not is_in { bare.push(Point { x: x + 30, y: y - 7 }) }
    }
  }

  by = Point { x: 30, y: -7 }
  area = Rect { left: -4, bottom: -4, right: 4, top: 4 }.moved(by)
  found = uncovered_point(area, moved(rounds.map(round => Region { round }), by))
  expect if found is some(at) { bare.has(at) } else { bare.is_empty() }
}
