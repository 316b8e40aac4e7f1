fn half(a: Int, b: Int, c: Int) -> Region { Region { sides: [HalfPlane { a, b, c }] } }

const wall = Rect { left: 0, bottom: 0, right: 10_000_000, top: 10_000_000 }

test "a long joint with nothing to spare is settled at once" {
  expect uncovered_point(wall, [half(1, -1, 0), half(-1, 1, 0)]) is none
}

test "one bare point is found in a whole wall" {
  around = [half(1, 0, 776), half(-1, 0, -778), half(0, 1, 4_000_000), half(0, -1, -4_000_002)]
  expect uncovered_point(wall, around) == Point { x: 777, y: 4_000_001 }
}

test "the search ends, whatever the regions" (regions: List<List<(i8, i8, i8)>>) {
  area = Rect { left: -6, bottom: -6, right: 6, top: 6 }
  found = uncovered_point(area, regions.map(sides => Region {
    sides: sides.map(((a, b, c)) => HalfPlane { a, b, c }),
  }))

  var is_bare = false
  for x in -6..=6 {
    for y in -6..=6 {
      if not regions.any(sides => sides.all(((a, b, c)) => a * x + b * y <= c)) { is_bare = true }
    }
  }

  expect (found is not none) == is_bare
}
