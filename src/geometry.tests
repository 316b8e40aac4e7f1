fn polygon(pairs: [(Int, Int)]) -> List<Point> { pairs.map(((x, y)) => Point { x, y }) }

test "convex and notched outlines are simple, either way round" {
  expect is_simple(polygon([(0, 0), (4, 0), (0, 4)]))
  expect is_simple(polygon([(0, 4), (4, 0), (0, 0)]))
  expect is_simple(polygon([(0, 0), (4, 0), (4, 4), (2, 1), (0, 4)]))
  expect is_simple(polygon([(0, 0), (1, 0), (2, 0), (4, 0), (4, 4)]))
}

test "an outline that crosses, touches or retraces itself isn't simple" {
  expect not is_simple(polygon([(0, 0), (4, 4), (4, 0), (0, 4)]))
  expect not is_simple(polygon([(0, 0), (4, 0), (4, 4), (2, 0), (0, 4)]))
  expect not is_simple(polygon([(0, 0), (2, 0), (4, 0)]))
  expect not is_simple(polygon([(0, 0), (4, 0), (4, 4), (0, 0)]))
  expect not is_simple(polygon([(0, 0), (4, 0)]))
}

test "a kite is symmetrical, and a slanted bar isn't" {
  expect is_symmetrical(polygon([(0, 0), (2000, 1000), (0, 5000), (-2000, 1000)]))
  expect is_symmetrical(polygon([(0, 0), (5000, 0), (4000, 2000), (1000, 2000)]))
  expect not is_symmetrical(polygon([(0, 0), (5000, 0), (6000, 2000), (1000, 2000)]))
}

test "a corner in the middle of a straight edge doesn't make a shape lopsided" {
  expect is_symmetrical(polygon([(0, 0), (1000, 0), (5000, 0), (5000, 2000), (0, 2000)]))
  expect not is_symmetrical(polygon([(0, 0), (1000, 0), (5000, 0), (6000, 2000), (1000, 2000)]))
}

test "a corner that was rounded onto a slanted edge doesn't make a rhombus lopsided" {
  expect is_symmetrical(polygon([
    (0, 0),
    (50_000, 0),
    (75_000, 43_301),
    (25_000, 43_301),
    (8_333, 14_434),
  ]))
}

test "a slim shape that's a millimeter higher at one end is lopsided" {
  expect not is_symmetrical(polygon([(0, 0), (90_000, 3_000), (210_000, 4_000), (300_000, 0)]))
}
