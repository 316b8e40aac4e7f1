import ./sketches { corners_at }

test "convex and notched outlines are simple, either way round" {
  expect is_simple(corners_at([(0, 0), (4, 0), (0, 4)]))
  expect is_simple(corners_at([(0, 4), (4, 0), (0, 0)]))
  expect is_simple(corners_at([(0, 0), (4, 0), (4, 4), (2, 1), (0, 4)]))
  expect is_simple(corners_at([(0, 0), (1, 0), (2, 0), (4, 0), (4, 4)]))
}

test "an outline that crosses, touches or retraces itself isn't simple" {
  expect not is_simple(corners_at([(0, 0), (4, 4), (4, 0), (0, 4)]))
  expect not is_simple(corners_at([(0, 0), (4, 0), (4, 4), (2, 0), (0, 4)]))
  expect not is_simple(corners_at([(0, 0), (2, 0), (4, 0)]))
  expect not is_simple(corners_at([(0, 0), (4, 0), (4, 4), (0, 0)]))
  expect not is_simple(corners_at([(0, 0), (4, 0)]))
}
