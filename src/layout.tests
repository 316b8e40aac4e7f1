import ./sketches { block, mm, polygon }

const bricks = Repeat { width: 100, height: 50, shift: 30 }

fn kept(drawn: [Piece]) -> Int { Layout(bricks, 0.5, drawn).pieces.size }

fn square(x: Int, y: Int) -> Piece { block("a", x, y, 20 * mm, 20 * mm) }

test "a piece that's drawn in two repeats is kept once" (column: i8, row: i8) {
  (x, y) = (Int(column) * 100 + Int(row) * 30, Int(row) * 50)
  expect kept([square(-7 * mm, -7 * mm), square((x - 7) * mm, (y - 7) * mm)]) == 1
}

test "pieces are the same up to the tolerance, and no further" {
  expect kept([square(0, 0), square(100 * mm + 300, -400)]) == 1
  expect kept([square(0, 0), square(100 * mm + 301, -400)]) == 2
  expect kept([square(0, 0), square(0, 50 * mm)]) == 2  // That row is shifted.
}

test "a piece is the same whichever corner it starts from, but not if it faces another way" {
  wedge = polygon("wedge", "a", [(0, 0), (9 * mm, 0), (0, 9 * mm)])
  expect kept([wedge, polygon("wedge", "a", [(0, 9 * mm), (9 * mm, 0), (0, 0)])]) == 1
  expect kept([wedge, polygon("wedge", "a", [(0, 0), (9 * mm, 0), (9 * mm, 9 * mm)])]) == 2
}

test "pieces of different groups are never the same" {
  expect kept([square(0, 0), block("b", 0, 0, 20 * mm, 20 * mm)]) == 2
}

test "laying tiles stops at the limit" {
  layout = Layout(bricks, 0.5, [square(0, 0)])
  area = Rect { left: 0, bottom: 0, right: 250 * mm, top: 10 * mm }
  expect layout.tiles_in(area, 3).map(tile => layout.bounds(tile).left / mm) == [0, 100, 200]
  expect layout.tiles_in(area, 2) fails TooManyTiles {}
}
