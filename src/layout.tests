import random
import ./mosaics
import ./sketches { block, mm, sketch }

const bricks = Repeat { width: 100, height: 50, shift: 30 }

fn kept(drawn: [Piece]) -> Int { Layout(bricks, 0.5, drawn).pieces.size }

fn square(x: Int, y: Int) -> Piece { block("a", x, y, 20 * mm, 20 * mm) }

test "a piece that's drawn in two repeats is kept once" (column: i8, row: i8) {
  (x, y) = (Int(column) * 100 + Int(row) * 30, Int(row) * 50)
  expect kept([square(-7 * mm, -7 * mm), square((x - 7) * mm, (y - 7) * mm)]) == 1
}

test "pieces are the same up to the tolerance, and no further" {
  expect kept([square(0, 0), square(100 * mm + 300, -400)]) == 1
  expect kept([square(0, 0), square(100 * mm + 301, -400)]) == 2
  expect kept([square(0, 0), square(0, 50 * mm)]) == 2  // That row is shifted.
}

test "a piece is the same whichever corner it starts from, but not if it faces another way" {
  wedge = sketch("wedge", "a", [(0, 0), (9 * mm, 0), (0, 9 * mm)])
  expect kept([wedge, sketch("wedge", "a", [(0, 9 * mm), (9 * mm, 0), (0, 0)])]) == 1
  expect kept([wedge, sketch("wedge", "a", [(0, 0), (9 * mm, 0), (9 * mm, 9 * mm)])]) == 2
}

test "pieces with the same corners aren't the same if those are joined in another order" {
  (side, half) = (20 * mm, 10 * mm)
  up = sketch("notched", "a", [(0, 0), (side, 0), (side, side), (half, half), (0, side)])
  left = sketch("notched", "a", [(side, 0), (side, side), (0, side), (half, half), (0, 0)])
  expect kept([up, left]) == 2
}

test "a piece that's drawn again is dropped just if every corner is within the tolerance" (
  seed: u64,
  tolerance: Tolerance,
) {
  var rng = random.new(seed)
  mosaic = mosaics.closed(edit rng)
  (repeat, piece) = (mosaic.repeat, mosaic.pieces[0])
  errors = piece.corners.map(_ => mosaics.nudge(edit rng, tolerance.units * 9 / 10))
  corners = List.filled_by(errors.size, index => piece.corners[index].plus(errors[index]))

  (column, row) = (rng.between(-3, 3), rng.between(-3, 3))
  x = column * repeat.width.units + row * repeat.shift.units
  by = Point { x, y: row * repeat.height.units }
  again = Piece(99, piece.shape, piece.group, mosaics.redrawn(edit rng, corners, by))

  is_same = errors.all(error => F64(error.x).hypot(F64(error.y)) <= F64(tolerance.units) + 1e-9)
  expect Layout(repeat, tolerance, mosaic.pieces + [again]).pieces
    == if is_same { mosaic.pieces } else { mosaic.pieces + [again] }
}

test "pieces of different groups are never the same" {
  expect kept([square(0, 0), block("b", 0, 0, 20 * mm, 20 * mm)]) == 2
}

test "laying tiles stops at the limit" {
  layout = Layout(bricks, 0.5, [square(0, 0)])
  area = Rect { left: 0, bottom: 0, right: 250 * mm, top: 10 * mm }
  expect layout.tiles_in(area, 3).map(tile => layout.bounds(tile).left / mm) == [0, 100, 200]
  expect layout.tiles_in(area, 2) fails TooManyTiles {}
}
