// How a pattern repeats across the plane.
import json { Json }
import ./geometry { Coordinate, Length, Point, Rect }

// Repeats lie side by side in rows, and each row is `shift` to the right of the one below it, as
// bricks are.
pub data Repeat { width: Length, height: Length, shift: Coordinate = 0 }
pub Repeat is Json

// One of the repeats. The designer draws in column 0 of row 0.
pub data Cell { column: Int, row: Int }

pub fn Repeat.area(self) -> Rect {
  Rect { left: 0, bottom: 0, right: @width.units, top: @height.units }
}

pub fn Repeat.offset(self, cell: Cell) -> Point {
  Point { x: cell.column * @width.units + cell.row * @shift.units, y: cell.row * @height.units }
}

// How far a cell is from the one that the designer draws in.
pub spec fn Repeat.x_of(self, cell: Cell) -> Int {
  cell.column * @width.units + cell.row * @shift.units
}

pub spec fn Repeat.y_of(self, cell: Cell) -> Int { cell.row * @height.units }

// Whether this cell's copy of `bounds` meets the area.
pub spec fn Repeat.reaches(self, cell: Cell, bounds: Rect, area: Rect) -> Bool {
  (x, y) = (@x_of(cell), @y_of(cell))
  bounds.left + x <= area.right
    and area.left <= bounds.right + x
    and bounds.bottom + y <= area.top
    and area.bottom <= bounds.top + y
}

pub fn Repeat.cells_reaching(self, bounds: Rect, area: Rect) -> List<Cell> {
  // Each cell that reaches the area is listed once, and no other is.
  claim every cell: Cell {
    result.count(each => each == cell) == if @reaches(cell, bounds, area) { 1 } else { 0 }
  }

  var cells = List<Cell>()
  (first_row, end_row) =
    multiples(@height.units, area.bottom - bounds.top, area.top - bounds.bottom)
  for row in first_row..end_row {
    invariant every cell: Cell {
      cells.count(each => each == cell)
        == if cell.row < row and @reaches(cell, bounds, area) { 1 } else { 0 }
    }

    shift = row * @shift.units
    (first, end) =
      multiples(@width.units, area.left - bounds.right - shift, area.right - bounds.left - shift)
    for column in first..end {
      invariant every cell: Cell {
        is_done = cell.row < row or (cell.row == row and cell.column < column)
        cells.count(each => each == cell)
          == if is_done and @reaches(cell, bounds, area) { 1 } else { 0 }
      }

      cells.push(Cell { column, row })
    }
  }

  cells
}

// Returns the range of n for which n steps come to between `low` and `high`.
fn multiples(step: Int, low: Int, high: Int) -> (Int, Int) {
  require step > 0
  claim every n: Int { (result.0 <= n < result.1) == (low <= n * step <= high) }

  (low.ceil_div(step), high.floor_div(step) + 1)
}

test "a shifted row reaches an area from other columns" {
  bricks = Repeat { width: 20, height: 10, shift: 10 }
  brick = bricks.area().grown(-1)
  expect bricks.cells_reaching(brick, Rect { left: 0, bottom: 0, right: 20_000, top: 20_000 })
      .map(cell => (cell.column, cell.row))
    == [(0, 0), (-1, 1), (0, 1)]
}
