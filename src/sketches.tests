// Helpers that draw pieces for the tests, in micrometers.
import ./geometry { Point }
import ./layout { Piece }

pub const mm = 1_000

pub fn polygon(shape: Str, group: Str, corners: [(Int, Int)]) -> Piece {
  Piece(0, shape, group, corners.map(((x, y)) => Point { x, y }))
}

pub fn block(group: Str, left: Int, bottom: Int, width: Int, height: Int) -> Piece {
  (right, top) = (left + width, bottom + height)
  polygon("{width}x{height}", group, [(left, bottom), (right, bottom), (right, top), (left, top)])
}
