part of layout

// Each corner has a counterpart, both ways, so the leftmost and the lowest have too.
proof fn bounds_match(piece: Piece, x: Int, y: Int, other: Piece, distance: Int) {
  require distance >= 0
  claim if lies_corner_on_corner(piece.corners, x, y, other.corners, distance) {
    (piece.bounds.left + x - other.bounds.left).abs() <= distance
      and (piece.bounds.bottom + y - other.bounds.bottom).abs() <= distance
  }

  size = other.corners.size
  prove every start in 0..size {
    every step in -1..=1 {
      if step != 0
          and size == piece.corners.size
          and lies_in_order(piece.corners, x, y, other.corners, distance, start, step) {
        (piece.bounds.left + x - other.bounds.left).abs() <= distance
          and (piece.bounds.bottom + y - other.bounds.bottom).abs() <= distance
      }
    }
  } by {
    prove every index in 0..size {
      piece.corners[index].x + x >= other.bounds.left - distance
        and piece.corners[index].y + y >= other.bounds.bottom - distance
    }

    prove every index in 0..size {
      other.corners[index].x >= piece.bounds.left + x - distance
        and other.corners[index].y >= piece.bounds.bottom + y - distance
    } by {
      own = wrapped(step * (index - start), size)
      prove 0 <= own < size and wrapped(start + step * own, size) == index
    }
  }
}
