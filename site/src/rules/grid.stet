// The riverbed is divided into squares, each of which has one depth.
import ./vector { Vector }

pub const square_meters = 1.5
pub const row_count = 22
pub const max_columns = 80

// The length of river, from the broken bridge down to the rapids, in which she can wade.
pub const reach_meters = square_meters * F64(row_count)

pub type Column = Int where 0 <= it < max_columns
pub type Row = Int where 0 <= it < row_count
pub data Square { column: Column, row: Row }

pub fn is_on_grid(point: Vector) -> Bool {
  0.0 <= point.x < square_meters * F64(max_columns) and 0.0 <= point.y < reach_meters
}

// A point that's off the grid belongs to the nearest square.
pub fn square_at(point: Vector) -> Square {
  Square {
    column: (point.x / square_meters).floor().to_int_clamped(0, max_columns - 1),
    row: (point.y / square_meters).floor().to_int_clamped(0, row_count - 1),
  }
}

// The same square, or one that shares a side or a corner with it.
pub spec fn Square.touches(self, other: Square) -> Bool {
  (@column - other.column).abs() <= 1 and (@row - other.row).abs() <= 1
}

pub fn Square.center(self) -> Vector {
  Vector { x: F64(@column) + 0.5, y: F64(@row) + 0.5 } * square_meters
}

expect square_at(Vector { x: 3.0, y: 1.4 }) == Square { column: 2, row: 0 }
expect square_at(Vector { x: -5.0, y: 99.0 }) == Square { column: 0, row: 21 }

test "a square holds its own center" (square: Square) {
  expect square_at(square.center()) == square
}
