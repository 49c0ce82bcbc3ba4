// The riverbed is divided into squares, each of which has one depth.
import ./vector { Vector }

pub const square_meters = 1.5
pub const row_count = 22
pub const max_columns = 80

// The length of river, from the broken bridge down to the rapids, in which she can wade.
pub const reach_meters = square_meters * F64(row_count)

pub type Column = Int where 0 <= it < max_columns
pub type Row = Int where 0 <= it < row_count
pub data Square { column: Column, row: Row }

// The squares of each column in turn.
pub fn every_square() -> List<Square> {
  List.filled_by(max_columns * row_count, i => Square { column: i / row_count, row: i % row_count })
}

pub fn is_on_grid(point: Vector) -> Bool {
  0.0 <= point.x < square_meters * F64(max_columns) and 0.0 <= point.y < reach_meters
}

// A point that's off the grid belongs to the nearest square.
pub fn square_at(point: Vector) -> Square {
  Square {
    column: (point.x / square_meters).floor().to_int_clamped(0, max_columns - 1),
    row: (point.y / square_meters).floor().to_int_clamped(0, row_count - 1),
  }
}

pub proof fn a_point_is_in_its_square(point: Vector) {
  spec center = square_at(point).center()

  require is_on_grid(point)

  claim (point.x - center.x).abs() <= 0.751 and (point.y - center.y).abs() <= 0.751
}

// The same square, or one that shares a side or a corner with it.
pub spec fn Square.touches(self, other: Square) -> Bool {
  (@column - other.column).abs() <= 1 and (@row - other.row).abs() <= 1
}

pub spec fn Square.shares_side_with(self, other: Square) -> Bool {
  (@column - other.column).abs() + (@row - other.row).abs() == 1
}

pub fn Square.neighbors(self) -> List<Square> {
  claim every other: Square { result.has(other) == @shares_side_with(other) }

  var found = List<Square>()
  if @column + 1 < max_columns { found.push(Square { ..self, column: @column + 1 }) }
  if @row > 0 { found.push(Square { ..self, row: @row - 1 }) }
  if @row + 1 < row_count { found.push(Square { ..self, row: @row + 1 }) }
  if @column > 0 { found.push(Square { ..self, column: @column - 1 }) }
  found
}

pub proof fn near_points_touch(a: Vector, b: Vector) {
  require is_on_grid(b)
  require (a.x - b.x).abs() <= 0.2 and (a.y - b.y).abs() <= 0.2
  claim square_at(a).touches(square_at(b))
}

pub proof fn rows_run_downstream(above: Vector, below: Vector) {
  require -1.0 <= above.y <= below.y <= 100.0
  claim square_at(above).row <= square_at(below).row
}

pub fn Square.center(self) -> Vector {
  Vector { x: F64(@column) + 0.5, y: F64(@row) + 0.5 } * square_meters
}

expect square_at(Vector { x: 3.0, y: 1.4 }) == Square { column: 2, row: 0 }
expect square_at(Vector { x: -5.0, y: 99.0 }) == Square { column: 0, row: 21 }

test "a square holds its own center" (square: Square) {
  expect square_at(square.center()) == square
}
