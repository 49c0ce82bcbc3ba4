import ./grid { Column }

// A bed that drops by 0.3 m with each column, so that column 6 is just at her limit.
fn on_a_ramp(column: Column) -> Wader {
  Wader(Bed.of(square => min(3 * square.column, 32)), middle_of(column))
}

fn middle_of(column: Column) -> Vector { Square { column, row: 4 }.center() }
fn refusal_of(column: Column) -> Step { :refused(Square { column, row: 4 }) }

test "she takes a step that she has sounded, right up to her limit" {
  var wader = on_a_ramp(5)
  wader.feel(middle_of(6))
  expect wader.step(middle_of(6)) == :taken
  expect wader.depth() == 18
}

test "she refuses deep water only once she has felt it" {
  var blind = on_a_ramp(6), wary = on_a_ramp(6)
  wary.feel(middle_of(7))
  expect wary.step(middle_of(7)) == refusal_of(7) and wary.deepest == 18
  expect blind.step(middle_of(7)) == :taken and blind.deepest == 21
}

test "she can back out of a hole, but won't step into it again" {
  var wader = on_a_ramp(6)
  expect wader.step(middle_of(7)) == :taken
  expect wader.step(middle_of(7) - Vector { x: 0.5 }) == :taken
  expect wader.step(middle_of(6)) == :taken
  expect wader.step(middle_of(7)) == refusal_of(7)
  expect wader.depth() == 18 and wader.deepest == 21
}

test "she stops half a square upstream of a hole, but goes along its brink or away from it" {
  hole = Square { column: 5, row: 5 }
  var wader = Wader(Bed.of(square => if square.row == 5 { 21 } else { 14 }), middle_of(5))
  wader.feel(hole.center())
  expect wader.step(middle_of(5) - Vector { y: 0.1 }) == :taken
  expect wader.step(middle_of(5) - Vector { y: 0.01 }) == :taken
  expect wader.step(middle_of(5) + Vector { y: 0.01 }) == :refused(hole)

  wader.carry(middle_of(5) + Vector { y: 0.7 })
  expect wader.step(wader.position + Vector { x: 0.05 }) == :taken
  expect wader.step(wader.position - Vector { y: 0.05 }) == :taken
}

test "the current can carry her where she'd never step" {
  var wader = on_a_ramp(6)
  wader.feel(middle_of(7))
  wader.carry(middle_of(7))
  expect wader.deepest == 21
}

test "in flood she refuses a step that she took on the way out" {
  var wader = on_a_ramp(5)
  expect wader.step(middle_of(6)) == :taken and wader.step(middle_of(5)) == :taken
  wader.raise_river(3)
  expect wader.charted_depth(square_at(middle_of(6))) == 21
  expect wader.charted_depth(square_at(middle_of(4))) is none
  expect wader.step(middle_of(6)) == refusal_of(6)
}
