import ./fixtures { along_row, having_felt, walk_across }
import ./grid { Column, Row }
import ./riverbed { River }

fn marked(journey: Journey) -> List<Square> {
  journey.wader.soundings.keys().filter(square => drowns(journey, square))
}

fn depths_of(journey: Journey, squares: [Square], rise: Int) -> List<Int?> {
  squares.map(square => journey.wader.charted_depth_at(square, rise).map(depth => Int(depth)))
}

test "of 1.5, 1.6 and 2.1 m, only 1.6 m drowns in a flood of 0.3 m, and she still steps into it" {
  journey = having_felt(River(:amtola, 12), along_row(9, 14, 16))
  expect depths_of(journey, along_row(9, 13, 16), 0) == [none, 15, 16, 21]
  expect depths_of(journey, along_row(9, 13, 16), 3) == [none, 18, 19, 24]
  expect marked(journey) == along_row(9, 15, 15)
  expect not drowns(journey, Square { column: 13, row: 9 })

  var wader = copy journey.wader
  expect wader.step(Square { column: 15, row: 9 }.center()) == :taken
}

test "the marks stay at the village, and go when she starts for home" {
  var journey = having_felt(River(:amtola, 12), along_row(9, 14, 16))
  _ = walk_across(edit journey)
  expect marked(journey).has(Square { column: 15, row: 9 })
  journey.start_home()
  expect marked(journey) == []
}

test "ten squares of the shortcut drown, and one at the edge of the ford" {
  expect marked(having_felt(River(:amtola, 12), along_row(6, 11, 26))) == along_row(6, 14, 23)
  expect marked(having_felt(River(:amtola, 12), along_row(17, 10, 25))) == along_row(17, 20, 20)
}
