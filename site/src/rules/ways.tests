import random
import ./fixtures { along_row, having_felt }
import ./grid { every_square, max_columns, row_count }
import ./riverbed { River }
import ./village { RiverNumber, Village }

fn survey_of(village: Village, number: RiverNumber, felt: [Square]) -> Survey {
  Survey.of(having_felt(River(village, number), felt))
}

fn way_at_amtola(felt: [Square]) -> Way? { best_ways(survey_of(:amtola, 12, felt))[0] }

// Each way's number of squares, its sum and its deepest.
fn measures(ways: [Way?]) -> List<(Int, Int, Int)?> {
  ways.map(way => way.map(it => (Int(it.squares.size), it.total, Int(it.deepest))))
}

test "with nothing felt, no channel has a way" {
  expect best_ways(survey_of(:meghpara, 12, [])) == [none, none, none]
}

test "a felt row over the ford is a way, from the last dry square to the first" {
  way = way_at_amtola(along_row(16, each(10, 5), each(25, 30)))
  expect way?.squares == along_row(16, 10, 25) and way?.deepest == 17
}

test "a way has to reach both banks" {
  expect way_at_amtola(each(along_row(16, 11, 25), along_row(16, 10, 24))) is none
}

test "a gap breaks a way, and squares that meet at their corners don't mend it" {
  (before, after) = (along_row(16, 10, 18), along_row(16, 20, 25))
  expect way_at_amtola(before + after) is none
  expect way_at_amtola(before + after + along_row(15, 19, 19)) is none
  expect way_at_amtola(before + after + along_row(15, 18, 20))?.squares
    == before + along_row(15, 18, 20) + after
}

test "the shortcut is no way, since the flood drowns it" {
  expect way_at_amtola(along_row(6, 11, 26)) is none
}

test "a way goes round a square that drowns, and may be 1.8 m deep in flood" {
  expect way_at_amtola(along_row(17, 10, 25)) is none
  way = way_at_amtola(along_row(17, 10, 25) + along_row(16, 19, 22))
  expect measures([way]) == [(18, 255, 18)]
  expect way?.squares.has(Square { column: 19, row: 17 }) == true
}

test "with every square felt, the best way has the least sum, even if another is shallower" {
  expect measures(best_ways(survey_of(:bogoli, 12, every_square())))[0] == (18, 236, 18)
  ways = best_ways(survey_of(:meghpara, 12, every_square()))
  expect ways.map(way => way?.squares.size) == [17, 17, 18]
  expect ways.map(way => way?.total) == [250, 251, 259]
}

// From seven tenths of the squares, where few channels have a way, up to all of them.
fn patchy_map(seed: u16) -> List<Square> {
  var rng = random.new(seed)
  every_square().filter(_ => rng.below(10) < 7 + seed % 4)
}

test "the same soundings give the same ways, whatever order she felt them in" (
  village: Village,
  number: RiverNumber,
  seed: u16,
) {
  var felt = patchy_map(seed), rng = random.new(seed)
  ways = best_ways(survey_of(village, number, felt))
  rng.shuffle(edit felt)
  expect best_ways(survey_of(village, number, felt)) == ways
}

// The claims take the banks from `channels_before`, so this counts them from the bed itself.
test "along any row, each stretch of water leads to the next bank" (
  village: Village,
  number: RiverNumber,
) {
  full = survey_of(village, number, every_square())
  for row in 0..row_count {
    var crossed = 0, was_wet = false
    for square in along_row(row, 0, max_columns - 1) {
      is_wet = (full.soundings.get(square) else panic("every square is felt")) > 0
      if was_wet and not is_wet { crossed += 1 }
      expect full.bank_of(square) == if is_wet { none } else { some(crossed) }
      was_wet = is_wet
    }

    expect crossed == village.channels
  }

  expect best_ways(full).all(way => way is not none)
}
