// What lashing the boxes higher does to a journey. ../lashing.tests tries the same on the page.
import random
import ./fixtures {
  along_row, careless_orders, earned, having_felt, over_made_up_bed, run, walk_across,
}
import ./grid { Square }
import ./journey { Journey, Orders }
import ./load { Lashing, wet_numbers }
import ./pilot { pilot_across }
import ./riverbed { River }
import ./survey { Survey }
import ./village { RiverNumber, Village }
import ./ways { best_ways }

test "lashed higher, each box stays dry in 0.2 m more water, and level water doesn't wet it" {
  (number, deepest, usual, high) = each<(RiverNumber, Int, List<Int>, List<Int>)>(
    (106, 20, [1], []),
    (184, 21, [1, 2], [1]),
    (179, 29, [1, 2, 3, 4, 5, 6], [1, 2, 3, 4, 5]),
  )
  (lashing, wet) = each((Lashing.usual, usual), (Lashing.high, high))
  var journey = Journey(River(:amtola, number))
  _ = walk_across(edit journey)
  expect wet_numbers(journey.at_village) == []
  journey.start_home(lashing: lashing)
  expect walk_across(edit journey).has(:soaked) == (wet != [])
  expect journey.wader.deepest == deepest and wet_numbers(journey.at_home) == wet
  expect earned(journey).has(:home_dry) == (wet == [])
}

test "lashing takes 30 seconds, once, and only at the village" {
  var journey = Journey(River(:amtola, 106))
  journey.start_home(lashing: :high)
  expect journey.lashing == :usual and journey.seconds == 0.0
  _ = walk_across(edit journey)
  arrival = journey.seconds
  for lashing in [Lashing.high, :high, :usual] {
    journey.start_home(lashing: lashing)
    expect journey.lashing == :high and journey.seconds == arrival + 30.0
  }
}

test "lashing can bring on the night, which costs only the daylight's star" {
  var journey = Journey(River(:amtola, 106))
  _ = run(edit journey, 90, Orders {})
  _ = walk_across(edit journey)
  expect journey.daylight_left().ceil() == 25.0
  journey.start_home(lashing: :high)
  expect journey.daylight_left().ceil() == -5.0
  _ = walk_across(edit journey)
  expect journey.seconds.floor() == 151.0 and earned(journey) == [:delivered_dry, :home_dry]
}

// She wades a ditch of one depth on the way out. Then she goes home some way upstream, where it has
// another depth in flood.
test "lashing dries no box, and there's news only of a box that has just got wet" {
  (out, back) = (each(17..=30), each(17..=32))
  var journey = over_made_up_bed(:amtola, square => match square.column {
    18 => if square.row >= 11 { out } else { back - 3 }
    else => -10
  })

  _ = walk_across(edit journey)
  wet_out = [18, 20, 22, 24, 26, 28].count(bottom => out > bottom)
  wet_back = [20, 22, 24, 26, 28, 30].count(bottom => back > bottom)
  journey.start_home(lashing: :high)
  expect journey.boxes() == journey.at_village and wet_numbers(journey.boxes()).size == wet_out
  for _ in 0..15 { _ = journey.tick(0.02, Orders { turn: 1.0 }) }
  duckings = walk_across(edit journey).count(event => event == :soaked)
  expect journey.wader.deepest == back and duckings == Int(wet_back > wet_out)
  expect wet_numbers(journey.at_home) == List.filled_by(max(wet_out, wet_back), i => i + 1)
  expect earned(journey).has(:home_dry) == (out <= 18 and back <= 20)
}

test "lashing changes nothing about where she walks, slides or refuses, or what goes on the map" (
  village: Village,
  number: RiverNumber,
) {
  var usual = Journey(River(village, number)), rng = random.new(number)
  for _ in 0..120 {
    if not usual.is_under_way() { break }
    orders = careless_orders(usual, edit rng)
    _ = run(edit usual, 1, orders)
  }

  var high = copy usual
  usual.start_home(lashing: :usual)
  high.start_home(lashing: :high)
  for _ in 0..60 {
    orders = careless_orders(usual, edit rng)
    for _ in 0..50 {
      expect high.tick(0.02, orders).filter(event => event != :soaked)
        == usual.tick(0.02, orders).filter(event => event != :soaked)
    }

    expect high.wader == usual.wader and high.stage == usual.stage
  }
}

test "she's no braver for the lashing, and no known way crosses 1.9 m" {
  square = Square { column: 15, row: 9 }
  var journey = having_felt(River(:amtola, 12), [square] + along_row(16, 10, 25))
  expect journey.wader.charted_depth(square) == 16
  pilot_across(edit journey)
  expect wet_numbers(journey.at_village) == []
  journey.start_home(lashing: :high)
  expect journey.wader.charted_depth(square) == 19

  var wader = copy journey.wader
  expect wader.step(square.center()) == :refused(square)
  known = Survey.of(journey)
  expect known.wadable_depth(square) is none
  expect best_ways(known).map(way => way?.squares.has(square)) == [false]
}
