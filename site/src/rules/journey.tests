import ./depth { Level }
import ./fixtures { conditions, over_made_up_bed, run }
import ./village { RiverNumber, Village }

// Only this file can set a journey's fields, so fixtures.tests sets them through this.
pub fn rigged(take journey: Journey, take wader: Wader, heading: F64) -> Journey {
  Journey { ..journey, wader, heading }
}

const walk = Orders { pace: 1.0 }

// Amtola's river, 56 m from side to side, over a flat bed from 18 m to 39 m.
fn over_flat_bed(level: Level) -> Journey {
  over_made_up_bed(:amtola, square => if 12 <= square.column < 26 { level } else { -10 })
}

test "in the shallows she walks a straight line, and feels only what's underfoot" {
  var journey = over_flat_bed(8)
  expect run(edit journey, 30, walk) == [:arrived]
  expect journey.stage == :at_village and journey.wader.position.y == 16.5
  expect journey.wader.soundings.keys()
    == List.filled_by(25, i => Square { column: 6 + i, row: 11 })
  expect conditions(journey.at_village) == "dry dry dry dry dry dry"
}

test "in deeper water she slides downstream, unless she's angled against the current" {
  var square_on = over_flat_bed(16), angled = over_flat_bed(16)
  _ = run(edit square_on, 14, walk)
  expect square_on.wader.position.y > 19.0

  _ = run(edit angled, 3, walk)
  _ = run(edit angled, 1, Orders { turn: -0.1 })
  _ = run(edit angled, 11, walk)
  expect angled.wader.position.x > 33.0 and (angled.wader.position.y - 16.5).abs() < 0.75
}

test "sweeping finds deep water in time, and she stops at its edge" {
  var journey = over_flat_bed(19)
  events = run(edit journey, 20, Orders { pace: 1.0, is_sweeping: true })
  expect events.has(:refused(Square { column: 12, row: 11 })) and not events.has(:soaked)
  expect 17.9 < journey.wader.position.x < 18.0
}

test "without sweeping she blunders in, and the low boxes are reported wet" {
  var journey = over_flat_bed(21)
  events = run(edit journey, 4, walk)
  expect events == [:soaked]
  _ = run(edit journey, 1, Orders { turn: -0.3 })
  _ = run(edit journey, 60, walk)
  expect conditions(journey.at_village) == "wet wet dry dry dry dry"
}

test "the rapids put her back where she set off, with her map, her wet boxes and less daylight" {
  var journey = over_flat_bed(30)
  _ = run(edit journey, 6, walk)
  expect run(edit journey, 54, Orders {}).count(event => event == :washed_out) == 1
  expect journey.wader.position == Vector { x: 10.0, y: 16.5 }
  expect journey.seconds.is_near(75.0, 0.001)
  expect conditions(journey.boxes()) == "wet wet wet wet wet wet"
  expect journey.wader.soundings.any((square, _) => square.row == 21)
}

test "on the way home, the rapids put her back on the village's bank" {
  var journey = over_flat_bed(16)
  _ = run(edit journey, 40, walk)
  journey.start_home()
  _ = run(edit journey, 1, Orders { turn: 0.3 })
  _ = run(edit journey, 6, walk)
  expect run(edit journey, 90, Orders {}).count(event => event == :washed_out) == 1
  expect journey.stage == :homeward and journey.wader.position == Vector { x: 46.0, y: 16.5 }
}

test "she won't back into deep water that she has sounded" {
  var journey = over_flat_bed(19)
  _ = run(edit journey, 10, Orders { pace: 1.0, is_sweeping: true })
  _ = run(edit journey, 2, Orders { turn: pi / 2.0 / turning_speed })
  events = run(edit journey, 5, Orders { pace: -1.0 })
  expect events.has(:refused(Square { column: 12, row: 11 })) and journey.wader.deepest == 0
}

// She wades out along Amtola's first river, and turns to face a hole that's downstream of her.
test "walked downstream at a hole that she has sounded, she stops in time to be backed away" {
  var journey = Journey(River(:amtola, 12))
  onward = Orders { pace: 1.0, is_sweeping: true }
  while journey.wader.position.x < 23.0 { _ = journey.tick(0.02, onward) }
  _ = run(edit journey, 1, Orders { turn: pi / 2.0 / turning_speed, is_sweeping: true })
  while not journey.tick(0.02, onward).any(event => event is :refused(_)) {}

  // It takes the player a second to heed her.
  _ = run(edit journey, 1, onward)
  _ = run(edit journey, 3, Orders { pace: -1.0 })
  expect conditions(journey.boxes()) == "dry dry dry dry dry dry"
}

test "a bed that was safe on the way out wets a box on the way home" {
  var journey = over_flat_bed(16)
  _ = run(edit journey, 40, walk)
  journey.start_home()
  _ = run(edit journey, 1, Orders { turn: 0.3 })
  _ = run(edit journey, 60, walk)
  expect journey.stage == :home
  expect conditions(journey.at_village) == "dry dry dry dry dry dry"
  expect conditions(journey.at_home) == "wet dry dry dry dry dry"
}

test "her trunk feels nothing beyond the bridge" {
  var journey = over_flat_bed(8)
  _ = run(edit journey, 1, Orders { turn: -pi / 2.0 / turning_speed })
  _ = run(edit journey, 10, walk)
  expect run(edit journey, 4, Orders { is_sweeping: true }) == []
}

type Nudge = Int where -1 <= it <= 1
data Move { turn: Nudge, is_backing: Bool, is_sweeping: Bool }

test "whatever the orders, all that goes on the map was under her feet or her trunk" (
  village: Village,
  number: RiverNumber,
  moves: [Move; 6],
) {
  var journey = Journey(River(village, number))
  _ = run(edit journey, 3, walk)
  for move in moves {
    pace = if move.is_backing { -1.0 } else { 1.0 }
    orders = Orders { turn: 0.4 * F64(move.turn), pace, is_sweeping: move.is_sweeping }
    for _ in 0..100 {
      (known, from) = (journey.wader.soundings.size, journey.wader.position)
      _ = journey.tick(0.02, orders)
      if journey.wader.soundings.size == known { continue }
      touched = [from, journey.wader.position, journey.trunk_tip()]
      for square in journey.wader.soundings.keys()[known..] {
        expect touched.any(point => (point - square.center()).length() < 1.15)
      }
    }
  }
}
