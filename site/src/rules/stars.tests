import ./depth { Level }
import ./fixtures { advance_a_tenth, earned, over_made_up_bed, run, walk_across }
import ./journey { Orders }

// A journey to Amtola, which has 130 seconds of daylight and rises 0.3 m, over one deep column.
fn over_ditch(level: Level) -> Journey {
  over_made_up_bed(:amtola, square => if square.column == 18 { level } else { -10 })
}

// She goes home some way upstream of her old path, where she has felt nothing.
fn walk_home(edit journey: Journey) {
  journey.start_home()
  for _ in 0..2 { advance_a_tenth(edit journey, Orders { turn: 1.0 }) }
  _ = walk_across(edit journey)
}

test "stars come only on arrival" {
  var journey = over_ditch(15)
  expect earned(journey) == []
  _ = walk_across(edit journey)
  expect earned(journey) == [:delivered_dry]
  walk_home(edit journey)
  expect count_earned(journey) == 3
}

test "a box that's wet on the way home doesn't spoil the delivery" {
  var journey = over_ditch(16)
  _ = walk_across(edit journey)
  walk_home(edit journey)
  expect earned(journey) == [:delivered_dry, :before_dark]
}

test "a box that's wet on the way out is still wet at home" {
  var journey = over_ditch(19)
  _ = walk_across(edit journey)
  walk_home(edit journey)
  expect earned(journey) == [:before_dark]
}

test "dawdling costs the daylight's star" {
  var journey = over_ditch(15)
  _ = run(edit journey, 105, Orders {})
  _ = walk_across(edit journey)
  expect journey.daylight_left() > 0.0
  walk_home(edit journey)
  expect earned(journey) == [:delivered_dry, :home_dry]
}
