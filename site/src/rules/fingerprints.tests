// Hashes of how the game plays, which fail on any change to where she goes or what she earns. The
// rivers themselves have theirs in riverbed.tests.
import fnv
import random
import ./fixtures { careless_orders, conditions, earned, run }
import ./journey { Journey, Orders }
import ./load { wet_numbers }
import ./riverbed { River }
import ./village { Village }

// A line for each second of a careless crossing, with all that happened in it and how things stood.
fn log_crossing(edit journey: Journey, edit rng: random.Rng) -> Text {
  var log = ""
  for _ in 0..120 {
    if not journey.is_under_way() { break }
    orders = careless_orders(journey, edit rng)
    for _ in 0..50 {
      for event in journey.tick(0.02, orders) {
        log.add(match event {
          :sounded(square) => "sounded {square.column} {square.row}, "
          :refused(square) => "refused {square.column} {square.row}, "
          :soaked => "soaked, "
          :washed_out => "washed out, "
          :arrived => "arrived, "
        })
      }
    }

    place = journey.wader.position
    log.add("{place.x.to_fixed(2)} {place.y.to_fixed(2)} {journey.seconds.to_fixed(2)} ")
    log.add("{journey.wader.soundings.size} {wet_numbers(journey.boxes()).size}\n")
  }

  reports = [journey.at_village, journey.at_home].map(boxes => "{wet_numbers(boxes).size}")
  won = earned(journey).map(star => star.name)
  log + "{reports.join(" ")} {won.join(" ")}\n"
}

test "with the usual lashing, the same orders give the same journey, boxes, time and stars" {
  set_time_limit(2m)
  hashes = Village.all.map(village => {
    var hash = fnv.hash_64([])
    for number in 1..=40 {
      var journey = Journey(River(village, number)), rng = random.new(number)
      hash = fnv.hash_64(log_crossing(edit journey, edit rng), earlier: hash)
      journey.start_home()
      hash = fnv.hash_64(log_crossing(edit journey, edit rng), earlier: hash)
    }

    hash.hex(16)
  })

  expect hashes == ["2eb1afa8eb7715de", "40eebd15fa943883", "2ea6b2c317fa6aaa", "4f2c117cf526f878"]
}

test "a player who stops, starts and backs up gets the same path, map, boxes and time as ever" {
  set_time_limit(2m)
  hashes = Village.all.map(village => {
    var hash = fnv.hash_64([])
    for number in 1..=20 {
      var journey = Journey(River(village, number)), rng = random.new(number)
      for _ in 0..120 {
        turn = 0.6 * (rng.float() - 0.5) - 0.4 * journey.heading
        pace = [1.0, 1.0, 1.0, 0.0, 0.0, -1.0][rng.below(6)]
        _ = run(edit journey, 1, Orders { turn, pace, is_sweeping: rng.below(3) > 0 })
        (place, felt) = (journey.wader.position, journey.wader.soundings.size)
        state = "{place.x.to_fixed(4)} {place.y.to_fixed(4)} {felt} {journey.seconds.to_fixed(2)}"
        hash = fnv.hash_64(state + conditions(journey.boxes()), earlier: hash)
      }
    }

    hash.hex(16)
  })

  expect hashes == ["3bb6662bbf87f198", "c208ab93276454dc", "7335cc3968c6d715", "7f09a12faa6e34da"]
}
