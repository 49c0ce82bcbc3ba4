import fnv
import random
import ./journey { Journey, Orders }
import ./riverbed { River }
import ./stars { Star }
import ./village { Village }

// A second's orders from a careless player, who weaves toward the far bank and sweeps now and then.
fn careless_orders(journey: Journey, edit rng: random.Rng) -> Orders {
  course = if journey.stage == :outward { 0.0 } else { 3.14 }
  turn = 0.4 * (course - journey.heading) + 0.6 * (rng.float() - 0.5)
  Orders { turn, pace: 1.0, is_sweeping: rng.below(6) == 0 }
}

// A line for each second of a careless crossing, with all that happened in it and how things stood.
fn log_crossing(edit journey: Journey, edit rng: random.Rng) -> Text {
  var log = ""
  for _ in 0..120 {
    if not journey.is_under_way() { break }
    orders = careless_orders(journey, edit rng)
    for _ in 0..50 {
      for event in journey.tick(0.02, orders) {
        log.add(match event {
          :sounded(square) => "sounded {square.column} {square.row}, "
          :refused(square) => "refused {square.column} {square.row}, "
          :soaked => "soaked, "
          :washed_out => "washed out, "
          :arrived => "arrived, "
        })
      }
    }

    place = journey.wader.position
    log.add("{place.x.to_fixed(2)} {place.y.to_fixed(2)} {journey.seconds.to_fixed(2)} ")
    log.add("{journey.wader.soundings.size} {wet_numbers(journey.boxes()).size}\n")
  }

  reports = [journey.at_village, journey.at_home].map(boxes => "{wet_numbers(boxes).size}")
  earned = Star.all.filter(star => stars.is_earned(star, journey)).map(star => star.name)
  log + "{reports.join(" ")} {earned.join(" ")}\n"
}

// These hashes were taken before the boxes could be lashed higher.
test "with the usual lashing, the same orders give the same journey, boxes, time and stars" {
  set_time_limit(2m)
  hashes = Village.all.map(village => {
    var hash = fnv.hash_64([])
    for number in 1..=40 {
      var journey = Journey(River(village, number)), rng = random.new(number)
      hash = fnv.hash_64(log_crossing(edit journey, edit rng), earlier: hash)
      journey.start_home()
      hash = fnv.hash_64(log_crossing(edit journey, edit rng), earlier: hash)
    }

    hash.hex(16)
  })

  expect hashes == ["2eb1afa8eb7715de", "40eebd15fa943883", "2ea6b2c317fa6aaa", "4f2c117cf526f878"]
}
