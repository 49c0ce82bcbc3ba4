import fnv
import ./depth { Rise, depth_over, is_too_deep }
import ./fixtures { advance_a_tenth }
import ./footing
import ./grid { Column, Row, square_at }
import ./journey { Journey, Orders }
import ./stars
import ./surface { landing_meters }
import ./vector { turn_between }
import ./village { last_river }

// The numbers of a village's rivers that break a rule. It tries every one that a player can choose.
fn rivers_breaking(village: Village, rule: fn(River, Layout) -> Bool) -> List<Int> {
  List
    .filled_by(last_river, index => index + 1)
    .filter(number => not rule(River(village, number), Layout(village, number)))
}

fn is_wadable(river: River, square: Square, rise: Rise) -> Bool {
  not is_too_deep(depth_over(river.bed.level(square), rise))
}

// Whether open squares lead, side by side, from one distance across the river to a farther one.
fn has_way(from: F64, to: F64, is_open: fn(Square) -> Bool) -> Bool {
  (first, goal) = (square_at(Vector { x: from }).column, square_at(Vector { x: to }).column)
  var seen = Set<Square>(), waiting: List<Square> = [Square { column: first, row: 0 }]
  while waiting.pop() is some(square) {
    if square.column == goal { return true }
    for (across, down) in [(-1, 0), (0, 1), (0, -1), (1, 0)] {
      column = Column.of(square.column + across) else continue
      row = Row.of(square.row + down) else continue
      next = Square { column, row }
      if column < first or seen.has(next) or not is_open(next) { continue }
      seen.add(next)
      waiting.push(next)
    }
  }

  false
}

// Whether she can wade a channel, from dry land to dry land, within these meters of a ridge's line.
fn can_follow(river: River, channel: Channel, ridge: Ridge, meters: F64, rise: Rise) -> Bool {
  has_way(channel.middle - 15.0, channel.middle + 15.0, square => {
    point = square.center()
    is_ashore = not (channel.left_shore(point.y) < point.x < channel.right_shore(point.y))
    is_by_ridge = [0, 1, 2].any(i => {
      point.distance_to_line(ridge.path[i], ridge.path[i + 1]) <= meters
    })

    (is_ashore or is_by_ridge) and is_wadable(river, square, rise)
  })
}

test "every river has a ford, even in flood" {
  set_time_limit(3m)
  village = each(Village.all)
  impassable = rivers_breaking(village, (river, _) => {
    has_way(0.0, river.surface.width(), square => is_wadable(river, square, village.rise))
  })

  expect impassable == []
}

// The line of each ford in turn, joined along the middle of the banks and the sandbars.
fn way_over(layout: Layout) -> List<Vector> {
  var way = List<Vector>()
  for i, channel in layout.surface.channels {
    ford = layout.crossings[i].ford.path
    way.push(Vector { x: channel.middle - 15.5, y: ford[0].y })
    way.extend(ford)
    way.push(Vector { x: channel.middle + 15.5, y: ford[ford.size - 1].y })
  }

  way
}

// Steers her along a line by the keys, ten times a second, and angles her against her slide.
fn steer_along(edit journey: Journey, line: [Vector]) {
  for i in 1..line.size {
    (from, to) = (line[i - 1], line[i])
    while journey.is_under_way() and journey.daylight_left() > 0.0 {
      left = (to - journey.wader.position).length()
      if left < 1.2 { break }
      aim = to + (from - to) * (max(left - 1.5, 0.0) / (from - to).length())
      course = aim - journey.wader.position
      stride = course * (footing.walking_speed(journey.wader.depth()) / course.length())
      turn = turn_between(journey.heading, (stride - Vector { y: journey.sliding_speed() }).angle())
      orders = Orders {
        turn: if turn.abs() < 0.1 { 0.0 } else { turn.sign() },
        pace: if turn.abs() < 1.2 { 1.0 } else { 0.0 },
      }

      advance_a_tenth(edit journey, orders)
    }
  }
}

// A row of shallow squares isn't enough, since the current could still sweep her off it.
test "a player who knows where the fords are can win all three stars on every river" {
  set_time_limit(15m)
  unwon = rivers_breaking(each(Village.all), (river, layout) => {
    var journey = Journey(river)
    way = way_over(layout)
    village = Vector { x: river.surface.width(), y: way[way.size - 1].y }
    steer_along(edit journey, [journey.wader.position] + way + [village])
    journey.start_home()
    steer_along(edit journey, [journey.wader.position] + way.reversed() + [Vector { y: way[0].y }])
    stars.count_earned(journey) == 3
  })

  expect unwon == []
}

// The way out keeps to the shortcut's top, and the way home may also try its slopes.
test "every channel has a shortcut that can be waded on the way out, and that the flood drowns" {
  set_time_limit(5m)
  village = each(Village.all)
  without = rivers_breaking(village, (river, layout) => {
    for i, channel in river.surface.channels {
      shortcut = layout.crossings[i].shortcut
      if not can_follow(river, channel, shortcut, 1.4, 0) { return false }
      if can_follow(river, channel, shortcut, 2.2, village.rise) { return false }
    }

    true
  })

  expect without == []
}

fn depths_down(river: River, x: F64, rise: Rise) -> List<Int> {
  column = square_at(Vector { x }).column
  List.filled_by(row_count, row => Int(depth_over(river.bed.level(Square { column, row }), rise)))
}

test "every channel has water that's too deep" {
  set_time_limit(3m)
  too_easy = rivers_breaking(each(Village.all), (river, _) => {
    river.surface.channels.all(channel => {
      depths_down(river, channel.middle, 0).count(depth => depth > wading_limit) >= 3
    })
  })

  expect too_easy == []
}

test "both landings of every river stay dry in flood" {
  set_time_limit(3m)
  village = each(Village.all)
  awash = rivers_breaking(village, (river, _) => {
    landings = [landing_meters, river.surface.width() - landing_meters]
    landings.all(x => depths_down(river, x, village.rise).max() == 0)
  })

  expect awash == []
}

test "a river's number decides its bed" {
  expect River(:bogoli, 7) == River(:bogoli, 7)
  expect River(:bogoli, 7).bed != River(:bogoli, 8).bed
  expect River(:bogoli, 7).bed != River(:kadamguri, 7).bed
}

// A hash of the shores and the bed of all of a village's rivers, in the order of their numbers.
fn fingerprint(village: Village) -> u64 {
  var hash = fnv.hash_64([])
  for number in 1..=last_river {
    river = River(village, number)
    var bytes = river.bed.levels.map(level => u8.wrap(level))
    for channel in river.surface.channels {
      for value in [channel.middle, channel.bend, channel.left_ripple, channel.right_ripple] {
        bytes.put_le64(value.bits())
      }
    }

    hash = fnv.hash_64(bytes, earlier: hash)
  }

  hash
}

// If this fails, links that players have already shared would lead to other rivers.
test "every link still gives the river that it always has" {
  set_time_limit(3m)
  (village, expected) = each(
    (Village.amtola, "1b2f3b7454d181c0"),
    (Village.bogoli, "c1430a9071e68aeb"),
    (Village.kadamguri, "2f696c868ccfd584"),
    (Village.meghpara, "c69e6339f5f4a9a4"),
  )

  expect fingerprint(village).hex(16) == expected
}
