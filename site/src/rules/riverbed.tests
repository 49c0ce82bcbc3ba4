import fnv
import ./depth { Rise, depth_over, is_too_deep }
import ./grid { Column, Row, square_at }
import ./surface { landing_meters }
import ./village { last_river }

// Floods outward from the home bank, over every square that she'd agree to step on.
fn can_be_waded(river: River, rise: Rise) -> Bool {
  goal = square_at(Vector { x: river.surface.width() }).column
  var seen = Set<Square>(), waiting: List<Square> = [Square { column: 0, row: 0 }]
  while waiting.pop() is some(square) {
    if square.column == goal { return true }
    for (across, down) in [(-1, 0), (0, 1), (0, -1), (1, 0)] {
      column = Column.of(square.column + across) else continue
      row = Row.of(square.row + down) else continue
      next = Square { column, row }
      if seen.has(next) or is_too_deep(depth_over(river.bed.level(next), rise)) { continue }
      seen.add(next)
      waiting.push(next)
    }
  }

  false
}

test "every river has a ford, even in flood" (village: Village, number: RiverNumber) {
  expect can_be_waded(River(village, number), village.rise)
}

test "every channel has water that's too deep" (village: Village, number: RiverNumber) {
  river = River(village, number)
  for channel in river.surface.channels {
    column = square_at(Vector { x: channel.middle }).column
    levels = List.filled_by(row_count, row => river.bed.level(Square { column, row }))
    expect levels.count(level => level > wading_limit) >= 3
  }
}

test "both landings stay dry in flood" (village: Village, number: RiverNumber) {
  river = River(village, number)
  for x in [landing_meters, river.surface.width() - landing_meters] {
    column = square_at(Vector { x }).column
    for row in 0..row_count {
      expect depth_over(river.bed.level(Square { column, row }), village.rise) == 0
    }
  }
}

test "a river's number decides its bed" {
  expect River(:bogoli, 7) == River(:bogoli, 7)
  expect River(:bogoli, 7).bed != River(:bogoli, 8).bed
  expect River(:bogoli, 7).bed != River(:kadamguri, 7).bed
}

// A hash of the shores and the bed of all of a village's rivers, in the order of their numbers.
fn fingerprint(village: Village) -> u64 {
  var hash = fnv.hash_64([])
  for number in 1..=last_river {
    river = River(village, number)
    var bytes = river.bed.levels.map(level => u8.wrap(level))
    for channel in river.surface.channels {
      for value in [channel.middle, channel.bend, channel.left_ripple, channel.right_ripple] {
        bytes.put_le64(value.bits())
      }
    }

    hash = fnv.hash_64(bytes, earlier: hash)
  }

  hash
}

// If this fails, links that players have already shared would lead to other rivers.
test "every link still gives the river that it always has" {
  set_time_limit(3m)
  (village, expected) = each(
    (Village.amtola, "1b2f3b7454d181c0"),
    (Village.bogoli, "c1430a9071e68aeb"),
    (Village.kadamguri, "2f696c868ccfd584"),
    (Village.meghpara, "c69e6339f5f4a9a4"),
  )

  expect fingerprint(village).hex(16) == expected
}
