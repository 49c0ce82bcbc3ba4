import ./depth { Rise, depth_over, is_too_deep }
import ./grid { Column, Row, square_at }
import ./surface { landing_meters }

// Floods outward from the home bank, over every square that she'd agree to step on.
fn can_be_waded(river: River, rise: Rise) -> Bool {
  goal = square_at(Vector { x: river.surface.width() }).column
  var seen = Set<Square>(), waiting: List<Square> = [Square { column: 0, row: 0 }]
  while waiting.pop() is some(square) {
    if square.column == goal { return true }
    for (across, down) in [(-1, 0), (0, 1), (0, -1), (1, 0)] {
      column = Column.of(square.column + across) else continue
      row = Row.of(square.row + down) else continue
      next = Square { column, row }
      if seen.has(next) or is_too_deep(depth_over(river.bed.level(next), rise)) { continue }
      seen.add(next)
      waiting.push(next)
    }
  }

  false
}

test "every river has a ford, even in flood" (village: Village, number: RiverNumber) {
  expect can_be_waded(River(village, number), village.rise)
}

test "every channel has water that's too deep" (village: Village, number: RiverNumber) {
  river = River(village, number)
  for channel in river.surface.channels {
    column = square_at(Vector { x: channel.middle }).column
    levels = List.filled_by(row_count, row => river.bed.level(Square { column, row }))
    expect levels.count(level => level > wading_limit) >= 3
  }
}

test "both landings stay dry in flood" (village: Village, number: RiverNumber) {
  river = River(village, number)
  for x in [landing_meters, river.surface.width() - landing_meters] {
    column = square_at(Vector { x }).column
    for row in 0..row_count {
      expect depth_over(river.bed.level(Square { column, row }), village.rise) == 0
    }
  }
}

test "a river's number decides its bed" {
  expect River(:bogoli, 7) == River(:bogoli, 7)
  expect River(:bogoli, 7).bed != River(:bogoli, 8).bed
  expect River(:bogoli, 7).bed != River(:kadamguri, 7).bed
}
