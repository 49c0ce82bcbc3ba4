// All that one tick may do to her, for the claims in journey.stet. None of this is ever run.
// `stood` is where she was after her own stride, before the current moved her.
import ./grid { Square, is_on_grid, reach_meters, square_at }
import ./trunk { Trunk }
import ./vector { Vector }
import ./wader { Wader }

// Her own feet take her a short way, and into no square that she knows is too deep. Nor do they
// take her downstream to within 75 cm of one, from where the least slide would finish the step.
pub spec fn is_stride(wader: Wader, stood: Vector) -> Bool {
  is_within_stride(wader.position, stood)
    and (stood.y <= wader.position.y or has_room_to_slide(wader, stood))
    and every square in [corner_of(wader.position, stood), square_at(stood)] {
      square == wader.square or not wader.knows_too_deep(square)
    }
}

spec fn has_room_to_slide(wader: Wader, stood: Vector) -> Bool {
  below = square_at(Vector { x: stood.x, y: stood.y + 0.75 })
  below == wader.square or not wader.knows_too_deep(below)
}

pub spec fn is_within_stride(from: Vector, to: Vector) -> Bool {
  (to.x - from.x).abs() <= 0.06 and (to.y - from.y).abs() <= 0.06
}

// The square that she's in halfway through a stride, which is taken across and then along.
pub spec fn corner_of(from: Vector, to: Vector) -> Square {
  square_at(Vector { x: to.x, y: from.y })
}

// The current takes her straight downstream by 5 cm at most, and not at all in under 1.2 m of
// water.
pub spec fn is_slide(wader: Wader, stood: Vector, to: Vector) -> Bool {
  identical(to.x, stood.x)
    and if slips_at(wader, stood) { 0.0 <= to.y - stood.y <= 0.05 } else { to.y == stood.y }
}

// The rapids can take her only if she's slipping at their very edge.
pub spec fn is_at_rapids(wader: Wader, stood: Vector) -> Bool {
  slips_at(wader, stood) and stood.y >= reach_meters - 0.05
}

spec fn slips_at(wader: Wader, point: Vector) -> Bool { wader.true_depth(square_at(point)) >= 12 }

// Just the squares that she has set foot in have had their chance to wet the load.
pub spec fn has_waded(before: Wader, stood: Vector, after: Wader) -> Bool {
  corner = corner_of(before.position, stood)
  on_stride = max(before.true_depth(corner), before.true_depth(square_at(stood)))
  after.deepest == max(max(before.deepest, on_stride), before.true_depth(after.square))
}

// The map has the square that she ends up in and the one that her trunk touched. All else that's
// new on it was under her feet during her stride.
pub spec fn has_charted(before: Wader, stood: Vector, after: Wader, touched: Square?) -> Bool {
  every square: Square {
    if square == after.square or square == touched {
      after.soundings.has(square)
    } else if square != corner_of(before.position, stood) and square != square_at(stood) {
      after.soundings.has(square) == before.soundings.has(square)
    }
  }
}

// The square under the tip of her trunk, if that's on the bed.
pub spec fn touched_by(trunk: Trunk, position: Vector, heading: F64) -> Square? {
  tip = position + trunk.tip(heading)
  if trunk.is_on_bed() and is_on_grid(tip) { square_at(tip) } else { none }
}

// A stride and a slide skip no square, and only the slide can end in one that she'd refuse.
pub proof fn moves_safely(wader: Wader, stood: Vector, to: Vector) {
  spec end = square_at(to)

  require is_on_grid(wader.position) and is_stride(wader, stood) and is_slide(wader, stood, to)

  claim end.touches(wader.square)
  claim if wader.knows_too_deep(end) { end == wader.square or end.row == wader.square.row + 1 }

  proof grid.near_points_touch(to, wader.position)
  proof grid.near_points_touch(stood, wader.position)
  proof grid.rows_run_downstream(stood, to)
}
