// What her soundings say about the river that she'll meet on the way home.
import ./depth { is_too_deep }
import ./grid { Square }
import ./journey { Journey, homeward }
import ./load { Lashing }

// Whether a square has a flood mark.
pub fn drowns(journey: Journey, square: Square) -> Bool {
  claim result
    == (journey.stage is :outward | :at_village
      and journey.wader.soundings.get(square) is some(level)
      and level <= 18 < level + journey.surface.village.rise)

  now = journey.wader.charted_depth(square) else return false
  in_flood = journey.wader.charted_depth_at(square, journey.surface.village.rise) else return false
  not is_too_deep(now) and is_too_deep(in_flood)
}

// The marked squares are just those that she doesn't refuse at the village, and will once she has
// started for home, however the boxes are lashed.
pub proof fn no_refusal_is_a_surprise(at_village: Journey, lashing: Lashing, square: Square) {
  require at_village.stage == :at_village
  claim drowns(at_village, square)
    == (homeward(at_village, lashing).wader.knows_too_deep(square)
      and not at_village.wader.knows_too_deep(square))
}
