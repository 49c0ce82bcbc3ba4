// Where the camera would like to be. clearing.stet may then move it, to keep her in sight.
import ../rules/grid { reach_meters }
import ../rules/journey { Journey }
import ../rules/vector { Vector }
import ./brush { at }
import ./camera { Camera }

// The camera looks a little ahead of her, and leans toward the middle of the reach.
pub fn following(journey: Journey, screen: Vector) -> Camera {
  ahead = journey.wader.position + Vector.toward(journey.heading) * 2.5
  center = at(ahead.x, brush.blend(ahead.y, reach_meters / 2.0, 0.15))
  Camera { center, scale: max((screen.x * screen.y).sqrt() / 23.0, 26.0), screen }
}

// The menu covers the left of a wide screen, and the bottom of a narrow one.
pub fn beside_menu(screen: Vector) -> Camera {
  if screen.x < 760.0 {
    return Camera { center: at(14.0, 16.5 + screen.y * 0.36 / 24.0), scale: 24.0, screen }
  }

  scale = max((screen.x - 470.0) / 58.0, screen.y / 60.0)
  Camera { center: at((screen.x / 2.0 - 470.0) / scale, 14.5), scale, screen }
}
