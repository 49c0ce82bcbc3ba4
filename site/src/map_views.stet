// Her map, its legend and the list of channels, which the corner map and the dialogs share.
import browser
import ./drawing/brush { Pen }
import ./drawing/map
import ./drawing/soundings { Band, flood_mark_color, way_color }
import ./game
import ./rules/depth { Rise, in_meters }
import ./words

pub view RiverMap() {
  <figure class="river-map" style.--meters-across={map.meters_across(game.journey.surface)}>
    <canvas
      role="img"
      aria-label="The squares that she has felt"
      on.mount={await brush.paint_while_shown(element, pen => await animate_map(pen))}
    ></canvas>
    <figcaption><Legend rise={game.journey.wader.rise}/></figcaption>
  </figure>
}

fn animate_map(pen: Pen) {
  loop {
    // It's drawn at twice the size that it's shown, which is sharp on any screen.
    map.draw(pen, game.journey, game.known_ways, 2.0 * F64(max(pen.canvas.client_width, 120)))
    await sleep(100ms)
  }
}

pub view Legend(rise: Rise) {
  <ul class="legend">
    for band in Band.all {
      <li><i style.background-color={band.color}></i>{band.meaning}</li>
    }
    if not game.journey.has_started_home() {
      <li><i class="flood-mark" style.color={flood_mark_color}></i>"Drowns in flood"</li>
    }
    <li><i class="way" style.color={way_color}></i>"Known way"</li>
  </ul>
  if rise > 0 {
    <p>"Depths include the {in_meters(rise)} m rise."</p>
  }
}

pub view Channels() {
  <ul class="channels">
    for channel, way in game.known_ways key channel {
      <li class.known={way is not none}>{words.way_over(channel, way)}</li>
    }
  </ul>
}
