// The two panels that a player reads while she wades: her load, and the map.
import browser
import ./drawing/brush { Pen }
import ./drawing/gauge
import ./drawing/map
import ./drawing/soundings { Band, flood_mark_color, way_color }
import ./game
import ./rules/depth { Rise, in_meters }
import ./rules/footing
import ./rules/load
import ./scenery_clock { scenery_time }
import ./words

pub view LoadPanel() {
  live depth = game.journey.wader.depth()
  live sliding = game.journey.sliding_speed()
  live dry_count = load.box_count - load.wet_count(game.journey.watermark())

  <section class="panel load" aria-label="Her load">
    <canvas
      role="img"
      aria-label="The water against her side"
      on.mount={await animate_gauge(element)}
    ></canvas>
    <dl>
      <div><dt>"Depth"</dt><dd>"{in_meters(@depth)} m"</dd></div>
      <div><dt>"Weight on feet"</dt><dd>"{footing.weight_on_feet(@depth)}%"</dd></div>
      <div class.alarm={@sliding >= footing.worrying_slide}>
        <dt>"Sliding"</dt><dd>"{@sliding.to_fixed(1)} m/s"</dd>
      </div>
      <div class.alarm={@dry_count < load.box_count}>
        <dt>"Dry boxes"</dt><dd>"{@dry_count} of {load.box_count}"</dd>
      </div>
    </dl>
  </section>
}

fn animate_gauge(canvas: HTMLCanvasElement) {
  pen = canvas.get_context("2d") else return
  loop {
    now = await Window.next_frame()
    gauge.draw(pen, game.journey, game.effects, scenery_time(now))
  }
}

pub view MapPanel() {
  <section class="panel corner-map" aria-label="Her map"><RiverMap/></section>
}

pub view RiverMap() {
  <figure class="river-map" style.--meters-across={map.meters_across(game.journey.surface)}>
    <canvas
      role="img"
      aria-label="The squares that she has felt"
      on.mount={await brush.paint_while_shown(element, pen => await animate_map(pen))}
    ></canvas>
    <figcaption><Legend rise={game.journey.wader.rise}/></figcaption>
  </figure>
}

pub view Legend(rise: Rise) {
  <ul class="legend">
    for band in Band.all {
      <li><i style.background-color={band.color}></i>{band.meaning}</li>
    }
    if game.journey.stage is :outward | :at_village {
      <li><i class="flood-mark" style.color={flood_mark_color}></i>"Drowns in flood"</li>
    }
    <li><i class="way" style.color={way_color}></i>"Known way"</li>
  </ul>
  if rise > 0 {
    <p>"Depths include the {in_meters(rise)} m rise."</p>
  }
}

fn animate_map(pen: Pen) {
  loop {
    // It's drawn at twice the size that it's shown, which is sharp on any screen.
    map.draw(pen, game.journey, game.known_ways, 2.0 * F64(max(pen.canvas.client_width, 120)))
    await sleep(100ms)
  }
}

pub view Channels() {
  <ul class="channels">
    for channel, way in game.known_ways key channel {
      <li class.known={way is not none}>{words.way_over(channel, way)}</li>
    }
  </ul>
}
