// The two panels that a player reads while she wades: her load, and the corner map.
import browser
import ./drawing/gauge
import ./game
import ./map_views { RiverMap }
import ./rules/depth { in_meters }
import ./rules/footing
import ./rules/load
import ./scenery_clock { scenery_time }

pub view LoadPanel() {
  live depth = game.journey.wader.depth()
  live sliding = game.journey.sliding_speed()
  live dry_count = load.box_count - load.wet_count(game.journey.watermark())

  <section class="panel load" aria-label="Her load">
    <canvas
      role="img"
      aria-label="The water against her side"
      on.mount={await animate_gauge(element)}
    ></canvas>
    <dl>
      <div><dt>"Depth"</dt><dd>"{in_meters(@depth)} m"</dd></div>
      <div><dt>"Weight on feet"</dt><dd>"{footing.weight_on_feet(@depth)}%"</dd></div>
      <div class.alarm={@sliding >= footing.worrying_slide}>
        <dt>"Sliding"</dt><dd>"{@sliding.to_fixed(1)} m/s"</dd>
      </div>
      <div class.alarm={@dry_count < load.box_count}>
        <dt>"Dry boxes"</dt><dd>"{@dry_count} of {load.box_count}"</dd>
      </div>
    </dl>
  </section>
}

fn animate_gauge(canvas: HTMLCanvasElement) {
  pen = canvas.get_context("2d") else return
  loop {
    now = await Window.next_frame()
    gauge.draw(pen, game.journey, game.effects, scenery_time(now))
  }
}

pub view MapPanel() {
  <section class="panel corner-map" aria-label="Her map"><RiverMap/></section>
}
