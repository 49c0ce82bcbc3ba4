// The chart, which is the map with its depths, large enough to read on a phone.
import browser
import extra/gestures { Motion }
import extra/zoomable { Zoomable }
import extra/zoomable/zoom { Extent, Zoom }
import widgets/dialog { AlertDialog }
import ./drawing/brush { Pen, at }
import ./drawing/map
import ./game
import ./map_views { Channels, Legend }
import ./rules/depth { Rise }
import ./rules/grid { reach_meters }

// At this many pixels to the meter, the depths are in 13 pixel type.
const readable_scale = 25.0

pub view Chart() {
  var is_in_flood = game.journey.stage != :outward
  var view_from = on_her()
  var frame = at(1.0, 1.0)

  live rise: Rise = if @is_in_flood { game.journey.surface.village.rise } else { 0 }
  live meters = at(map.meters_across(game.journey.surface), reach_meters)

  // The pixels to the meter at which the whole river fits the frame, which is a zoom of 1.
  live fitting_scale = min(@frame.x / @meters.x, @frame.y / @meters.y)
  live readable_zoom = max(readable_scale / @fitting_scale, 1.0)
  live most_zoom = 2.0 * @readable_zoom

  fn follow(motion: Motion) {
    picture = @meters * @fitting_scale
    @view_from.follow(motion, Extent(@frame.x, picture.x), Extent(@frame.y, picture.y), @most_zoom)
  }

  fn fit(element: HTMLElement) {
    @frame = at(F64(max(element.client_width, 1)), F64(max(element.client_height, 1)))
    @view_from = Zoom(scale: @readable_zoom, x: @view_from.x, y: @view_from.y)

    // A motion of nothing pulls the map's edges out to the frame's.
    follow(Motion { x: 0.0, y: 0.0 })
  }

  // A Zoomable hears keys only while it has the focus, and they have to work from the buttons too.
  fn press_key(event: KeyEvent) {
    if browser.event_of(event.handle)?.default_prevented == true { return }
    motion =
      gestures.key(KeyEvent { ..event, target_is_self: true }, @frame.x, @frame.y) else return
    event.prevent_default()
    follow(motion)
  }

  // It's drawn at twice the size that it opens at, which is sharp on any screen. That's a lot of
  // pixels, so it's drawn again only when the switch is moved.
  fn paint(pen: Pen) {
    loop {
      drawn = @rise
      map.draw_chart(pen, game.journey, game.known_ways, drawn, 2.0 * readable_scale * @meters.x)
      await until @rise != drawn
    }
  }

  <AlertDialog
    class="chart"
    aria-label="Chart"
    on.close={game.close_chart()}
    on.keydown={press_key(event)}
  >
    <header>
      <h2>"Chart"</h2>
      if not game.journey.has_started_home() {
        <FloodSwitch is_in_flood={edit @is_in_flood}/>
      }
      <button type="button" class="primary" autofocus on.click={game.close_chart()}>"Close"</button>
    </header>
    <div class="frame" on.mount={ResizeObserver(_ => fit(element)).observe(element)}>
      <Zoomable label="The river" fills zoom={edit @view_from} most={@most_zoom}>
        <canvas
          role="img"
          aria-label="The depths that she has felt"
          on.mount={await brush.paint_while_shown(element, pen => await paint(pen))}
        ></canvas>
      </Zoomable>
    </div>
    <div class="notes">
      <Channels/>
      <Legend rise={@rise}/>
      // This stands in for the legend's last line, so that the switch doesn't move the map.
      if @rise == 0 { <p>"Depths are at low water."</p> }
    </div>
  </AlertDialog>
}

fn on_her() -> Zoom {
  place = map.place_of(game.journey.surface, game.journey.wader.position)
  Zoom(x: place.x, y: place.y)
}

// These are buttons and not radios, which would take the arrow keys.
view FloodSwitch(edit is_in_flood: Bool) {
  <div class="segmented" role="group" aria-label="The river's height">
    <button type="button" aria-pressed={not @is_in_flood} on.click={@is_in_flood = false}>
      "Low water"
    </button>
    <button type="button" aria-pressed={@is_in_flood} on.click={@is_in_flood = true}>
      "In flood"
    </button>
  </div>
}
