// A pinch on another screen would leave the clock and the buttons off the crossing's. There are two
// ways back to the usual size, since not every browser lets a page set its zoom.
import browser
import ./game

// A phone zooms back out for this tag.
pub view ZoomReset() {
  if game.screen == :playing {
    <meta name="viewport" content="width=device-width, initial-scale=1, maximum-scale=1"/>
  }
}

// While this is true, the river takes a pinch, by `.scene.magnified` in style.css.
pub var is_magnified = false

task watch_zoom {
  viewport = window.visual_viewport else return
  loop {
    // A pinch can stop a hair short of the usual size.
    @is_magnified = viewport.scale > 1.01
    _ = await viewport.next_resize()
  }
}
