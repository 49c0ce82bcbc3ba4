#!/usr/bin/env python3
"""No pinch leaves a crossing stuck zoomed in. A page test can't tell, since its zoom never lasts."""
import json
import sys

sys.dont_write_bytecode = True
from support.chromium import Tab, becomes_true

RIVER = "?village=amtola&river=106"
CONTROLS = ["[role=timer]", "[aria-label=Mute]", "[aria-label=Pause]"]
CROSSING = "main:not(:has(dialog)) .hud"
CHART = ".chart canvas"
PRIMARY = ":is(dialog, .menu) .primary"


def zoom(tab):
    return tab.evaluate("visualViewport.scale")


def place_of(tab, selector):
    """An element's left, top, right and bottom, as shares of what's on the screen."""
    return tab.evaluate(f"""(() => {{
        const box = document.querySelector({json.dumps(selector)}).getBoundingClientRect()
        const view = visualViewport
        const x = it => (it - view.offsetLeft) / view.width, y = it => (it - view.offsetTop) / view.height
        return [x(box.left), y(box.top), x(box.right), y(box.bottom)]
    }})()""")


def middle_of(tab, selector):
    """The middle of the part of an element that's on the screen."""
    left, top, right, bottom = (min(max(share, 0), 1) for share in place_of(tab, selector))
    assert left < right and top < bottom, f"{selector} is off the screen"
    width, height = tab.size
    return (left + right) / 2 * width, (top + bottom) / 2 * height


def touch(tab, kind, *points):
    """The points are on the glass, and Chromium takes them in the page's zoomed pixels."""
    scale = zoom(tab)
    fingers = [{"id": i, "x": x / scale, "y": y / scale} for i, (x, y) in enumerate(points)]
    tab.call("Input.dispatchTouchEvent", type=kind, touchPoints=fingers)


def tap(tab, selector, bringing):
    tab.evaluate(f"document.querySelector({json.dumps(selector)}).scrollIntoView({{block: 'nearest'}})")
    tab.draw_frames()
    touch(tab, "touchStart", middle_of(tab, selector))
    touch(tab, "touchEnd")
    tab.wait_for(bringing)


def move_fingers(tab, selector, start, end):
    """Two fingers go from `start` to `end` pixels on each side of an element's middle."""
    x, y = middle_of(tab, selector)
    for step in range(13):
        gap = start + (end - start) * step / 12
        touch(tab, "touchMove" if step else "touchStart", (x - gap, y), (x + gap, y))
        tab.draw_frames(1)
    touch(tab, "touchEnd")
    tab.draw_frames()


def spread(tab, selector):
    move_fingers(tab, selector, 50, 110)
    assert zoom(tab) > 1.3, f"{selector} can't be magnified"


def expect_controls(tab, after):
    is_whole = lambda: all(0 <= share <= 1 for it in CONTROLS for share in place_of(tab, it))
    assert becomes_true(10, is_whole), f"after {after}, the crossing is zoomed to {zoom(tab)}"
    tap(tab, "[aria-label=Pause]", "[aria-label=Paused]")


with Tab(RIVER, 360, 640, has_touch=True, is_phone=True) as tab:
    spread(tab, ".menu hgroup")
    tap(tab, PRIMARY, ".hud")
    expect_controls(tab, "a spread on the menu")

    spread(tab, "dialog canvas")
    tap(tab, PRIMARY, CROSSING)
    expect_controls(tab, "a spread on the pause")

    # The chart zooms by itself, and leaves the page alone. Its notes are part of the page.
    tab.press("c")
    tab.wait_for(CHART)
    left, _, right, _ = place_of(tab, CHART)
    move_fingers(tab, ".frame", 50, 110)
    assert place_of(tab, CHART)[2] - place_of(tab, CHART)[0] > 1.5 * (right - left)
    assert zoom(tab) == 1
    spread(tab, ".notes")
    tap(tab, PRIMARY, "[aria-label=Paused]")
    tap(tab, PRIMARY, CROSSING)
    expect_controls(tab, "a spread on the chart's notes")

    tap(tab, PRIMARY, CROSSING)
    tab.send_key("keyDown", "ArrowUp")
    tab.wait_for("[aria-label=Report]")
    tab.send_key("keyUp", "ArrowUp")
    tab.evaluate("document.querySelector('dialog canvas').scrollIntoView({block: 'center'})")
    spread(tab, "dialog canvas")
    tap(tab, PRIMARY, CROSSING)
    expect_controls(tab, "a spread on the report")

# A laptop with a touch screen doesn't let a page set its zoom, so there it takes a pinch.
with Tab(RIVER, 640, 640, has_touch=True) as tab:
    spread(tab, ".menu hgroup")
    tap(tab, PRIMARY, CROSSING)
    move_fingers(tab, ".scene", 120, 30)
    expect_controls(tab, "a pinch on the river")

    # At its usual size, two fingers on the river are only for leading her.
    tap(tab, PRIMARY, CROSSING)
    move_fingers(tab, ".scene", 50, 110)
    expect_controls(tab, "a spread on the river")
