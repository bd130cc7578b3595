#!/usr/bin/env python3
"""Restarts the browser's graphics under the built site, whose pictures have to come back as they were.

A page test can't restart them.
"""
import time

from game_tab import STOPPABLE_CLOCK, choice, enter, finish, open_game, pause, roll

# While `heldFrames` is a list, the page gets no frames. A picture is read from a copy, since reading it
# could take it off the GPU.
SETUP = STOPPABLE_CLOCK + """
window.heldFrames = null
const giveFrame = requestAnimationFrame
window.requestAnimationFrame = draw => heldFrames ? heldFrames.push(draw) : giveFrame(draw)
const canvases = () => [...document.querySelectorAll('canvas')]
window.restored = new Set()
addEventListener('contextrestored', event => restored.add(event.target), true)

function pixelsOf(canvas) {
  const pen = new OffscreenCanvas(canvas.width, canvas.height).getContext('2d', { willReadFrequently: true })
  pen.drawImage(canvas, 0, 0)
  return pen.getImageData(0, 0, canvas.width, canvas.height).data
}

// An edge may be smoothed a little differently when it's painted again.
function changedShare(canvas, before) {
  return pixelsOf(canvas).filter((value, i) => Math.abs(value - before[i]) > 48).length / before.length
}
"""


def draw_twice(tab):
    tab.draw()
    tab.draw()


def remember(tab):
    tab.wait_for("document.getAnimations().length == 0")
    draw_twice(tab)
    tab.evaluate("words = document.body.innerText; before = canvases().map(pixelsOf); null")
    assert tab.evaluate("before.every(pixels => pixels.some(value => value > 200))")


def restart_graphics(tab):
    tab.evaluate("restored.clear()")
    tab.call("Browser.crashGpuProcess")


def wait_for_graphics(tab):
    tab.wait_for("canvases().every(canvas => restored.has(canvas))")


def expect_as_remembered(tab):
    wait_for_graphics(tab)
    time.sleep(0.9)
    draw_twice(tab)
    changed = tab.evaluate("canvases().map((canvas, i) => changedShare(canvas, before[i]))")
    assert max(changed) < 0.0001, f"{changed=}"
    assert tab.evaluate("document.body.innerText == words")


# This looks at whatever canvases each screen has. The second restart comes while the page gets no
# frames, as in a hidden tab, so it never sees the graphics gone.
for open_screen in [pause, choice, finish]:
    with open_game(SETUP) as tab:
        tab.resize(800, 600)
        enter(tab)
        roll(tab, "0:02.0")
        open_screen(tab)
        remember(tab)
        restart_graphics(tab)
        expect_as_remembered(tab)

        tab.evaluate("heldFrames = []")
        tab.wait_for("heldFrames.length > 0")
        restart_graphics(tab)
        wait_for_graphics(tab)
        tab.evaluate("heldFrames.forEach(giveFrame); heldFrames = null")
        expect_as_remembered(tab)

# A stone that rolls on through the restart ends in the same picture as one that had none.
with open_game(SETUP) as tab:
    tab.resize(800, 600)
    enter(tab)
    roll(tab, "0:04.0")
    remember(tab)
    tab.evaluate("until = ''")
    tab.press("KeyR", key="r")
    draw_twice(tab)
    roll(tab, "0:02.0")
    roll(tab, "0:04.0", meanwhile=restart_graphics)
    expect_as_remembered(tab)
