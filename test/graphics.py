#!/usr/bin/env python3
"""Restarts the browser's graphics under the built site, whose pictures have to come back as they were.

A page test can't restart them.
"""
import time

from game_tab import open_game

# Each frame lasts a tenth of a second until the game's clock shows `until`, and then no time at all,
# so that nothing moves. A picture is read from a copy, since reading it could take it off the GPU.
SETUP = """
let now = 0
window.until = ''
const requestFrame = requestAnimationFrame
const isRunning = () => document.querySelector('#time')?.textContent < until
window.heldFrames = null
window.requestAnimationFrame = draw => {
  const frame = () => draw(now += isRunning() ? 100 : 0)
  return heldFrames ? heldFrames.push(frame) : requestFrame(frame)
}
const canvases = () => [...document.querySelectorAll('canvas')]
window.restored = new Set()
addEventListener('contextrestored', event => restored.add(event.target), true)

function pixelsOf(canvas) {
  const pen = new OffscreenCanvas(canvas.width, canvas.height).getContext('2d', { willReadFrequently: true })
  pen.drawImage(canvas, 0, 0)
  return pen.getImageData(0, 0, canvas.width, canvas.height).data
}

// An edge may be smoothed a little differently when it's painted again.
function changedShare(canvas, before) {
  return pixelsOf(canvas).filter((value, i) => Math.abs(value - before[i]) > 48).length / before.length
}
"""


def draw(tab):
    for _ in range(2):
        tab.evaluate("window.isDrawn = false; requestAnimationFrame(() => isDrawn = true)")
        tab.wait_for("isDrawn")


def roll(tab, until, meanwhile=lambda tab: None):
    tab.key("keyDown", "ArrowRight")
    tab.evaluate(f"until = '{until}'")
    meanwhile(tab)
    tab.wait_for("!isRunning()")
    tab.key("keyUp", "ArrowRight")


def remember(tab):
    tab.wait_for("document.getAnimations().length == 0")
    draw(tab)
    tab.evaluate("words = document.body.innerText; before = canvases().map(pixelsOf); null")
    assert tab.evaluate("before.every(pixels => pixels.some(value => value > 200))")


def restart_graphics(tab):
    tab.evaluate("restored.clear()")
    tab.call("Browser.crashGpuProcess")


def wait_for_graphics(tab):
    tab.wait_for("canvases().every(canvas => restored.has(canvas))")


def expect_as_remembered(tab):
    wait_for_graphics(tab)
    time.sleep(0.9)
    draw(tab)
    changed = tab.evaluate("canvases().map((canvas, i) => changedShare(canvas, before[i]))")
    assert max(changed) < 0.0001, f"{changed=}"
    assert tab.evaluate("document.body.innerText == words")


def pause(tab):
    roll(tab, "0:02.0")
    tab.press("Escape")
    tab.wait_for("document.querySelector('dialog.menu')?.open")


def finish(tab):
    tab.resize(200, 200)
    roll(tab, "0:20.0")
    tab.resize(800, 600)
    tab.wait_for("document.querySelector('dialog.finish')?.open")


def choice(tab):
    pause(tab)
    tab.click('[aria-label^="The Parting"]')
    tab.wait_for("document.querySelector('dialog.choice')?.open")


def enter(tab):
    tab.resize(800, 600)
    tab.click("button.primary")
    tab.wait_for("!document.querySelector('dialog')")


# This looks at whatever canvases each screen has. The second restart comes while the page gets no
# frames, as in a hidden tab, so it never sees the graphics gone.
for open_screen in [pause, choice, finish]:
    with open_game(SETUP) as tab:
        enter(tab)
        open_screen(tab)
        remember(tab)
        restart_graphics(tab)
        expect_as_remembered(tab)

        tab.evaluate("heldFrames = []")
        tab.wait_for("heldFrames.length > 0")
        restart_graphics(tab)
        wait_for_graphics(tab)
        tab.evaluate("heldFrames.forEach(frame => requestFrame(frame)); heldFrames = null")
        expect_as_remembered(tab)

# A stone that rolls on through the restart ends in the same picture as one that had none.
with open_game(SETUP) as tab:
    enter(tab)
    roll(tab, "0:04.0")
    remember(tab)
    tab.evaluate("until = ''")
    tab.press("KeyR", key="r")
    draw(tab)
    roll(tab, "0:02.0")
    roll(tab, "0:04.0", meanwhile=restart_graphics)
    expect_as_remembered(tab)
