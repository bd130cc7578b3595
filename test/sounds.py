#!/usr/bin/env python3
"""Listens to the built site in Chromium, which keeps a page silent until someone has pressed it.

A page test can't hear anything, and doesn't apply that rule.
"""
import itertools

from game_tab import QUICK_WINDOW, STOPPABLE_CLOCK, enter, open_game, roll, stone_place

# This taps whatever goes to the speakers, and adds "chime" or "noise" to `heard` once that isn't
# silence. A chime is whatever comes from an oscillator.
EAR = """
window.heard = new Set()
const connect = AudioNode.prototype.connect
AudioNode.prototype.connect = function (target) {
  target.isChime = this.isChime || this instanceof OscillatorNode
  if (target instanceof AudioDestinationNode) {
    const tap = connect.call(this, new AnalyserNode(this.context, { fftSize: 32768 }))
    const samples = new Float32Array(tap.fftSize)
    setInterval(() => {
      tap.getFloatTimeDomainData(samples)
      if (samples.some(sample => Math.abs(sample) > 0.001)) heard.add(this.isChime ? "chime" : "noise")
    }, 100)
  }
  return connect.call(this, target)
}
"""

# Only a chime has notes.
NOTE_COUNTER = """
window.notes = 0
const start = OscillatorNode.prototype.start
OscillatorNode.prototype.start = function (when) { notes += 1; start.call(this, when) }
"""


def escape(tab):
    tab.press("Escape")
    tab.wait_for("!document.querySelector('dialog')")


MENU_EXITS = {"Play": enter, "a cavern": lambda tab: enter(tab, "First Scratch"), "Escape": escape}

TURNS = {
    "a key": lambda tab: tab.key("keyDown", "ArrowRight"),
    "a button": lambda tab: tab.mouse("mousePressed", ".turn:last-child"),
}


def listen(tab, sound, seconds):
    """All that's heard until that sound is, or until the game's clock shows so many seconds."""
    clock = "document.querySelector('#time').textContent"
    tab.wait_for(f"heard.has('{sound}') || {clock} >= '0:{seconds:02}'")
    return tab.evaluate("[...heard].sort()")


def mute_if(tab, is_muted):
    if is_muted:
        tab.click_label("Mute")


for menu_exit, turn, is_muted in itertools.product(MENU_EXITS, TURNS, [False, True]):
    with open_game(EAR) as tab:
        MENU_EXITS[menu_exit](tab)
        mute_if(tab, is_muted)
        TURNS[turn](tab)

        # This is before the first glowworm, so only the carving can be heard.
        heard = listen(tab, "noise", 2)
        assert heard == ([] if is_muted else ["noise"]), f"{menu_exit=}, {turn=}, {is_muted=}"

# run.tests checks what the stone meets in these two runs.
for is_muted in [False, True]:
    with open_game(EAR) as tab:
        enter(tab)
        mute_if(tab, is_muted)
        tab.key("keyDown", "ArrowRight")
        heard = listen(tab, "chime", 4)
        assert tab.evaluate("document.querySelector('#found').textContent") == "1 of 3"
        assert heard == ([] if is_muted else ["chime", "noise"]), f"a glowworm: {heard=}, {is_muted=}"

    with open_game(EAR) as tab:
        enter(tab, "The Long Jump")
        mute_if(tab, is_muted)
        tab.key("keyDown", "ArrowRight")
        heard = listen(tab, "noise", 2)
        assert heard == ([] if is_muted else ["noise"]), f"grinding: {heard=}, {is_muted=}"

# A glowworm that's passed again, after taking back, doesn't chime again.
with open_game(STOPPABLE_CLOCK + NOTE_COUNTER) as tab:
    enter(tab, "The Assay", "Quartz")
    tab.resize(*QUICK_WINDOW)
    roll(tab, "0:10.0", "ArrowLeft")
    on_lip = stone_place(tab)
    roll(tab, "0:12.0", "ArrowLeft")
    assert tab.evaluate("notes") == 2
    tab.press("KeyZ", key="z")
    roll(tab, "0:15.0", "ArrowLeft")
    assert stone_place(tab) == on_lip and tab.shown("#found") == "1 of 3"
    assert tab.evaluate("notes") == 2
