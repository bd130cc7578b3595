#!/usr/bin/env python3
"""Listens to the built site in Chromium, which keeps a page silent until someone has pressed it.

A page test can't hear anything, and doesn't apply that rule.
"""
import itertools

from game_tab import open_game

# This taps whatever goes to the speakers, and sets `heard` once that isn't silence.
EAR = """
window.heard = false
const connect = AudioNode.prototype.connect
AudioNode.prototype.connect = function (target) {
  if (target instanceof AudioDestinationNode) {
    const tap = connect.call(this, new AnalyserNode(this.context, { fftSize: 32768 }))
    const samples = new Float32Array(tap.fftSize)
    setInterval(() => {
      tap.getFloatTimeDomainData(samples)
      heard ||= samples.some(sample => Math.abs(sample) > 0.001)
    }, 100)
  }
  return connect.call(this, target)
}
"""

MENU_EXITS = {
    "Play": lambda tab: tab.click("button.primary"),
    "a cavern": lambda tab: tab.click("li button"),
    "Escape": lambda tab: tab.press("Escape"),
}

TURNS = {
    "a key": lambda tab: tab.key("keyDown", "ArrowRight"),
    "a button": lambda tab: tab.mouse("mousePressed", ".turn:last-child"),
}

for menu_exit, turn, is_muted in itertools.product(MENU_EXITS, TURNS, [False, True]):
    with open_game(EAR) as tab:
        MENU_EXITS[menu_exit](tab)
        tab.wait_for("!document.querySelector('dialog')")
        if is_muted:
            tab.click("[aria-label=Mute]")
        TURNS[turn](tab)

        # This is before the first glowworm, so only the carving can be heard.
        tab.wait_for("heard || document.querySelector('#time').textContent >= '0:02'")
        assert tab.evaluate("heard") != is_muted, f"{menu_exit=}, {turn=}, {is_muted=}"
