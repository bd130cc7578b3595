#!/usr/bin/env python3
"""Takes back with other keyboard layouts, and counts the chimes of a glowworm that's passed twice.

A page test can't say which place a key is in, and can't hear anything.
"""
from game_tab import open_game

# Each frame lasts a tenth of a second until the game's clock shows `until`, and then no time at all.
# The last key is kept, to see whether it was left to the browser. Only a chime has notes.
SETUP = """
let now = 0
window.until = ''
const requestFrame = requestAnimationFrame
const isRunning = () => document.querySelector('#time')?.textContent < until
window.requestAnimationFrame = draw => requestFrame(() => draw(now += isRunning() ? 100 : 0))
addEventListener('keydown', event => window.lastKey = event, true)
window.notes = 0
const start = OscillatorNode.prototype.start
OscillatorNode.prototype.start = function (when) { notes += 1; start.call(this, when) }
"""

ALT, CTRL, META, SHIFT = 1, 2, 4, 8
SEMICOLON_NUMBER = 186

# A key's place, what it types, the modifiers that are held, and whether it takes back.
PRESSES = [
    ("KeyZ", "z", 0, True),
    ("KeyZ", "Z", SHIFT, True),
    # Russian and Greek, whose capitals come with Caps Lock or with Shift.
    *[("KeyZ", letter, 0, True) for letter in "яЯζ"],
    ("KeyZ", "Я", SHIFT, True),
    # This sounds like Z, but is in another place.
    ("KeyP", "з", 0, False),
    # German, French and Dvorak.
    ("KeyY", "z", 0, True),
    ("KeyY", "Z", SHIFT, True),
    ("KeyZ", "y", 0, False),
    ("KeyZ", "Y", SHIFT, False),
    ("KeyW", "z", 0, True),
    ("KeyZ", "w", 0, False),
    ("Slash", "z", 0, True),
    # Shift types a sign in the place of Z in Arabic, Thai and Dvorak, so these have the key's number.
    ("KeyZ", "~", SHIFT, True, ord("Z")),
    ("KeyZ", "(", SHIFT, True, ord("Z")),
    ("KeyZ", ":", SHIFT, False, SEMICOLON_NUMBER),
    *[("KeyZ", letter, modifier, False) for letter in "zя" for modifier in (ALT, CTRL, META)],
    ("KeyZ", "Z", CTRL | SHIFT, False),
]


def shown(tab, selector, part="textContent"):
    tab.evaluate("window.isDrawn = false; requestAnimationFrame(() => isDrawn = true)")
    tab.wait_for("isDrawn")
    return tab.evaluate(f"document.querySelector('{selector}').{part}")


def place(tab):
    return shown(tab, ".here", "outerHTML")


def hold(tab, key, until):
    tab.key("keyDown", key)
    tab.evaluate(f"until = '{until}'")
    tab.wait_for("!isRunning()")
    tab.key("keyUp", key)
    assert shown(tab, "#time") == until


def enter(tab, *buttons):
    for label in buttons:
        tab.click(f'[aria-label^="{label}"]')
    tab.wait_for("!document.querySelector('dialog')")
    tab.resize(200, 200)


with open_game(SETUP) as tab:
    enter(tab, "Like for Like")
    start, seconds = place(tab), 0
    for code, key, modifiers, takes_back, *number in PRESSES:
        if place(tab) == start:
            seconds += 3
            hold(tab, "ArrowRight", f"0:{seconds:02}.0")
        rolled = place(tab)
        tab.press(code, key=key, modifiers=modifiers, windowsVirtualKeyCode=number[0] if number else 0)
        effect = (place(tab), tab.evaluate("lastKey.defaultPrevented"))
        expected = (start, True) if takes_back else (rolled, False)
        assert rolled != start and effect == expected, f"{code=}, {key=}, {modifiers=}, {effect=}"

with open_game(SETUP) as tab:
    enter(tab, "The Assay", "Quartz")
    hold(tab, "ArrowLeft", "0:10.0")
    on_lip = place(tab)
    hold(tab, "ArrowLeft", "0:12.0")
    assert tab.evaluate("notes") == 2
    tab.press("KeyZ", key="z")
    hold(tab, "ArrowLeft", "0:15.0")
    assert place(tab) == on_lip and shown(tab, "#found") == "1 of 3"
    assert tab.evaluate("notes") == 2
