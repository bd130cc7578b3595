#!/usr/bin/env python3
"""Takes back with other keyboard layouts, and counts the chimes of a glowworm that's passed twice.

A page test can't say which place a key is in, and can't hear anything.
"""
from game_tab import QUICK_WINDOW, STOPPABLE_CLOCK, enter, open_game, roll, stone_place

# The last key is kept, to see whether it was left to the browser. Only a chime has notes.
SETUP = STOPPABLE_CLOCK + """
addEventListener('keydown', event => window.lastKey = event, true)
window.notes = 0
const start = OscillatorNode.prototype.start
OscillatorNode.prototype.start = function (when) { notes += 1; start.call(this, when) }
"""

ALT, CTRL, META, SHIFT = 1, 2, 4, 8
SEMICOLON_NUMBER = 186

# A key's place, what it types, the modifiers that are held, and whether it takes back.
PRESSES = [
    ("KeyZ", "z", 0, True),
    ("KeyZ", "Z", SHIFT, True),
    # Russian and Greek, whose capitals come with Caps Lock or with Shift.
    *[("KeyZ", letter, 0, True) for letter in "яЯζ"],
    ("KeyZ", "Я", SHIFT, True),
    # This sounds like Z, but is in another place.
    ("KeyP", "з", 0, False),
    # German, French and Dvorak.
    ("KeyY", "z", 0, True),
    ("KeyY", "Z", SHIFT, True),
    ("KeyZ", "y", 0, False),
    ("KeyZ", "Y", SHIFT, False),
    ("KeyW", "z", 0, True),
    ("KeyZ", "w", 0, False),
    ("Slash", "z", 0, True),
    # Shift types a sign in the place of Z in Arabic, Thai and Dvorak, so these have the key's number.
    ("KeyZ", "~", SHIFT, True, ord("Z")),
    ("KeyZ", "(", SHIFT, True, ord("Z")),
    ("KeyZ", ":", SHIFT, False, SEMICOLON_NUMBER),
    *[("KeyZ", letter, modifier, False) for letter in "zя" for modifier in (ALT, CTRL, META)],
    ("KeyZ", "Z", CTRL | SHIFT, False),
]


with open_game(SETUP) as tab:
    enter(tab, "Like for Like")
    tab.resize(*QUICK_WINDOW)
    start, seconds = stone_place(tab), 0
    for code, key, modifiers, takes_back, *number in PRESSES:
        if stone_place(tab) == start:
            seconds += 3
            roll(tab, f"0:{seconds:02}.0")
        rolled = stone_place(tab)
        tab.press(code, key=key, modifiers=modifiers, windowsVirtualKeyCode=number[0] if number else 0)
        effect = (stone_place(tab), tab.evaluate("lastKey.defaultPrevented"))
        expected = (start, True) if takes_back else (rolled, False)
        assert rolled != start and effect == expected, f"{code=}, {key=}, {modifiers=}, {effect=}"

with open_game(SETUP) as tab:
    enter(tab, "The Assay", "Quartz")
    tab.resize(*QUICK_WINDOW)
    roll(tab, "0:10.0", "ArrowLeft")
    on_lip = stone_place(tab)
    roll(tab, "0:12.0", "ArrowLeft")
    assert tab.evaluate("notes") == 2
    tab.press("KeyZ", key="z")
    roll(tab, "0:15.0", "ArrowLeft")
    assert stone_place(tab) == on_lip and tab.shown("#found") == "1 of 3"
    assert tab.evaluate("notes") == 2
