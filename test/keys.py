#!/usr/bin/env python3
"""Presses the built site's shortcuts with other keyboard layouts: R and M on every screen, and Z in a run.

A page test can't say which place a key is in, apart from what it types.
"""
from concurrent.futures import ThreadPoolExecutor

from game_tab import QUICK_WINDOW, STOPPABLE_CLOCK, choice, enter, finish, open_game, pause, roll, stone_place

# The last key is kept, to see whether it was left to the browser.
SETUP = STOPPABLE_CLOCK + "addEventListener('keydown', event => window.lastKey = event, true)"

ALT, CTRL, META, SHIFT = 1, 2, 4, 8
SEMICOLON_NUMBER, COMMA_NUMBER = 186, 188

# A key's place, what it types, the modifiers that are held, and what it should do.
R_AND_M_PRESSES = [
    # Russian and Greek, whose capitals come with Caps Lock or with Shift.
    *[("KeyM", letter, 0, "mute") for letter in "ьЬμΜ"],
    *[("KeyM", letter, SHIFT, "mute") for letter in "ЬΜ"],
    *[("KeyR", letter, 0, "restart") for letter in "кКρΡ"],
    *[("KeyR", letter, SHIFT, "restart") for letter in "КΡ"],
    # These look or sound like M and R, but are in other places.
    ("KeyV", "м", 0, None),
    ("KeyH", "р", 0, None),
    # Hebrew, Arabic, Thai and Hindi.
    *[("KeyM", letter, 0, "mute") for letter in "צةทस"],
    ("KeyR", "\N{DEVANAGARI VOWEL SIGN II}", 0, "restart"),
    # French and Dvorak.
    ("Semicolon", "m", 0, "mute"),
    ("KeyM", ",", 0, None),
    ("KeyO", "r", 0, "restart"),
    ("KeyR", "p", 0, None),
    # Turkish F has Latin letters outside ASCII, and German has a micro sign on its M.
    ("KeyR", "ı", 0, None),
    ("KeyM", "\N{MICRO SIGN}", 0, None),
    *[("KeyM", "ь", modifier, None) for modifier in (ALT, CTRL, META)],
    *[("KeyR", "к", modifier, None) for modifier in (ALT, CTRL, META)],
    # Shift on US, French and Dvorak keyboards. With Caps Lock too, it types a small letter.
    *[("KeyM", letter, SHIFT, "mute") for letter in "Mm"],
    *[("KeyR", letter, SHIFT, "restart") for letter in "Rr"],
    ("Semicolon", "M", SHIFT, "mute"),
    ("KeyO", "R", SHIFT, "restart"),
    ("KeyR", "P", SHIFT, None),
    *[("KeyR", "R", SHIFT | modifier, None) for modifier in (ALT, CTRL, META)],
    # Shift types signs in Arabic. Thai and French both have a question mark in the place of M, so
    # these end with the key's number.
    ("KeyM", "\N{RIGHT SINGLE QUOTATION MARK}", SHIFT, "mute"),
    ("KeyR", "\N{ARABIC DAMMATAN}", SHIFT, "restart"),
    ("KeyR", "\N{ARABIC DAMMATAN}", SHIFT | CTRL, None),
    ("KeyM", "?", SHIFT, "mute", ord("M")),
    ("KeyM", "?", SHIFT, None, COMMA_NUMBER),
]

# A key's place, what it types, the modifiers that are held, and whether it takes back.
Z_PRESSES = [
    ("KeyZ", "z", 0, True),
    ("KeyZ", "Z", SHIFT, True),
    # Russian and Greek, whose capitals come with Caps Lock or with Shift.
    *[("KeyZ", letter, 0, True) for letter in "яЯζ"],
    ("KeyZ", "Я", SHIFT, True),
    # This sounds like Z, but is in another place.
    ("KeyP", "з", 0, False),
    # German, French and Dvorak.
    ("KeyY", "z", 0, True),
    ("KeyY", "Z", SHIFT, True),
    ("KeyZ", "y", 0, False),
    ("KeyZ", "Y", SHIFT, False),
    ("KeyW", "z", 0, True),
    ("KeyZ", "w", 0, False),
    ("Slash", "z", 0, True),
    # Shift types a sign in the place of Z in Arabic, Thai and Dvorak, so these have the key's number.
    ("KeyZ", "~", SHIFT, True, ord("Z")),
    ("KeyZ", "(", SHIFT, True, ord("Z")),
    ("KeyZ", ":", SHIFT, False, SEMICOLON_NUMBER),
    *[("KeyZ", letter, modifier, False) for letter in "zя" for modifier in (ALT, CTRL, META)],
    ("KeyZ", "Z", CTRL | SHIFT, False),
]


def effect_of(tab, code, key, modifiers, number=0):
    """Holds a key until it has repeated once, which mustn't undo it."""
    was_muted = tab.evaluate("localStorage.muted")
    details = {"key": key, "modifiers": modifiers, "windowsVirtualKeyCode": number}
    tab.key("keyDown", code, **details)
    is_taken = tab.evaluate("lastKey.defaultPrevented")
    tab.press(code, **details, autoRepeat=True)
    if tab.shown("#time") == "0:00.0":
        return "restart"
    if tab.evaluate("localStorage.muted") != was_muted:
        return "mute"
    return "kept from the browser" if is_taken else None


def cavern(tab):
    """This screen is up already."""


def try_presses(open_screen, presses):
    with open_game(SETUP) as tab:
        enter(tab)
        tab.resize(*QUICK_WINDOW)
        is_new_run = True
        for code, key, modifiers, expected, *number in presses:
            if is_new_run:
                roll(tab, "0:00.1")
                open_screen(tab)
            effect = effect_of(tab, code, key, modifiers, *number)
            is_new_run = effect == "restart"
            assert effect == expected, f"{open_screen.__name__}: {code=}, {key=}, {modifiers=}, {effect=}"


def try_taking_back():
    with open_game(SETUP) as tab:
        enter(tab, "Like for Like")
        tab.resize(*QUICK_WINDOW)
        start, seconds = stone_place(tab), 0
        for code, key, modifiers, takes_back, *number in Z_PRESSES:
            if stone_place(tab) == start:
                seconds += 3
                roll(tab, f"0:{seconds:02}.0")
            rolled = stone_place(tab)
            tab.press(code, key=key, modifiers=modifiers, windowsVirtualKeyCode=number[0] if number else 0)
            effect = (stone_place(tab), tab.evaluate("lastKey.defaultPrevented"))
            expected = (start, True) if takes_back else (rolled, False)
            assert rolled != start and effect == expected, f"{code=}, {key=}, {modifiers=}, {effect=}"


# Each restart at the finish has to be played out again, so two browsers share that screen's presses.
with ThreadPoolExecutor(3) as pool:
    jobs = [pool.submit(try_presses, finish, R_AND_M_PRESSES[half::2]) for half in (0, 1)]
    jobs.append(pool.submit(try_taking_back))
    jobs += [pool.submit(try_presses, screen, R_AND_M_PRESSES) for screen in (choice, pause, cavern)]
    for job in jobs:
        job.result()
