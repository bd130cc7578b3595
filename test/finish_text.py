#!/usr/bin/env python3
"""Checks that the finish doesn't fit its window by making its text small.

A page test can't read a font's size.
"""
from game_tab import STOPPABLE_CLOCK, enter, finish, open_game

SMALLEST = """Math.min(
  ...[...document.querySelectorAll('.finish *')].map(part => parseFloat(getComputedStyle(part).fontSize))
)"""

with open_game(STOPPABLE_CLOCK) as tab:
    enter(tab)
    finish(tab)
    for width, height in [(568, 320), (320, 568), (390, 844), (1280, 720)]:
        tab.resize(width, height)
        tab.wait_for(f"innerWidth == {width}")
        smallest = tab.evaluate(SMALLEST)
        assert smallest >= 12, f"{width=}, {height=}, {smallest=}"
