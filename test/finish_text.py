#!/usr/bin/env python3
"""Checks that the finish doesn't fit its window by making its text small.

A page test can't read a font's size.
"""
from game_tab import HURRY, open_game

SMALLEST = """Math.min(
  ...[...document.querySelectorAll('.finish *')].map(part => parseFloat(getComputedStyle(part).fontSize))
)"""

with open_game(HURRY) as tab:
    tab.click("button.primary")
    tab.wait_for("!document.querySelector('dialog')")
    tab.resize(200, 200)
    tab.key("keyDown", "ArrowRight")
    tab.wait_for("document.querySelector('dialog.finish')?.open")
    for width, height in [(568, 320), (320, 568), (390, 844), (1280, 720)]:
        tab.resize(width, height)
        tab.wait_for(f"innerWidth == {width}")
        smallest = tab.evaluate(SMALLEST)
        assert smallest >= 12, f"{width=}, {height=}, {smallest=}"
