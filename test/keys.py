#!/usr/bin/env python3
"""Presses the built site's shortcuts with other keyboard layouts.

A page test can't say which place a key is in, apart from what it types.
"""
from game_tab import open_game

with open_game("") as tab:
    tab.click("button.primary")
    tab.key("keyDown", "ArrowRight")
    tab.wait_for("document.querySelector('#time')?.textContent > '0:00.0'")
    tab.key("keyUp", "ArrowRight")
    tab.press("KeyM", key="ь")
    assert tab.evaluate("localStorage.muted") == "true", "a Russian M doesn't mute"
    tab.press("KeyR", key="к")
    tab.wait_for("document.querySelector('#time').textContent == '0:00.0'")
