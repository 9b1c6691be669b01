#!/usr/bin/env python3
"""Checks that the second half of a double click doesn't cut the ribbon, though the first just
missed the button and so changed nothing.

Stet's page tests put both halves in the very same place, so this drives Chromium itself.
"""
from chromium import button, open_tab

with open_tab(seconds=180) as tab:
    tab.resize(1280, 800)
    tab.visit("/?kind=skein&thread=2")
    tab.guess(15.9)
    cut = button("Cut the ribbon")
    tab.expect(f"{cut}.disabled", False)
    middle, top = tab.run(f"(it => [it.x + it.width / 2, it.y])({cut}.getBoundingClientRect())")

    tab.click_by_mouse(middle, top - 1)
    tab.click_by_mouse(middle, top + 2, count=2)
    tab.settle()
    tab.expect_text(".step h2", "Make your guess")

    tab.click_by_mouse(middle, top + 2)
    tab.click("Skip to the result")
