#!/usr/bin/env python3
"""Checks that a link which the browser won't copy stays on show, to be copied by hand.

Stet's page tests can't refuse the clipboard, so this drives Chromium itself.
"""
import time

from chromium import B2, open_tab

# The toast's last line is the × that dismisses it.
MESSAGE = "document.querySelector('.toast').innerText.split('\\n')[0]"

with open_tab(seconds=180) as tab:
    tab.resize(1280, 800)
    tab.call("Browser.setPermission", permission={"name": "clipboard-write"}, setting="denied")
    tab.visit("/?kind=thimble&thread=2")
    tab.guess(12.8, grain=9, knot=B2)
    tab.cut_to_result()
    tab.expect_text("#score", "100 of 100")

    tab.click("Copy a link to this thread")
    message = f"This browser wouldn't copy it. The link is {tab.site}/?kind=thimble&thread=2"
    tab.expect(MESSAGE, message)
    time.sleep(10)
    tab.expect(MESSAGE, message)

    tab.click("Next: Loose skein")
    tab.expect_text(".label h2", "Loose skein")
    tab.expect_text("#handfuls", "12 handfuls left")
    tab.expect("location.search", "")
