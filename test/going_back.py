#!/usr/bin/env python3
"""Checks that the browser's Back button gives none of a day's handfuls back, and brings back no
question about a ribbon that has since changed.

A browser may wake an earlier page just as it was left. Stet's page tests always load it afresh, so
this drives Chromium itself, on the built site.
"""
from chromium import BUTTON, open_tab

SCATTER = BUTTON.format("Scatter all over")
QUESTION = "document.querySelector('dialog h2')?.innerText ?? ''"
HANDFULS = "document.querySelector('#handfuls').innerText"


def expect_left(tab, handfuls):
    tab.expect(HANDFULS, f"{handfuls} handfuls left in the day.")


def scatter(tab, leaving):
    tab.click("Scatter all over")
    expect_left(tab, leaving)


def check_day(tab):
    tab.visit("/?day=2")
    scatter(tab, leaving=29)
    tab.run("window.isFirstPage = true")

    tab.visit("/?kind=combed&thread=9")
    tab.visit("/?day=2")
    scatter(tab, leaving=28)
    scatter(tab, leaving=27)

    tab.run("history.go(-2)")
    tab.expect("window.isFirstPage", True)
    expect_left(tab, 27)

    # A throw is saved even if the page is reloaded before it can be drawn.
    tab.run(f"{SCATTER}.click(); location.reload()")
    tab.expect("window.isFirstPage", None)
    expect_left(tab, 26)


def check_question(tab):
    tab.click("Make your guess")
    tab.pull_ribbon(1.6)
    tab.pin()
    tab.click("Cut the ribbon")
    tab.expect(QUESTION, "That ribbon looks too short. Cut it anyway?")
    tab.run("window.isAskingPage = true")

    tab.visit("/?kind=combed&thread=9")
    tab.visit("/?day=2")
    tab.pull_ribbon(15.9)

    tab.run("history.go(-2)")
    tab.expect("window.isAskingPage", True)
    tab.expect("document.querySelector('#ribbon').textContent.trim()", "15.9 m")
    tab.expect(QUESTION, "")


with open_tab(seconds=180) as tab:
    check_day(tab)
    check_question(tab)
