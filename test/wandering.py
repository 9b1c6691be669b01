#!/usr/bin/env python3
"""Wanders at random among links, Back, Forward and reloads, playing as it goes. Whatever the tab
keeps has to show as it was last left, and a reload may take away no needle that's showing.

A browser may wake an earlier page just as it was left, so this drives Chromium itself.
"""
import random
import sys

from chromium import open_tab

LINKS = ["/", "/", "/?kind=skein&thread=2", "/?kind=corner&thread=7", "/?day=2", "/?day=3"]

# `play` names the day, or else the thread. Whether a thread has been seen isn't the tab's to keep.
LOOK = """(text => ({
    play: text(text('#place') ? '.label span' : '.label header'),
    is_day: !!text('#place'),
    has_needles: !!text('#length .figure:not(.unknown)') && !text('#score'),
    sheet: text('#place, #points, #handfuls, #length, .guesses, .falls output'),
}))(which => [...document.querySelectorAll(which)].map(it => it.innerText).join(' | '))"""


class Walk:
    def __init__(self, tab, seed):
        self.tab, self.dice, self.steps = tab, random.Random(seed), []
        self.round, self.days = None, {}  # What the tab should be keeping, by README.md's rules.

    def look(self):
        self.tab.settle()
        return self.tab.run(LOOK)

    def insist(self, shown, wanted):
        if shown != wanted:
            sys.exit(f"After {', '.join(self.steps)}, the page shows\n{shown}\nand not\n{wanted}")

    def travel(self, step):
        before = self.look()
        history = self.tab.call("Page.getNavigationHistory")
        place = history["currentIndex"] + {"back": -1, "forward": 1}.get(step, 0)
        if not 1 <= place < len(history["entries"]):
            return
        if step in LINKS:
            self.tab.visit(step)
        else:
            self.tab.leave_by("location.reload()" if step == "reload" else f"history.{step}()")

        shown = self.look()
        if shown["is_day"]:
            self.insist(shown, self.days.setdefault(shown["play"], shown))
        elif shown["has_needles"] or self.round and self.round["play"] == shown["play"]:
            self.insist(shown, self.round)
        if step == "reload" and (before["is_day"] or before["has_needles"]):
            self.insist(shown, before)

    def move(self, step):
        tab, before = self.tab, self.look()
        if step == "choose" and not before["is_day"]:
            tab.choose_skein()
            self.round = None
        elif not tab.has_button("Scatter more") and not tab.has_button("Scatter all over"):
            return
        elif step == "guess":
            tab.guess(self.some_length())
        elif step == "cut":
            tab.guess(self.some_length())
            tab.cut_even_if_asked()
            tab.click("Skip to the result")
            if before["is_day"]:
                tab.move_on()
            self.round = None
        elif tab.has_button("Scatter more"):
            tab.click("Scatter more")
        elif step == "aim":
            tab.click("One way")
            tab.slide("Angle of the needles", 15 * self.dice.randrange(12))
        else:
            tab.scatter()
            self.round = None

        shown = self.look()
        if shown["is_day"]:
            self.days[shown["play"]] = shown
        elif shown["has_needles"]:
            self.round = shown

    def some_length(self):
        return self.dice.randrange(100, 200) / 10

    def take_step(self):
        travels = LINKS + ["back"] * 6 + ["forward"] * 4 + ["reload"] * 3
        moves = ["throw"] * 10 + ["aim", "guess"] * 2 + ["cut", "choose"]
        step = self.dice.choice(travels + moves)
        self.steps.append(step)
        (self.travel if step in travels else self.move)(step)


for seed in range(int(sys.argv[1]) if sys.argv[1:] else 5):
    with open_tab(seconds=300) as tab:
        tab.visit(LINKS[2])
        walk = Walk(tab, seed)
        for _ in range(60):
            walk.take_step()
