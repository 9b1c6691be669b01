#!/usr/bin/env python3
"""Checks that the browser's Back and Forward lose no throw and give no handful back, and bring back
no question about a ribbon that has since changed.

A browser may wake an earlier page just as it was left. Stet's page tests always load it afresh, so
this drives Chromium itself, on the built site.
"""
from chromium import D2, button, open_tab

QUESTION = "document.querySelector('dialog h2')?.innerText ?? ''"


def expect_left(tab, handfuls):
    tab.expect_text("#handfuls", f"{handfuls} handfuls left in the day.")


def scatter_in_day(tab, leaving):
    tab.scatter()
    expect_left(tab, leaving)


def check_day(tab):
    tab.visit("/?day=2")
    scatter_in_day(tab, leaving=29)
    tab.run("window.isFirstPage = true")

    tab.visit("/?kind=combed&thread=9")
    tab.visit("/?day=2")
    scatter_in_day(tab, leaving=28)
    scatter_in_day(tab, leaving=27)

    tab.run("history.go(-2)")
    tab.expect("window.isFirstPage", True)
    expect_left(tab, 27)

    # A throw is saved even if the page is reloaded before it can be drawn.
    tab.run(f"{button('Scatter all over')}.click(); location.reload()")
    tab.expect("window.isFirstPage", None)
    expect_left(tab, 26)


def check_question(tab):
    tab.visit("/?day=2")
    tab.scatter(4)
    tab.guess(1.6)
    tab.click("Cut the ribbon")
    tab.expect(QUESTION, "That ribbon looks too short. Cut it anyway?")
    tab.run("window.isAskingPage = true")

    tab.visit("/?kind=combed&thread=9")
    tab.visit("/?day=2")
    tab.pull_ribbon(15.9)

    tab.run("history.go(-2)")
    tab.expect("window.isAskingPage", True)
    tab.expect("document.querySelector('#ribbon').textContent.trim()", "15.9 m")
    tab.expect(QUESTION, "")


def expect_round(tab, needles, handfuls, length):
    tab.expect_text("#handfuls", f"{handfuls} handfuls left")
    tab.expect("document.querySelector('#length .figure').innerText.split(' ±')[0]", length)
    tab.click("Ledger")
    tab.expect("""[...document.querySelectorAll('.ledger td.counts')]
        .flatMap(it => it.innerText.match(/[0-9]+/g) ?? []).length""", needles)
    tab.click("Close")


def go_back_to_round(tab):
    tab.visit("/?kind=skein&thread=2")
    tab.scatter(2)
    tab.run("window.isFirstPage = true")
    tab.visit("/")
    tab.scatter(6)
    tab.run("history.back()")
    tab.expect("window.isFirstPage", True)
    expect_round(tab, 96, 4, "17.8 m")


def check_round_and_reload(tab):
    go_back_to_round(tab)
    tab.click("One way")
    tab.run("location.reload()")
    tab.expect("window.isFirstPage", None)
    expect_round(tab, 96, 4, "17.8 m")


def check_round_and_forward(tab):
    go_back_to_round(tab)
    tab.scatter()
    tab.run("history.forward()")
    tab.expect("location.search", "")
    expect_round(tab, 108, 3, "16.6 m")

    tab.guess(15.9, grain=144, knot=D2)
    tab.run("history.back()")
    tab.expect("window.isFirstPage", True)
    tab.expect("[...document.querySelectorAll('.guesses dd')].map(it => it.innerText.trim())",
               ["15.9 m", "144°", "Pinned in D2"])
    tab.cut_to_result()
    tab.expect_text("#score", "90 of 100")
    tab.click("Threads")
    tab.expect_text(".best", "Best 90")


def check_round_cut_by_another_link(tab):
    tab.resize(1280, 800)
    tab.visit("/?kind=skein&thread=2")
    tab.scatter(2)
    tab.run("window.isFirstPage = true")
    tab.visit("/")
    tab.guess(15.9, grain=144, knot=D2)
    tab.cut_to_result()
    tab.expect_text("#score", "90 of 100")

    tab.run("history.back()")
    tab.expect("window.isFirstPage", True)
    expect_round(tab, 0, 12, "Unknown")
    tab.expect_text(".label h2", "Loose skein")
    tab.expect_text(".seen",
                    "You've seen this thread before, so this round doesn't count toward your best.")
    tab.click("Threads")
    tab.expect_text(".best", "Best 90")


def check_day_with_no_link(tab):
    tab.visit("/?day=2")
    scatter_in_day(tab, leaving=29)
    tab.visit("/")
    tab.visit("/?day=3")
    for code in ["history.back()", "location.reload()"]:
        tab.leave_by(code)
        expect_left(tab, 29)


def check_round_that_a_day_replaced(tab):
    tab.visit("/?day=2")
    scatter_in_day(tab, leaving=29)
    tab.visit("/?kind=combed&thread=9")
    tab.scatter()
    tab.visit("/")
    tab.expect_text("#handfuls", "11 handfuls left")
    tab.visit("/?day=2")
    scatter_in_day(tab, leaving=28)
    for code in ["history.back()", "location.reload()"]:
        tab.leave_by(code)
        expect_left(tab, 28)


# Each check has a browser of its own, with nothing saved.
for check in [check_day, check_question, check_round_and_reload, check_round_and_forward,
              check_round_cut_by_another_link, check_day_with_no_link,
              check_round_that_a_day_replaced]:
    with open_tab(seconds=180) as tab:
        check(tab)
