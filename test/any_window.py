#!/usr/bin/env python3
"""Checks the page's layout in windows from 320 by 300 pixels, with text of 16 and of 20 pixels.

Stet's page tests can't set the browser's text size, so this drives Chromium itself.
"""
import itertools
import sys

from chromium import button, open_tab

# The layout changes at 48 and 56 times the text's size.
WIDTHS = [320, 344, 360, 375, 412, 480, 568, 667, 767, 768, 844, 895, 896, 960, 1119, 1120, 1920]
HEIGHTS = [300, 340, 400, 480, 568, 667, 1024]
DIALOGS = [("Threads", "Close"), ("Ledger", "Close"), ("How it works", "Back to the cloth")]

# Each control has to lie within the margins of whatever holds it, and hold its own words.
UNUSABLE = """[...document.querySelectorAll('button, input, select, output')].flatMap(control => {
    if (!control.checkVisibility() || control.closest('.ledger')) return [];
    const holder = control.closest('dialog, section, .masthead, body');
    const [box, room] = [control, holder].map(it => it.getBoundingClientRect());
    const style = getComputedStyle(holder), name = control.ariaLabel ?? control.innerText;
    const left = Math.max(room.left + parseFloat(style.paddingLeft), 0);
    const right = Math.min(room.right - parseFloat(style.paddingRight), innerWidth);
    if (box.left < left - 1 || box.right > right + 1) return [`${name} sticks out`];
    if (control.scrollWidth > control.clientWidth + 1) return [`${name} is cut short`];
    if (control.type == 'range' && box.width < 120) return [`${name} is ${box.width} long`];
    return [];
}).concat([...document.querySelectorAll('html, dialog')]
    .filter(it => it.scrollWidth > it.clientWidth).map(it => `${it.localName} scrolls sideways`))"""

HIDDEN_HEADING = """[...document.querySelectorAll('dialog h2')].filter(heading => {
    const [box, room] = [heading, heading.closest('dialog')].map(it => it.getBoundingClientRect());
    return box.top < Math.max(room.top, 0) || box.bottom > Math.min(room.bottom, innerHeight);
}).map(heading => `${heading.innerText} opens with its heading out of view`)"""

# The picture holds the cloth, the tape, the ribbon and the laid-out thread. It takes every touch.
HIDDEN_PICTURE = """(({top, bottom, left, right, width, height}) => [
    Math.min(top, left, innerHeight - bottom, innerWidth - right) < -1 && 'the picture is cut off',
    Math.max(innerWidth - width, innerHeight - height) < 44 && 'there is no room to scroll by',
].filter(Boolean))(document.querySelector('canvas').getBoundingClientRect())"""

faults = []


def note(tab, found):
    where = tab.run("""`${innerWidth} by ${innerHeight}, with text of ${
        getComputedStyle(document.documentElement).fontSize}`""")
    faults.extend(f"At {where}: {fault}." for fault in found)


def check_widths(tab, showing):
    tab.expect(f"document.body.innerText.includes('{showing}')", True)
    for width in WIDTHS:
        tab.resize(width, 568)
        note(tab, tab.run(UNUSABLE))


def check_controls(tab):
    """Goes through every screen. The thread after Combed has the longest name."""
    tab.visit("/?kind=combed&thread=2")
    tab.scatter()
    tab.click("One way")
    tab.slide("Angle of the needles", 165)
    check_widths(tab, "165°")
    tab.guess(0.1)
    check_widths(tab, "Cut the ribbon")
    tab.click("Cut the ribbon")
    check_widths(tab, "Measure again")
    tab.click("Cut anyway")
    tab.click("Skip to the result")
    check_widths(tab, "Next: Crowded corner")
    for opener, closer in DIALOGS:
        tab.click(opener)
        check_widths(tab, closer)
        tab.click(closer)

    tab.visit("/?day=2")
    for _ in range(6):
        tab.guess(12.8)
        tab.cut_to_result()
        check_widths(tab, "Looking back")
        tab.move_on()
    check_widths(tab, "Another day")
    tab.click("Another day")
    tab.scatter()
    tab.choose_skein()
    check_widths(tab, "Keep playing")
    tab.click("Leave")


def check_dialogs(tab):
    tab.visit("/?kind=skein&thread=2")
    tab.scatter()
    tab.guess(0.1)
    for window in itertools.product([320, 375, 568, 844, 1366], HEIGHTS):
        tab.resize(*window)
        for opener, closer in DIALOGS + [("Cut the ribbon", "Measure again")]:
            tab.click(opener)
            tab.expect("!!document.querySelector('dialog[open] h2')", True)
            tab.settle()
            note(tab, tab.run(HIDDEN_HEADING))
            tab.run("document.querySelector('dialog').scrollTop = 9999")
            tab.click(closer)


def check_endings(tab):
    """Cuts from anywhere that the button can be, alone and in a day, asked and unasked."""
    windows = itertools.product([320, 568, 895, 896, 1119, 1120, 1366], [300, 400, 568])
    ways = itertools.product(["kind=skein&thread", "day"], ["start", "center", "end"], [0.1, 12.8])
    for number, (window, (link, edge, meters)) in enumerate(zip(windows, itertools.cycle(ways))):
        tab.resize(*window)
        tab.visit(f"/?{link}={100 + number}")
        tab.scatter()
        tab.guess(meters)
        tab.run(f"{button('Cut the ribbon')}.scrollIntoView({{block: '{edge}'}})")
        tab.run(f"{button('Cut the ribbon')}.focus()")
        tab.cut_even_if_asked()
        for showing in ["The thread unwinds", "Looking back"]:
            tab.expect(f"document.body.innerText.includes('{showing}')", True)
            tab.settle()
            note(tab, tab.run(HIDDEN_PICTURE))
            tab.click_if_shown("Skip to the result")


for text_size in [16, 20]:
    with open_tab(seconds=300) as tab:
        tab.call("Page.enable")
        tab.call("Page.setFontSizes", fontSizes={"standard": text_size})
        tab.call("Emulation.setTouchEmulationEnabled", enabled=True)
        check_controls(tab)
        check_dialogs(tab)
        check_endings(tab)

sys.exit("\n".join(dict.fromkeys(faults)) or None)
