#!/usr/bin/env python3
"""Checks that the browser's Back button gives none of a day's handfuls back, and brings back no
question about a ribbon that has since changed.

A browser may wake an earlier page just as it was left. Stet's page tests always load it afresh, so
this drives Chromium itself, on the built site.
"""
import functools
import http.server
import json
import os
import shutil
import signal
import socket
import subprocess
import sys
import tempfile
import threading
import time

CHROMIUM = os.environ.get("CHROME_PATH") or shutil.which("chromium")
BUTTON = "[...document.querySelectorAll('button')].find(it => it.innerText.trim() == '{}')"
SCATTER = BUTTON.format("Scatter all over")
QUESTION = "document.querySelector('dialog h2')?.innerText ?? ''"
HANDFULS = "document.querySelector('#handfuls').innerText"


class Files(http.server.SimpleHTTPRequestHandler):
    def log_message(self, *_):
        pass


class Tab:
    """Speaks the DevTools protocol, whose messages are JSON and end with a zero byte."""

    def __init__(self, pipe):
        self.pipe, self.unread, self.calls, self.session = pipe, b"", 0, {}
        target = self.call("Target.createTarget", url="about:blank")["targetId"]
        self.session = self.call("Target.attachToTarget", targetId=target, flatten=True)

    def call(self, method, **params):
        self.calls += 1
        request = {"id": self.calls, "method": method, "params": params, **self.session}
        self.pipe.sendall(json.dumps(request).encode() + b"\0")
        while True:
            while b"\0" not in self.unread:
                self.unread += self.pipe.recv(65536) or sys.exit("Chromium has gone.")
            message, self.unread = self.unread.split(b"\0", 1)
            reply = json.loads(message)
            if reply.get("id") == self.calls:
                return reply.get("result", {})

    def run(self, code):
        reply = self.call("Runtime.evaluate", expression=code, userGesture=True)
        return reply.get("result", {}).get("value")

    def expect(self, code, wanted):
        deadline = time.monotonic() + 30
        while (found := self.run(code)) != wanted:
            if time.monotonic() > deadline:
                sys.exit(f"{code} is {found!r}, and should be {wanted!r}.")
            time.sleep(0.1)

    def expect_left(self, handfuls):
        self.expect(HANDFULS, f"{handfuls} handfuls left in the day.")

    def visit(self, address):
        self.call("Page.navigate", url=address)
        self.expect(f"{HANDFULS} && location.href", address)

    def scatter(self, leaving):
        self.run(f"{SCATTER}.click()")
        self.expect_left(leaving)

    def click(self, label):
        self.expect(f"{BUTTON.format(label)}.disabled", False)
        self.run(f"{BUTTON.format(label)}.click()")

    def pull_ribbon(self, meters):
        self.expect("!!document.querySelector('#ribbon')", True)
        self.run(f"""
            slider = document.querySelector('[aria-label="Length of the ribbon"]');
            slider.value = {round(meters * 10_000)};
            slider.dispatchEvent(new Event('input', {{bubbles: true}}))""")
        self.expect("document.querySelector('#ribbon').innerText", f"{meters} m")

    def pin(self):
        self.run("document.querySelector('canvas').focus()")
        self.call("Input.dispatchKeyEvent", type="keyDown", key="ArrowLeft")


def check(tab, site):
    tab.visit(f"{site}/?day=2")
    tab.scatter(leaving=29)
    tab.run("window.isFirstPage = true")

    tab.visit(f"{site}/?kind=combed&thread=9")
    tab.visit(f"{site}/?day=2")
    tab.scatter(leaving=28)
    tab.scatter(leaving=27)

    tab.run("history.go(-2)")
    tab.expect("window.isFirstPage", True)
    tab.expect_left(27)

    # A throw is saved even if the page is reloaded before it can be drawn.
    tab.run(f"{SCATTER}.click(); location.reload()")
    tab.expect("window.isFirstPage", None)
    tab.expect_left(26)


def check_question(tab, site):
    tab.click("Make your guess")
    tab.pull_ribbon(1.6)
    tab.pin()
    tab.click("Cut the ribbon")
    tab.expect(QUESTION, "That ribbon looks too short. Cut it anyway?")
    tab.run("window.isAskingPage = true")

    tab.visit(f"{site}/?kind=combed&thread=9")
    tab.visit(f"{site}/?day=2")
    tab.pull_ribbon(15.9)

    tab.run("history.go(-2)")
    tab.expect("window.isAskingPage", True)
    tab.expect("document.querySelector('#ribbon').textContent.trim()", "15.9 m")
    tab.expect(QUESTION, "")


def main():
    if not CHROMIUM:
        with open(os.environ["SKIP_FILE"], "w") as reason:
            reason.write("Chromium isn't on PATH, and CHROME_PATH isn't set.")
        return

    signal.signal(signal.SIGALRM, lambda *_: sys.exit("This took too long."))
    signal.alarm(180)
    files = functools.partial(Files, directory=os.environ["SITE"])
    server = http.server.ThreadingHTTPServer(("127.0.0.1", 0), files)
    threading.Thread(target=server.serve_forever, daemon=True).start()

    # Chromium reads from descriptor 3, and writes to 4. It can't have its own sandbox as root.
    ours, its = socket.socketpair()
    with tempfile.TemporaryDirectory(ignore_cleanup_errors=True) as profile:
        flags = ["--headless", "--remote-debugging-pipe", f"--user-data-dir={profile}"]
        flags += ["--disable-background-networking"] + ["--no-sandbox"] * (os.getuid() == 0)
        command = ["sh", "-c", 'exec "$@" 3<&0 4<&0', "sh", CHROMIUM, *flags]
        browser = subprocess.Popen(command, stdin=its, stderr=subprocess.DEVNULL)
        its.close()
        try:
            tab, site = Tab(ours), f"http://127.0.0.1:{server.server_port}"
            check(tab, site)
            check_question(tab, site)
        finally:
            browser.terminate()
            browser.wait()


main()
