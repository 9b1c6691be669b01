"""Drives Chromium itself, on the built site, for what Stet's page tests can't reach."""
import contextlib
import functools
import http.server
import json
import os
import shutil
import signal
import socket
import subprocess
import sys
import tempfile
import threading
import time

CHROMIUM = os.environ.get("CHROME_PATH") or shutil.which("chromium")

# The middles of two patches, as shares of the picture's width and height.
B2, D2 = (245 / 820, 222 / 720), (465 / 820, 222 / 720)


def button(label):
    """Code that gives the button with this label, if the page has one."""
    return f"""[...document.querySelectorAll('button')]
        .find(it => (it.ariaLabel ?? it.innerText.trim()) == {json.dumps(label)})"""


class Files(http.server.SimpleHTTPRequestHandler):
    def log_message(self, *_):
        pass


class Tab:
    """Speaks the DevTools protocol, whose messages are JSON and end with a zero byte."""

    def __init__(self, pipe, site):
        self.pipe, self.site, self.unread, self.calls, self.session = pipe, site, b"", 0, {}
        target = self.call("Target.createTarget", url="about:blank")["targetId"]
        self.session = self.call("Target.attachToTarget", targetId=target, flatten=True)

    def call(self, method, **params):
        self.calls += 1
        request = {"id": self.calls, "method": method, "params": params, **self.session}
        self.pipe.sendall(json.dumps(request).encode() + b"\0")
        while True:
            while b"\0" not in self.unread:
                self.unread += self.pipe.recv(65536) or sys.exit("Chromium has gone.")
            message, self.unread = self.unread.split(b"\0", 1)
            reply = json.loads(message)
            if reply.get("id") == self.calls:
                return reply.get("result", {})

    def run(self, code):
        reply = self.call("Runtime.evaluate", expression=code, userGesture=True, returnByValue=True)
        return reply.get("result", {}).get("value")

    def expect(self, code, wanted):
        deadline = time.monotonic() + 30
        while (found := self.run(code)) != wanted:
            if time.monotonic() > deadline:
                sys.exit(f"{code} is {found!r}, and should be {wanted!r}.")
            time.sleep(0.1)

    def expect_text(self, selector, wanted):
        self.expect(f"document.querySelector('{selector}').innerText", wanted)

    def settle(self):
        """Waits until the page has been drawn, and has scrolled if it was going to."""
        self.call("Runtime.evaluate", awaitPromise=True, expression="""
            new Promise(done => requestAnimationFrame(() => requestAnimationFrame(done)))""")

    def leave_by(self, code):
        """Runs code that leaves this page, and waits until the next has loaded or woken."""
        self.run(f"window.isLeft = true; onpageshow = () => window.isLeft = false; {code}")
        self.expect("!window.isLeft && !!document.querySelector('.sheet')", True)

    def visit(self, address):
        self.leave_by(f"location.href = '{self.site}{address}'")

    def resize(self, width, height):
        self.call("Emulation.setDeviceMetricsOverride",
                  width=width, height=height, deviceScaleFactor=1, mobile=False)
        self.expect("[innerWidth, innerHeight]", [width, height])

    def has_button(self, label):
        return self.run(f"!!{button(label)}")

    def click(self, label):
        self.click_element(button(label))

    def click_element(self, code):
        """Waits until the button that this code gives can be pressed, and clicks it by script."""
        self.expect(f"{code}.disabled", False)
        self.run(f"{code}.click()")

    def click_if_shown(self, label):
        self.run(f"{button(label)}?.click()")

    def click_by_mouse(self, x, y, count=1):
        """`count` is 2 if the system takes this for the second half of a double click."""
        for kind in ["mousePressed", "mouseReleased"]:
            self.call("Input.dispatchMouseEvent", type=kind, button="left", clickCount=count,
                      x=x, y=y)

    def slide(self, label, value):
        slider = f"document.querySelector('[aria-label=\"{label}\"]')"
        self.expect(f"!!{slider}", True)
        self.run(f"""
            {slider}.value = {value};
            {slider}.dispatchEvent(new Event('input', {{bubbles: true}}))""")


class GameTab(Tab):
    """The steps of the game that the scripts share."""

    def scatter(self, times=1):
        for _ in range(times):
            self.click("Scatter all over")

    def guess(self, meters, grain=144, knot=None):
        """Makes a guess, and doesn't cut. With no `knot`, it nudges the pin from wherever it is."""
        self.expect(f"!!({button('Make your guess')} ?? {button('Cut the ribbon')})", True)
        self.click_if_shown("Make your guess")
        self.pull_ribbon(meters)
        self.slide("Angle of the grain", grain)
        if knot:
            self.pin_by_mouse(knot)
        else:
            self.nudge_pin_by_key()

    def pull_ribbon(self, meters):
        self.slide("Length of the ribbon", round(meters * 10_000))
        self.expect_text("#ribbon", f"{meters} m")

    def nudge_pin_by_key(self):
        """Moves the pin 1 cm to the left. A first pin starts from the cloth's middle."""
        self.run("document.querySelector('canvas').focus()")
        self.call("Input.dispatchKeyEvent", type="keyDown", key="ArrowLeft")

    def pin_by_mouse(self, shares):
        """Scrolls to the picture, and clicks at these shares of its width and height."""
        left, top, width, height = self.run("""
            document.querySelector('canvas').scrollIntoView();
            (it => [it.x, it.y, it.width, it.height])
                (document.querySelector('canvas').getBoundingClientRect())""")
        self.click_by_mouse(left + shares[0] * width, top + shares[1] * height)

    def cut_even_if_asked(self):
        self.click("Cut the ribbon")
        self.settle()
        self.click_if_shown("Cut anyway")

    def cut_to_result(self):
        """Cuts a ribbon that brings no question, and skips the unwinding."""
        self.click("Cut the ribbon")
        self.click("Skip to the result")

    def move_on(self):
        """Goes on from one of a day's results."""
        self.click_element("document.querySelector('.results + section footer button')")

    def choose_skein(self):
        self.click("Threads")
        self.click_element("document.querySelector('.threads button')")


@contextlib.contextmanager
def open_tab(seconds):
    """Gives a tab of a new browser, and ends the script if it's used for longer than this."""
    if not CHROMIUM:
        with open(os.environ["SKIP_FILE"], "w") as reason:
            reason.write("Chromium isn't on PATH, and CHROME_PATH isn't set.")
        sys.exit()

    signal.signal(signal.SIGALRM, lambda *_: sys.exit("This took too long."))
    signal.alarm(seconds)
    files = functools.partial(Files, directory=os.environ["SITE"])
    server = http.server.ThreadingHTTPServer(("127.0.0.1", 0), files)
    threading.Thread(target=server.serve_forever, daemon=True).start()

    # Chromium reads from descriptor 3, and writes to 4. It can't have its own sandbox as root.
    ours, its = socket.socketpair()
    with tempfile.TemporaryDirectory(ignore_cleanup_errors=True) as profile:
        flags = ["--headless", "--remote-debugging-pipe", f"--user-data-dir={profile}"]
        flags += ["--disable-background-networking"] + ["--no-sandbox"] * (os.getuid() == 0)
        command = ["sh", "-c", 'exec "$@" 3<&0 4<&0', "sh", CHROMIUM, *flags]
        browser = subprocess.Popen(command, stdin=its, stderr=subprocess.DEVNULL)
        its.close()
        try:
            yield GameTab(ours, f"http://127.0.0.1:{server.server_port}")
        finally:
            browser.terminate()
            browser.wait()
