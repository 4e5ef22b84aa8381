#!/usr/bin/env python3
"""A drag with the mouse's right button pans, and never uses the tool.

A page test can't hold that button down, so this works the built site in Chromium itself. It needs
no GPU, since the stories say which stone is under the pointer.
"""
import functools
import http.server
import json
import os
import shutil
import signal
import subprocess
import sys
import tempfile
import threading

EMPTY_OUTLINE = "Draw the shape that you'd like to see built."
ROW = 460  # In a window of 1120 by 700, this is 250 mm above the ground.


class Tab:
    """Speaks the DevTools protocol, which Chromium reads from file 3 and writes to file 4."""

    def __init__(self, profile):
        program = os.environ.get("CHROME_PATH") or os.environ.get("CHROME") or next(
            filter(shutil.which, ["chromium", "chromium-browser", "google-chrome"]), "chromium")
        flags = ["--headless", "--remote-debugging-pipe", f"--user-data-dir={profile}"]
        if os.environ.get("STET_NO_BROWSER_SANDBOX") == "1":
            flags.append("--no-sandbox")
        self.browser = subprocess.Popen(
            ["sh", "-c", 'exec "$@" 3<&0 4>&1 >/dev/null 2>&1', "sh", program, *flags],
            stdin=subprocess.PIPE, stdout=subprocess.PIPE)
        self.calls, self.session = 0, {}
        target = self.call("Target.createTarget", url="about:blank")
        self.session = self.call("Target.attachToTarget", flatten=True, **target)

    def call(self, method, **params):
        self.calls += 1
        request = {"id": self.calls, "method": method, "params": params, **self.session}
        self.browser.stdin.write(json.dumps(request).encode() + b"\0")
        self.browser.stdin.flush()
        while True:
            reply = json.loads(b"".join(iter(self.next_byte, b"\0")))
            if reply.get("id") == self.calls:
                assert "error" not in reply, reply
                return reply["result"]

    def next_byte(self):
        return self.browser.stdout.read(1) or sys.exit("Chromium has gone")

    def close(self):
        self.browser.terminate()
        self.browser.wait()

    def evaluate(self, code):
        reply = self.call("Runtime.evaluate", expression=code, awaitPromise=True)
        return reply["result"].get("value")

    def text(self, selector):
        """What's shown once the page has had time to draw."""
        return self.evaluate(f"""(async () => {{
          for (let k = 0; k < 3; k++) await new Promise(requestAnimationFrame)
          return document.querySelector("{selector}")?.innerText ?? ""
        }})()""")

    def click(self, label):
        self.evaluate(f"""[...document.querySelectorAll("button")]
          .find(button => button.innerText.trim() == "{label}").click()""")

    def mouse(self, action, x, **details):
        self.call("Input.dispatchMouseEvent", type=f"mouse{action}", x=x, y=ROW, **details)

    def drag(self, button, start, end):
        self.mouse("Moved", start)
        self.mouse("Pressed", start, button=button, clickCount=1)
        for step in range(1, 51):
            self.mouse("Moved", start + (end - start) * step // 50, button=button)
        self.mouse("Released", end, button=button, clickCount=1)

    def story_at(self, x):
        self.mouse("Moved", x)
        return self.text(".story dl")

    def first_edge(self, start):
        """The first pixel to the right of `start` where the story changes, and both stories."""
        story, x = self.story_at(start), start
        for step in (10, 1):
            while self.story_at(x + step) == story:
                x += step
                assert x < 1000, "there's no stone's edge in sight"
        return x + 1, story, self.story_at(x + 1)


def check(tab, address):
    tab.call("Emulation.setDeviceMetricsOverride",
             width=1120, height=700, deviceScaleFactor=1, mobile=False)
    tab.call("Page.navigate", url=f"{address}/?pass=7")
    while not tab.text(".heading p"):
        pass

    # With no outline, no more stones are set, and the advice shows any sketch.
    tab.click("Wipe")
    tab.click("Sketch")
    for _ in range(5):
        tab.mouse("Wheel", 560, deltaX=0, deltaY=-600)
    assert tab.text(".heading p") == EMPTY_OUTLINE
    edge, *stories = tab.first_edge(400)
    moved = (edge - 100, *stories)

    tab.drag("right", 560, 460)
    assert tab.text(".heading p") == EMPTY_OUTLINE, "the right button changed the outline"
    assert tab.first_edge(300) == moved, "the picture didn't move by 100 px"

    tab.drag("left", 560, 460)
    assert tab.text(".heading p") != EMPTY_OUTLINE, "the main button didn't sketch"
    assert tab.first_edge(300) == moved, "the main button moved the picture"


def main():
    signal.signal(signal.SIGALRM, lambda *_: sys.exit("the page didn't answer in time"))
    signal.alarm(240)
    files = functools.partial(http.server.SimpleHTTPRequestHandler, directory=os.environ["SITE"])
    server = http.server.ThreadingHTTPServer(("127.0.0.1", 0), files)
    threading.Thread(target=server.serve_forever, daemon=True).start()
    with tempfile.TemporaryDirectory(ignore_cleanup_errors=True) as profile:
        tab = Tab(profile)
        try:
            check(tab, f"http://127.0.0.1:{server.server_port}")
        finally:
            tab.close()


main()
