#!/usr/bin/env python3
"""Checks the paper's pixels in high-contrast themes, which Stet's page tests can't turn on."""
import base64, contextlib, functools, http.server, json, os, select, shutil, struct
import subprocess, sys, tempfile, threading, time, zlib

PAPERS = {"Ivory": "f6efdf", "Midnight": "0b1020", "Blueprint": "123a73", "Aurora": "07140f"}

# WCAG's least contrast for an edge that has to be seen.
LEAST_CONTRAST = 3


class Tab:
    """A tab in Chromium, driven by its DevTools protocol over a pair of pipes."""

    def __init__(self, commands, replies):
        self.commands, self.replies = commands, replies
        self.unread, self.count, self.session = b"", 0, {}
        target = self.call("Target.createTarget", url="about:blank")
        self.session = self.call("Target.attachToTarget", flatten=True, **target)

    def call(self, method, **params):
        self.count += 1
        command = {"id": self.count, "method": method, "params": params, **self.session}
        os.write(self.commands, json.dumps(command).encode() + b"\0")
        while True:
            while b"\0" not in self.unread:
                assert select.select([self.replies], [], [], 60)[0], f"no reply to {method}"
                more = os.read(self.replies, 1 << 20)
                assert more, "Chromium has gone"
                self.unread += more
            text, self.unread = self.unread.split(b"\0", 1)
            reply = json.loads(text)
            if reply.get("id") == self.count:
                assert "error" not in reply, reply
                return reply["result"]

    def run(self, script):
        return self.call("Runtime.evaluate", expression=script, returnByValue=True)["result"].get("value")

    def wait_for(self, script):
        deadline = time.monotonic() + 60
        while not self.run(script):
            assert time.monotonic() < deadline, f"this never came true: {script}"
            time.sleep(0.05)

    def settle(self):
        self.wait_for("document.getAnimations().length == 0")

    def set_theme(self, theme):
        self.call("Emulation.setEmulatedMedia", features=[
            {"name": "forced-colors", "value": "active" if theme else "none"},
            {"name": "prefers-color-scheme", "value": theme or "light"},
            {"name": "prefers-reduced-motion", "value": "reduce"},
        ])
        self.settle()

    def click(self, label):
        button = f"[...document.querySelectorAll('button')].find(b => b.textContent == '{label}')"
        self.wait_for(f"!!{button}")
        self.run(f"{button}.click()")
        self.settle()

    def mouse(self, kind, x, y):
        self.call("Input.dispatchMouseEvent", type=kind, x=x, y=y, button="left", buttons=1, clickCount=1)

    def picture(self, x, y, width, height):
        clip = {"x": x, "y": y, "width": width, "height": height, "scale": 1}
        return base64.b64decode(self.call("Page.captureScreenshot", clip=clip)["data"])

    def color_at(self, x, y):
        png, at, packed = self.picture(x, y, 1, 1), 8, b""
        while at < len(png):
            size, kind = struct.unpack_from(">I4s", png, at)
            if kind == b"IDAT":
                packed += png[at + 8:at + 8 + size]
            at += 12 + size

        # A lone pixel has no neighbors, so every PNG filter leaves it as it is.
        return zlib.decompress(packed)[1:4].hex()


class QuietHandler(http.server.SimpleHTTPRequestHandler):
    def log_message(self, *_):
        pass


@contextlib.contextmanager
def open_page():
    chromium = os.environ.get("CHROME_PATH") or os.environ.get("CHROME") or shutil.which("chromium")
    assert chromium, "Chromium isn't on PATH, and CHROME_PATH doesn't name it"
    handler = functools.partial(QuietHandler, directory=os.environ["SITE"])
    server = http.server.ThreadingHTTPServer(("127.0.0.1", 0), handler)
    threading.Thread(target=server.serve_forever, daemon=True).start()
    (its_commands, commands), (replies, its_replies) = os.pipe(), os.pipe()
    with tempfile.TemporaryDirectory(ignore_cleanup_errors=True) as profile:
        # It reads commands from descriptor 3, and replies on 4.
        browser = subprocess.Popen(
            ["sh", "-c", 'exec "$@" 3<&0 4>&1 </dev/null >/dev/null', "sh", chromium, "--headless",
             "--no-sandbox", "--remote-debugging-pipe", "--force-color-profile=srgb",
             f"--user-data-dir={profile}"],
            stdin=its_commands, stdout=its_replies, stderr=subprocess.DEVNULL)
        os.close(its_commands)
        os.close(its_replies)
        try:
            tab = Tab(commands, replies)
            tab.call("Emulation.setDeviceMetricsOverride", width=1280, height=800, deviceScaleFactor=1, mobile=False)
            tab.set_theme(None)
            tab.call("Page.navigate", url=f"http://127.0.0.1:{server.server_port}/")
            yield tab
        finally:
            browser.terminate()
            browser.wait()


def contrast(*colors):
    def lightness(color):
        shares = [byte / 255 for byte in bytes.fromhex(color)]
        linear = [s / 12.92 if s <= 0.04045 else ((s + 0.055) / 1.055) ** 2.4 for s in shares]
        return 0.05 + sum(weight * s for weight, s in zip([0.2126, 0.7152, 0.0722], linear))

    return max(map(lightness, colors)) / min(map(lightness, colors))


def faults_of_paper(tab, paper, left, top, size):
    tab.set_theme(None)
    inside = (left + 10, top + 10, size - 20, size - 20)
    plain = tab.picture(*inside)
    for theme in ["light", "dark"]:
        tab.set_theme(theme)
        if tab.picture(*inside) != plain:
            yield f"a {theme} theme changes what's on the paper"

        shown = tab.color_at(left + 20, top + 20)
        if shown != paper:
            yield f"in a {theme} theme the paper is #{shown}, and not #{paper}"

        page = tab.color_at(left - 10, top + 100)
        if max(contrast(tab.color_at(left + x, top + 100), page) for x in [-1, 1]) < LEAST_CONTRAST:
            yield f"in a {theme} theme the paper's edge can't be told from the page"


def faults_of_page(tab):
    tab.click("Loops")
    left, top, size = tab.run(
        "(({x, y, width}) => [x, y, width].map(Math.round))(document.querySelector('.sheet').getBoundingClientRect())")
    for ink, paper in PAPERS.items():
        tab.click(ink)
        tab.wait_for("document.querySelectorAll('.strand').length == 64")
        for fault in faults_of_paper(tab, paper, left, top, size):
            yield f"{ink}, finished: {fault}"

        tab.mouse("mousePressed", left + 200, top + 200)
        tab.mouse("mouseMoved", left + 400, top + 300)
        tab.wait_for("!!document.querySelector('#paper .hand')")
        for fault in faults_of_paper(tab, paper, left, top, size):
            yield f"{ink}, while drawing: {fault}"

        tab.mouse("mouseReleased", left + 400, top + 300)
        tab.click("Loops")


with open_page() as tab:
    faults = list(faults_of_page(tab))
sys.exit("\n".join(faults) or 0)
