#!/usr/bin/env python3
"""Measures the built site with the browser's font enlarged, which a page test can't set."""
import functools
import http.server
import itertools
import json
import os
import random
import shutil
import subprocess
import sys
import tempfile
import threading
import time

# Each match's box, and the box of the words in it, as [left, top, right, bottom].
MEASURE = """[...document.querySelectorAll(%s)].map(element => {
  const edges = it => [it.left, it.top, it.right, it.bottom]
  const words = document.createRange()
  words.selectNodeContents(element)
  return {
    name: element.ariaLabel ?? element.textContent,
    box: edges(element.getBoundingClientRect()),
    words: edges(words.getBoundingClientRect()),
  }
})"""

# The page gets a frame only when it's given one, so a slow machine plays the same descent.
HOLD_FRAMES = """{
  let waiting = [], now = 0
  window.requestAnimationFrame = callback => waiting.push(callback)
  window.giveFrames = async count => {
    for (let i = 0; i < count; i++) {
      now += 40
      waiting.splice(0).forEach(callback => callback(now))
      await new Promise(done => setTimeout(done))
    }
  }
}"""

# These are about the widest figures that a descent can show.
WIDEN = """for (const [selector, text] of [
  ["#time", "1888.8\\xa0s"], ["#length", "38.8\\xa0m"], ["#pull b", "288\\xa0g"], ["#spin b", "100"],
  ["#spin small", "Twist is too low"], ["#fleece b", "2888"], ["#fleece small", "2888 of 3682 spun"],
]) document.querySelector(selector).textContent = text"""

SMALLEST_WINDOWS = [(320, 480), (480, 320), (568, 260)]


class QuietFiles(http.server.SimpleHTTPRequestHandler):
    def log_message(self, *_):
        pass


class Tab:
    """A tab in Chromium, which is driven through its debugging pipes, 3 and 4."""

    def __init__(self, chromium, profile, address):
        flags = ["--headless", "--remote-debugging-pipe", f"--user-data-dir={profile}"]

        # Chromium won't start its sandbox for root.
        if os.geteuid() == 0:
            flags.append("--no-sandbox")
        self.process = subprocess.Popen(
            ["sh", "-c", 'exec "$@" 3<&0 4>&1 </dev/null >/dev/null 2>&1', "sh", chromium, *flags],
            stdin=subprocess.PIPE, stdout=subprocess.PIPE, bufsize=0)
        self.address, self.calls, self.unread, self.session = address, 0, b"", {}
        target = self.call("Target.createTarget", url="about:blank")
        self.session = self.call("Target.attachToTarget", **target, flatten=True)
        self.call("Page.enable")
        self.call("Page.addScriptToEvaluateOnNewDocument", source=HOLD_FRAMES)

    def call(self, method, **params):
        self.calls += 1
        request = {"id": self.calls, "method": method, "params": params, **self.session}
        self.process.stdin.write(json.dumps(request).encode() + b"\0")
        while True:
            while b"\0" not in self.unread:
                self.unread += self.process.stdout.read(65536) or sys.exit("Chromium has stopped")
            message, self.unread = self.unread.split(b"\0", 1)
            reply = json.loads(message)
            if reply.get("id") == self.calls:
                assert "error" not in reply and "exceptionDetails" not in reply["result"], reply
                return reply["result"]

    def run(self, script):
        reply = self.call("Runtime.evaluate", expression=script, returnByValue=True, awaitPromise=True)
        return reply["result"].get("value")

    def measure(self, selector):
        found = self.run(MEASURE % json.dumps(selector))
        assert found, f"nothing matches {selector}"
        return found

    def wait_for(self, selector):
        deadline = time.monotonic() + 30
        while not self.run(f"!!document.querySelector({json.dumps(selector)})"):
            assert time.monotonic() < deadline, f"{selector} never came"
            time.sleep(0.02)

        # A dialog slides in.
        self.run("document.getAnimations().forEach(it => it.finish())")

    def click(self, selector):
        self.wait_for(selector)
        self.run(f"document.querySelector({json.dumps(selector)}).click()")

    def set_window(self, width, height, font):
        self.window, self.font = [0, 0, width, height], font
        self.call("Emulation.setDeviceMetricsOverride",
                  width=width, height=height, deviceScaleFactor=1, mobile=False)
        self.call("Page.setFontSizes", fontSizes={"standard": font})

    def start(self, mill, has_touch_screen):
        self.call("Emulation.setTouchEmulationEnabled", enabled=has_touch_screen)
        self.call("Page.navigate", url=self.address)
        self.click(f'[aria-label="{mill}"]')
        self.click("#play")
        self.wait_for("#sign")
        self.run("giveFrames(2)")

    def hold(self, code, beats):
        self.call("Input.dispatchKeyEvent", type="keyDown", code=code)
        self.run(f"giveFrames({6 * beats})")
        self.call("Input.dispatchKeyEvent", type="keyUp", code=code)

    def close(self):
        self.session = {}
        self.call("Browser.close")
        self.process.wait()


def expect(tab, is_so, fault):
    if not is_so:
        sys.exit(f"At {tab.window[2]} by {tab.window[3]}, with the font at {tab.font}: {fault}")


def is_within(inner, outer):
    return all(outer[i] <= inner[i] + 0.01 and inner[i + 2] <= outer[i + 2] + 0.01 for i in (0, 1))


def are_apart(a, b, across=0.0, down=0.0):
    return (max(a[0] - b[2], b[0] - a[2]) >= across - 0.01
            or max(a[1] - b[3], b[1] - a[3]) >= down - 0.01)


def check_buttons(tab, selector, count):
    buttons = tab.measure(selector)
    assert len(buttons) == count
    for it in buttons:
        expect(tab, is_within(it["box"], tab.window), f"{it['name']} is off the screen")
        expect(tab, is_within(it["words"], it["box"]), f"{it['name']} spills out of its button")
    for a, b in itertools.combinations(buttons, 2):
        expect(tab, are_apart(a["box"], b["box"]), f"{a['name']} overlaps {b['name']}")
    return buttons


def check_descent(tab):
    buttons = check_buttons(tab, ".tools button, .pads button", 9)
    for it in buttons[3:]:
        left, top, right, bottom = it["box"]
        expect(tab, min(right - left, bottom - top) >= 44, f"{it['name']} is under 44 pixels")

    figures = tab.measure(".panel :is(h2, b, small, dt, dd)")
    panels = tab.measure(".panel")
    for it in figures:
        expect(tab, is_within(it["words"], tab.window), f"{it['name']} is off the screen")
        expect(tab, any(is_within(it["words"], panel["box"]) for panel in panels),
               f"{it['name']} spills out of its panel")
        for button in buttons:
            expect(tab, are_apart(it["words"], button["box"]),
                   f"{it['name']} overlaps {button['name']}")

    # A line's box is a little deeper than its letters.
    for a, b in itertools.combinations(figures, 2):
        expect(tab, are_apart(a["words"], b["words"], across=3, down=-2),
               f"{a['name']} runs into {b['name']}")

    sign, advice = (it["box"] for it in tab.measure("#sign, .advice span"))
    expect(tab, advice[1] - sign[3] >= 40, "the sign and the advice leave the spindle no room")
    check_mill_is_clear(tab, ".panel, button")


def check_mill_is_clear(tab, selector):
    left, top, right, bottom = tab.measure("#stage")[0]["box"]

    # The panels float over the sides of a wide window, where the mill leaves them a margin.
    margin = min(200, 0.3 * right) if top == 0 else 0
    for it in tab.measure(selector):
        expect(tab, are_apart(it["box"], [left + margin, top, right - margin, bottom]),
               f"{it['name']} covers the mill")


def check_pause(tab):
    check_buttons(tab, "dialog button", 3)
    check_mill_is_clear(tab, "dialog, dialog *")


def check_result(tab):
    dialog = tab.measure("dialog")[0]["box"]
    for it in check_buttons(tab, "dialog button", 4):
        expect(tab, is_within(it["box"], dialog), f"{it['name']} is cut off")


def windows_and_fonts():
    """The smallest windows, those on either side of a change of layout, and others at random."""
    edges = [(359, 640), (360, 480), (400, 480), (499, 320), (500, 320), (560, 359), (561, 360),
             (568, 319), (568, 320), (700, 481), (780, 500), (781, 500), (932, 260), (1280, 800)]
    cases = [(*window, font) for window in SMALLEST_WINDOWS + edges for font in (16, 24)]
    draw = random.Random(1)
    for _ in range(60):
        width, height = draw.choice(SMALLEST_WINDOWS)
        extra = draw.choice([60, 200, 500])
        cases.append(
            (width + draw.randrange(extra), height + draw.randrange(extra), draw.randint(16, 24)))
    return cases


def check_everywhere(tab, check):
    for case in windows_and_fonts():
        tab.set_window(*case)
        check(tab)


def test_the_phones_that_were_reported(tab):
    for window in [(360, 640, 20), (390, 844, 24), (320, 568, 24), (844, 390, 24)]:
        tab.set_window(*window)
        tab.start("Lark Mill", has_touch_screen=True)
        figures = tab.measure("#fleece b, #length, #tufts")
        assert [it["name"] for it in figures] == ["650", "1.2\xa0m", "0 of 3"]
        check_descent(tab)

        # Where there's room, the gap is plainly wider than the space in "0 of 3".
        for a, b in (figures[1:], tab.measure("dt")[2:]):
            expect(tab, are_apart(a["words"], b["words"], across=10, down=-2),
                   f"{a['name']} is too near {b['name']}")
        tab.click("[aria-label=Pause]")
        tab.wait_for("dialog[open]")
        check_pause(tab)


def test_any_window_and_font(tab, has_touch_screen):
    # This mill starts with the longest advice.
    tab.start("Teasel Mill", has_touch_screen)
    tab.run(WIDEN)
    check_everywhere(tab, check_descent)
    tab.click("[aria-label=Pause]")
    tab.wait_for("dialog[open]")
    check_everywhere(tab, check_pause)

    # Climbing on hurried yarn snaps it.
    tab.set_window(568, 320, 16)
    tab.start("Teasel Mill", has_touch_screen)
    tab.hold("Space", beats=6)
    tab.hold("ArrowUp", beats=16)
    tab.wait_for("#joins-left")
    check_everywhere(tab, check_result)


def test_text_grows_where_there_is_room(tab):
    tab.start("Lark Mill", has_touch_screen=False)
    for window, least_growth in [((1280, 800), 1.45), ((768, 1024), 1.45), ((390, 844), 1.1)]:
        widths = []
        for font in (16, 24):
            tab.set_window(*window, font)
            widths.append([it["words"][2] - it["words"][0] for it in tab.measure("dt, dd, .gauge b")])
        for usual, large in zip(*widths):
            expect(tab, large >= least_growth * usual, "the figures haven't grown")


def main():
    names = [os.environ.get("CHROME"), os.environ.get("CHROME_PATH"), "chromium", "google-chrome"]
    chromium = next(filter(None, (shutil.which(name) for name in names if name)), None)
    if not chromium:
        sys.exit("Chromium isn't on PATH, or named by CHROME or CHROME_PATH")

    files = functools.partial(QuietFiles, directory=os.environ["SITE"])
    server = http.server.ThreadingHTTPServer(("127.0.0.1", 0), files)
    threading.Thread(target=server.serve_forever, daemon=True).start()
    with tempfile.TemporaryDirectory(ignore_cleanup_errors=True) as profile:
        tab = Tab(chromium, profile, f"http://127.0.0.1:{server.server_port}/")
        try:
            test_the_phones_that_were_reported(tab)
            test_any_window_and_font(tab, has_touch_screen=True)
            test_any_window_and_font(tab, has_touch_screen=False)
            test_text_grows_where_there_is_room(tab)
        finally:
            tab.close()


if __name__ == "__main__":
    main()
