#!/usr/bin/env python3
"""Looks at the built page's pixels in a high-contrast theme, which a page test can't turn on."""
import collections
import contextlib
import functools
import http.server
import json
import os
import shutil
import signal
import statistics
import subprocess
import sys
import tempfile
import threading
import time

# The color of each pixel in each of the boxes, from a picture of the window.
PIXELS = """async (picture, boxes) => {
  const bytes = Uint8Array.from(atob(picture), letter => letter.charCodeAt(0))
  const image = await createImageBitmap(new Blob([bytes]))
  const canvas = new OffscreenCanvas(image.width, image.height).getContext("2d")
  canvas.drawImage(image, 0, 0)
  return boxes.map(box => [...new Uint32Array(canvas.getImageData(...box).data.buffer)])
}"""

BOXES = """(selector, margin) => [...document.querySelectorAll(selector)].map(element => {
  const box = element.getBoundingClientRect()
  const [x, y] = [Math.round(box.left) - margin, Math.round(box.top) - margin]
  return [x, y, Math.round(box.right) + margin - x, Math.round(box.bottom) + margin - y]
}).filter(box => box[2] > 0 && box[3] > 0)"""


class Tab:
    """A tab of Chromium, which is driven by the DevTools protocol over a pair of pipes."""

    def __init__(self, browser):
        self.browser, self.calls, self.unread, self.session = browser, 0, b"", {}
        target = self.call("Target.createTarget", url="about:blank")["targetId"]
        self.session = self.call("Target.attachToTarget", targetId=target, flatten=True)
        self.call(
            "Emulation.setDeviceMetricsOverride",
            width=1400, height=2600, deviceScaleFactor=1, mobile=False,
        )

    def call(self, method, **params):
        self.calls += 1
        request = {"id": self.calls, "method": method, "params": params, **self.session}
        self.browser.stdin.write(json.dumps(request).encode() + b"\0")
        self.browser.stdin.flush()
        while True:
            while b"\0" not in self.unread:
                self.unread += self.browser.stdout.read1() or sys.exit("Chromium has stopped")
            text, self.unread = self.unread.split(b"\0", 1)
            reply = json.loads(text)
            if reply.get("id") == self.calls:
                return reply["result"]

    def run(self, function, *arguments):
        code = f"({function})(...{json.dumps(arguments)})"
        reply = self.call(
            "Runtime.evaluate", expression=code, awaitPromise=True, returnByValue=True,
        )
        assert "exceptionDetails" not in reply, reply
        return reply["result"].get("value")

    def visit(self, address):
        self.call("Page.navigate", url=address)
        while not self.run(BOXES, ".sizes td", 0):
            time.sleep(0.1)

    def take_picture(self, scheme, is_forced):
        self.call("Emulation.setEmulatedMedia", features=[
            {"name": "forced-colors", "value": "active" if is_forced else "none"},
            {"name": "prefers-color-scheme", "value": scheme},
        ])
        self.run("""async () => {
          await new Promise(requestAnimationFrame)
          for (const animation of document.getAnimations()) animation.finish()
        }""")
        self.picture = self.call("Page.captureScreenshot")["data"]

    def pixels(self, selector, margin=0):
        return self.run(PIXELS, self.picture, self.run(BOXES, selector, margin))


@contextlib.contextmanager
def open_tab(chromium):
    with tempfile.TemporaryDirectory(ignore_cleanup_errors=True) as profile:
        command = [chromium, "--headless", "--remote-debugging-pipe", f"--user-data-dir={profile}"]
        if os.geteuid() == 0:
            command.append("--no-sandbox")  # Chromium won't start as root without this.

        # Chromium reads from descriptor 3 and writes to 4.
        wrapper = ["sh", "-c", 'exec "$@" 3<&0 4>&1 </dev/null >/dev/null 2>&1', "sh"]
        browser = subprocess.Popen(wrapper + command, stdin=subprocess.PIPE, stdout=subprocess.PIPE)
        try:
            yield Tab(browser)
        finally:
            browser.terminate()
            browser.wait()


def serve(folder):
    class Files(http.server.SimpleHTTPRequestHandler):
        def log_message(self, *_):
            pass

    handler = functools.partial(Files, directory=folder)
    server = http.server.ThreadingHTTPServer(("127.0.0.1", 0), handler)
    threading.Thread(target=server.serve_forever, daemon=True).start()
    return f"http://127.0.0.1:{server.server_port}/"


def channels(color):
    return [color >> shift & 255 for shift in (0, 8, 16)]


@functools.cache
def luminance(color):
    shares = [channel / 255 for channel in channels(color)]
    linear = [it / 12.92 if it <= 0.04045 else ((it + 0.055) / 1.055) ** 2.4 for it in shares]
    return 0.2126 * linear[0] + 0.7152 * linear[1] + 0.0722 * linear[2]


def contrast(first, second):
    darker, lighter = sorted([luminance(first), luminance(second)])
    return (lighter + 0.05) / (darker + 0.05)


def commonest(pixels):
    return collections.Counter(pixels).most_common(1)[0][0]


def stands_out(pixels, background):
    """The highest contrast of any of the pixels, as WCAG measures it."""
    return max(contrast(pixel, background) for pixel in set(pixels))


def look_of(area):
    """Each channel's average and its spread, which tells a hatched area from a flat one."""
    measures = (statistics.fmean, statistics.pstdev)
    return [measure(channel) for channel in zip(*map(channels, area)) for measure in measures]


def distance(first, second):
    return max(abs(a - b) for a, b in zip(look_of(first), look_of(second)))


# What the shop's legend and totals have a swatch for, and the parts that each stands for.
PARTS = {f"service-{id}": f".service-{id}:not(.extra) i" for id in range(4)} | {
    f"use-{use}": f".part.use-{use}"
    for use in ["overhead", "own", "extra", "stranded", "offcut", "spare"]
}


def check_the_shop(tab, scheme):
    """Gives what's wrong with the shop's bars, its swatches and its picked size."""
    bars = ".machine:not(.spare) .bar, .total .bar"
    tab.take_picture(scheme, is_forced=False)
    ordinary = tab.pixels(bars, margin=-3)
    tab.take_picture(scheme, is_forced=True)
    forced = tab.pixels(bars, margin=-3)
    assert len(ordinary) == len(forced) == 8 * 2 + 2
    if any(distance(before, after) > 3 for before, after in zip(ordinary, forced)):
        yield "a bar doesn't have its parts"

    # The widest part of each kind, against every swatch.
    looks = {name: max(tab.pixels(part, margin=-2), key=len) for name, part in PARTS.items()}
    for name in PARTS:
        swatches = tab.pixels(f".swatch.{name}, .{name} .swatch", margin=-2)
        assert swatches
        for swatch in swatches:
            if [other for other, look in looks.items() if distance(swatch, look) < 12] != [name]:
                yield f"the swatch of {name} doesn't match its parts alone"

    [name] = tab.pixels(".sizes [aria-current=true]", margin=-2)
    if stands_out(name, commonest(name)) < 4.5:
        yield "the picked size's name is hard to read"


# Labels each element that shows nothing but its background, each that has only text, and each icon.
LABEL = """() => {
  const labels = new Set()
  const leaves = "body *:not(:has(*), input, svg *, :disabled, .sr-only), :not(:disabled) > svg"
  for (const element of document.querySelectorAll(leaves)) {
    const style = getComputedStyle(element)
    const isPainted = style.backgroundImage != "none" || style.backgroundColor != "rgba(0, 0, 0, 0)"
    const hasText = element.textContent.trim() != ""
    const kind = element.matches("svg") ? "icon" : hasText ? "text" : isPainted && "mark"
    if (!kind || !element.checkVisibility()) continue
    element.dataset.checked = `${kind} ${element.closest("[class]:not(svg)").className}`
    labels.add(element.dataset.checked)
  }
  return [...labels]
}"""

# Takes a zone down on a count that's too small, so that the other kinds of mark are drawn.
CAUSE_AN_OUTAGE = """async () => {
  for (const control of ["[aria-label*='Pack whole copies']", "[role=tab]:nth-child(2)"]) {
    document.querySelector(control).click()
    await new Promise(requestAnimationFrame)
  }
  scrollTo({ top: 0, behavior: "instant" })
  return document.querySelectorAll(".waiting").length
}"""


def check_everything_shows(tab, scheme):
    """Gives whatever the ordinary look paints or writes, and that doesn't stand out when forced."""
    tab.take_picture(scheme, is_forced=False)
    labels = tab.run(LABEL)
    assert {label.split()[0] for label in labels} == {"mark", "text", "icon"}
    tab.take_picture(scheme, is_forced=True)
    page = commonest(tab.pixels(".masthead")[0])
    for label in labels:
        selector = f"[data-checked='{label}']"
        if label.startswith("mark"):
            if any(stands_out(mark, page) < 3 for mark in tab.pixels(selector, margin=1)):
                yield f"{label} can't be seen"
        else:
            least = 3 if label.startswith("icon") else 4.5
            if any(stands_out(it, commonest(it)) < least for it in tab.pixels(selector, margin=-2)):
                yield f"{label} is hard to read"


def main():
    names = [os.environ.get("CHROME_PATH", ""), "chromium", "chromium-browser", "google-chrome"]
    chromium = next(filter(None, map(shutil.which, names)), None)
    if not chromium:
        with open(os.environ["SKIP_FILE"], "w") as reason:
            reason.write("Chromium wasn't found")
        return

    signal.signal(signal.SIGALRM, lambda *_: sys.exit("The page took too long"))
    signal.alarm(240)
    address, faults = serve(os.environ["SITE"]), []
    with open_tab(chromium) as tab:
        for scheme in ["light", "dark"]:
            tab.visit(f"{address}?{scheme}")
            found = [*check_the_shop(tab, scheme), *check_everything_shows(tab, scheme)]
            assert tab.run(CAUSE_AN_OUTAGE) > 0
            found += check_everything_shows(tab, scheme)
            faults += [f"{scheme}: {fault}" for fault in found]

    if faults:
        sys.exit("\n".join(dict.fromkeys(faults)))


main()
