"""Drives the built page in Chromium, for what a page test can't do or see: a desktop's scroll bars,
a high-contrast theme, sheets of paper, and where each line of text is drawn."""
import base64
import contextlib
import functools
import http.server
import json
import os
import select
import shutil
import subprocess
import tempfile
import threading
import time

# How many seconds to wait for anything.
PATIENCE = 120


class QuietHandler(http.server.SimpleHTTPRequestHandler):
    def log_message(self, *_):
        pass


@contextlib.contextmanager
def open_tab():
    """Serves the site that SITE names on the loopback address, and gives a tab to look at it in."""
    handler = functools.partial(QuietHandler, directory=os.environ["SITE"])
    server = http.server.ThreadingHTTPServer(("127.0.0.1", 0), handler)
    threading.Thread(target=server.serve_forever, daemon=True).start()
    with tempfile.TemporaryDirectory(ignore_cleanup_errors=True) as profile:
        command = [
            os.environ.get("CHROME_PATH") or shutil.which("chromium") or "google-chrome",
            "--headless", "--remote-debugging-pipe", f"--user-data-dir={profile}",
            "--disable-background-networking", "--disable-back-forward-cache",
            "--force-prefers-reduced-motion",
        ]
        if os.geteuid() == 0:
            command.append("--no-sandbox")  # Chromium won't start as root with its sandbox.

        # Chromium reads commands from descriptor 3, and answers on 4.
        chromium = subprocess.Popen(
            ["sh", "-c", 'exec "$@" 3<&0 4>&1 >/dev/null 2>&1', "sh", *command],
            stdin=subprocess.PIPE, stdout=subprocess.PIPE,
        )
        try:
            yield Tab(chromium, f"http://127.0.0.1:{server.server_port}")
        finally:
            chromium.terminate()
            chromium.wait()
            server.shutdown()


class Tab:
    def __init__(self, chromium, origin):
        self.chromium, self.origin = chromium, origin
        self.unread, self.last_id, self.session, self.is_loaded = b"", 0, {}, False
        target = self.send("Target.createTarget", url="about:blank")
        self.session = self.send("Target.attachToTarget", flatten=True, **target)
        self.send("Page.enable")

    def receive(self):
        while b"\0" not in self.unread:
            is_ready, *_ = select.select([self.chromium.stdout], [], [], PATIENCE)
            more = is_ready and self.chromium.stdout.read1(1 << 20)
            assert more, "Chromium has stopped answering"
            self.unread += more
        text, self.unread = self.unread.split(b"\0", 1)
        message = json.loads(text)
        self.is_loaded |= message.get("method") == "Page.loadEventFired"
        return message

    def send(self, method, **params):
        self.last_id += 1
        message = {"id": self.last_id, "method": method, "params": params, **self.session}
        self.chromium.stdin.write(json.dumps(message).encode() + b"\0")
        self.chromium.stdin.flush()
        while (reply := self.receive()).get("id") != self.last_id:
            pass
        assert "error" not in reply, reply
        return reply["result"]

    def call(self, function, *arguments):
        """Calls a JavaScript function in the page, and gives its answer."""
        expression = f"({function})(...{json.dumps(arguments)})"
        reply = self.send(
            "Runtime.evaluate", expression=expression, awaitPromise=True, returnByValue=True
        )
        assert "exceptionDetails" not in reply, reply["exceptionDetails"]
        return reply["result"].get("value")

    def wait_for(self, selector, text=""):
        deadline = time.monotonic() + PATIENCE
        while not self.call("""(selector, text) =>
          [...document.querySelectorAll(selector)].some(it => it.textContent.includes(text))
        """, selector, text):
            assert time.monotonic() < deadline, f"{selector} {text} never came"
            time.sleep(0.02)
        self.call("() => document.getAnimations().forEach(it => it.finish())")

    def resize(self, width, height=800, touch=False):
        """A touch screen has larger text, and scroll bars that take no room."""
        self.send("Emulation.setTouchEmulationEnabled", enabled=touch)
        self.send(
            "Emulation.setDeviceMetricsOverride",
            width=width, height=height, deviceScaleFactor=1, mobile=touch,
        )

    def set_theme(self, scheme, is_forced=False):
        """`scheme` is "light" or "dark". A high-contrast theme forces its own colors on the page."""
        self.send("Emulation.setEmulatedMedia", features=[
            {"name": "prefers-color-scheme", "value": scheme},
            {"name": "forced-colors", "value": "active" if is_forced else "none"},
        ])

    def colors_in(self, boxes):
        """The colors of each box's pixels in a picture of the window, with the commonest first."""
        found = self.call("""async (png, boxes) => {
          const picture = await createImageBitmap(new Blob([Uint8Array.from(atob(png), it => it.charCodeAt(0))]))
          const canvas = new OffscreenCanvas(picture.width, picture.height).getContext("2d", { willReadFrequently: true })
          canvas.drawImage(picture, 0, 0)
          return boxes.map(box => {
            const [left, top, right, bottom] = box.map(Math.round), counts = new Map()
            const { data } = canvas.getImageData(left, top, right - left || 1, bottom - top || 1)
            for (const pixel of new Uint32Array(data.buffer)) counts.set(pixel, (counts.get(pixel) ?? 0) + 1)
            return [...counts.keys()].sort((a, b) => counts.get(b) - counts.get(a))
          })
        }""", self.send("Page.captureScreenshot")["data"], boxes)
        return [[tuple(pixel.to_bytes(4, "little")[:3]) for pixel in pixels] for pixels in found]

    def print_to_pdf(self, paper, backgrounds=False):
        """`paper` is its width and height in inches."""
        pdf = self.send(
            "Page.printToPDF", paperWidth=paper[0], paperHeight=paper[1], printBackground=backgrounds
        )
        return base64.b64decode(pdf["data"])

    def visit(self, address):
        self.is_loaded = False
        self.send("Page.navigate", url=self.origin + address)
        while not self.is_loaded:
            self.receive()
        self.wait_for("#trial")

    def open_receipts(self, name):
        self.call("""() => document.querySelector("#customers input").select()""")
        self.send("Input.insertText", text=name)
        self.wait_for("#customers tbody tr:only-child button", name)
        self.call("""() => document.querySelector("#customers tbody button").click()""")
        self.wait_for("#statement h2", name)

    def rank_a_hundred(self):
        self.call("""() => {
          const page_size = document.querySelector("#customers select:has([value='100'])")
          page_size.value = "100"
          page_size.dispatchEvent(new Event("change", { bubbles: true }))
        }""")
        self.wait_for("#customers tbody tr:nth-child(11)")
