"""Drives the built page in Chromium, for what Stet's page tests can't do to a browser."""
import base64
import contextlib
import functools
import http.server
import json
import os
import shutil
import struct
import subprocess
import tempfile
import threading
import zlib
from collections import namedtuple

POOL = ".stage > canvas"
PICTURE_WIDTH = 864
Box = namedtuple("Box", "x y width height")

# The page gets a frame only when a script asks, so its clock doesn't depend on the machine's speed.
CLOCK = """
  let now = 0, lastId = 0, waiting = new Map()
  window.requestAnimationFrame = callback => (waiting.set(++lastId, callback), lastId)
  window.cancelAnimationFrame = id => waiting.delete(id)
  window.runFrames = async (count, milliseconds) => {
    for (let frame = 0; frame < count; frame++) {
      const due = waiting
      waiting = new Map()
      now += milliseconds
      for (const callback of due.values()) callback(now)
      await scheduler.postTask(() => {})
    }
  }
  window.withoutDrawing = async work => {
    const pen = CanvasRenderingContext2D.prototype
    const names = ["fill", "stroke", "fillRect", "fillText", "drawImage", "putImageData"]
    const methods = Object.fromEntries(names.map(name => [name, pen[name]]))
    for (const name of names) pen[name] = () => {}
    await work()
    Object.assign(pen, methods)
  }
"""


class QuietHandler(http.server.SimpleHTTPRequestHandler):
    def log_message(self, *_):
        pass


@contextlib.contextmanager
def open_tab(*flags):
    """Serves the site on the loopback address, and gives a tab of a new browser."""
    handler = functools.partial(QuietHandler, directory=os.environ["SITE"])
    server = http.server.ThreadingHTTPServer(("127.0.0.1", 0), handler)
    threading.Thread(target=server.serve_forever, daemon=True).start()
    program = os.environ.get("CHROME_PATH") or shutil.which("chromium") or "google-chrome"

    # Chromium won't start its sandbox as root.
    flags += ("--no-sandbox",) if os.geteuid() == 0 else ()
    with tempfile.TemporaryDirectory(ignore_cleanup_errors=True) as profile:
        # DevTools reads from descriptor 3, and writes to 4.
        browser = subprocess.Popen(
            ["sh", "-c", 'exec "$@" 3<&0 4>&1 >/dev/null 2>&1', "sh", program, "--headless",
             "--remote-debugging-pipe", f"--user-data-dir={profile}", *flags],
            stdin=subprocess.PIPE, stdout=subprocess.PIPE)
        watchdog = threading.Timer(900, browser.kill)
        watchdog.start()
        try:
            yield Tab(browser, f"http://127.0.0.1:{server.server_port}")
        finally:
            watchdog.cancel()
            browser.terminate()
            browser.wait()
            server.shutdown()


class Tab:
    def __init__(self, browser, origin):
        self.browser, self.origin = browser, origin
        self.unread, self.last_id, self.session = b"", 0, None
        target = self.send("Target.createTarget", url="about:blank")["targetId"]
        self.session = self.send("Target.attachToTarget", targetId=target, flatten=True)["sessionId"]
        self.send("Page.enable")
        self.send("Emulation.setFocusEmulationEnabled", enabled=True)
        self.send("Page.addScriptToEvaluateOnNewDocument", source="{" + CLOCK + "}")
        self.resize(1280, 800)

    def send(self, method, **params):
        self.last_id += 1
        message = {"id": self.last_id, "method": method, "params": params}
        if self.session and not method.startswith("Browser."):
            message["sessionId"] = self.session
        self.browser.stdin.write(json.dumps(message).encode() + b"\0")
        self.browser.stdin.flush()
        while True:
            reply = self.receive()
            assert reply.get("method") != "Inspector.targetCrashed", "the tab crashed"
            if reply.get("id") == self.last_id:
                assert "error" not in reply, reply
                return reply["result"]

    def receive(self):
        while b"\0" not in self.unread:
            more = self.browser.stdout.read1(1 << 20)
            assert more, "Chromium has gone"
            self.unread += more
        message, _, self.unread = self.unread.partition(b"\0")
        return json.loads(message)

    def run(self, code):
        reply = self.send("Runtime.evaluate", expression=code, awaitPromise=True, returnByValue=True)
        assert "exceptionDetails" not in reply, reply["exceptionDetails"]
        return reply["result"].get("value")

    def until(self, condition):
        assert self.run(f"""(async () => {{
          for (let i = 0; i < 3000 && !({condition}); i++) await new Promise(go => setTimeout(go, 20))
          return Boolean({condition})
        }})()"""), f"this never came true: {condition}"

    def resize(self, width, height, pixel_ratio=1):
        self.send("Emulation.setDeviceMetricsOverride", width=width, height=height,
                  deviceScaleFactor=pixel_ratio, mobile=False)

    def visit(self, address):
        self.send("Page.navigate", url=self.origin + address)
        while self.receive().get("method") != "Page.loadEventFired":
            pass
        self.until(f"document.querySelector('{POOL}')")
        self.wait(0.5)

    def wait(self, seconds):
        """Lets time pass on the page, at four frames a second."""
        self.run(f"runFrames({round(seconds * 4)}, 250)")

    def skip(self, seconds):
        """The same, but quicker, since nothing is drawn meanwhile."""
        self.run(f"withoutDrawing(() => runFrames({round(seconds * 4)}, 250))")

    def boxes(self, selector):
        return [Box(*box) for box in self.run(f"""[...document.querySelectorAll(`{selector}`)]
          .map(it => it.getBoundingClientRect()).map(it => [it.x, it.y, it.width, it.height])""")]

    def box(self, selector):
        [box] = self.boxes(selector)
        return box

    def texts(self, selector):
        return self.run(f"[...document.querySelectorAll(`{selector}`)].map(it => it.textContent)")

    def point_at(self, x, y):
        self.send("Input.dispatchMouseEvent", type="mouseMoved", x=x, y=y)

    def to_window(self, x, y):
        """The pixel of the window that shows a place in the picture."""
        pool = self.box(POOL)
        scale = pool.width / PICTURE_WIDTH
        return pool.x + x * scale, pool.y + y * scale

    def to_picture(self, box):
        """A box in the window, in the units of the picture."""
        pool = self.box(POOL)
        parts = (box.x - pool.x, box.y - pool.y, box.width, box.height)
        return Box(*(part * PICTURE_WIDTH / pool.width for part in parts))

    def lead_to(self, x, y):
        """Moves the mouse to a place in the picture."""
        self.point_at(*self.to_window(x, y))

    def click(self, selector):
        box = self.box(selector)
        for kind in "mousePressed", "mouseReleased":
            self.send("Input.dispatchMouseEvent", type=kind, button="left", clickCount=1,
                      x=box.x + box.width / 2, y=box.y + box.height / 2)

    def press(self, letter):
        for kind in "keyDown", "keyUp":
            self.send("Input.dispatchKeyEvent", type=kind, key=letter, code="Key" + letter.upper())

    def look(self, box):
        """The colors on the screen in a box, row by row. Reading a canvas's own pixels would move
        it off the GPU."""
        left, top = self.run("[scrollX, scrollY]")
        clip = box._replace(x=box.x + left, y=box.y + top)._asdict() | {"scale": 1}
        shot = self.send("Page.captureScreenshot", clip=clip, optimizeForSpeed=True)
        return decode_png(base64.b64decode(shot["data"]))


def decode_png(png):
    width, _, _, color_type = struct.unpack(">IIBB", png[16:26])
    step = {2: 3, 6: 4}[color_type]
    packed, at = b"", 8
    while at < len(png):
        size, name = struct.unpack(">I4s", png[at:at + 8])
        packed += png[at + 8:at + 8 + size] if name == b"IDAT" else b""
        at += size + 12

    data, rows, above = zlib.decompress(packed), [], bytes(width * step)
    for start in range(0, len(data), width * step + 1):
        # A screenshot that's made for speed stores each row as its difference from the last.
        assert data[start] == 2, "this reads only PNG's Up filter"
        row = data[start + 1:start + 1 + width * step]
        above = bytes((change + byte) & 255 for change, byte in zip(row, above))
        rows.append(list(zip(above[0::step], above[1::step], above[2::step])))
    return rows


def difference(one, other):
    """How far apart two colors are, from 0 to 255."""
    return max(abs(a - b) for a, b in zip(one, other))
