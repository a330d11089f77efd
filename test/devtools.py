"""Opens the built site in Chromium, for what a page test can't do to a browser."""
import base64
import contextlib
import functools
import http.server
import json
import os
import shutil
import subprocess
import tempfile
import threading
import time

FLAGS = "--headless --no-sandbox --remote-debugging-pipe --no-first-run --disable-background-networking"


class QuietHandler(http.server.SimpleHTTPRequestHandler):
    def log_message(self, *_):
        pass


class Tab:
    def __init__(self, commands, replies, origin):
        self.commands, self.replies, self.origin = commands, replies, origin
        self.last_id, self.unread, self.session = 0, b"", None
        target = self.send("Target.createTarget", url="about:blank")["targetId"]
        self.session = self.send("Target.attachToTarget", targetId=target, flatten=True)["sessionId"]
        self.set_media()

    def send(self, method, **params):
        self.last_id += 1
        command = {"id": self.last_id, "method": method, "params": params}
        if self.session and not method.startswith("Browser."):
            command["sessionId"] = self.session
        os.write(self.commands, json.dumps(command).encode() + b"\0")
        while True:
            while b"\0" not in self.unread:
                more = os.read(self.replies, 1 << 20)
                assert more, "Chromium has gone"
                self.unread += more
            message, self.unread = self.unread.split(b"\0", 1)
            reply = json.loads(message)
            if reply.get("id") == self.last_id:
                assert "error" not in reply, reply
                return reply["result"]

    def run(self, script):
        reply = self.send("Runtime.evaluate", expression=script, awaitPromise=True, returnByValue=True)
        assert "exceptionDetails" not in reply, reply
        return reply["result"].get("value")

    def wait_for(self, condition):
        deadline = time.monotonic() + 60
        while not self.run(f"!!({condition})"):
            assert time.monotonic() < deadline, f"never true: {condition}"
            time.sleep(0.05)

    def settle(self):
        self.run("new Promise(done => requestAnimationFrame(() => requestAnimationFrame(done)))")
        self.wait_for("document.getAnimations().length == 0")

    def set_media(self, **media):
        """Less motion is always asked for, so that the tape starts out paused."""
        media = {"prefers_reduced_motion": "reduce", **media}
        features = [{"name": name.replace("_", "-"), "value": value} for name, value in media.items()]
        self.send("Emulation.setEmulatedMedia", features=features)
        self.settle()

    def visit(self, address, width=1280, height=800):
        self.send("Emulation.setDeviceMetricsOverride",
                  width=width, height=height, deviceScaleFactor=2, mobile=False)
        self.send("Page.navigate", url=self.origin + address)
        self.wait_for("document.querySelector('#party')")
        self.settle()

    def texts(self, selector):
        return self.run(f"[...document.querySelectorAll({selector!r})].map(it => it.textContent.trim())")

    def click(self, label):
        self.run(f"""[...document.querySelectorAll('button')]
            .find(it => (it.ariaLabel ?? it.textContent.trim()) == {label!r}).click()""")
        self.settle()

    def set_field(self, selector, value):
        self.run(f"""{{
            const field = document.querySelector({selector!r})
            field.value = {value!r}
            for (const name of ['input', 'change']) field.dispatchEvent(new Event(name, {{ bubbles: true }}))
        }}""")
        self.settle()

    def follow(self, name):
        for _ in range(30):
            if self.texts("#suspect strong") == [name]:
                return
            self.click("Next guest")
        raise AssertionError(f"{name} isn't there")

    def screenshot(self):
        return base64.b64decode(self.send("Page.captureScreenshot", optimizeForSpeed=True)["data"])

    def colors_at(self, points):
        """The red, green and blue that the window shows at each point."""
        picture = base64.b64encode(self.screenshot()).decode()
        return self.run(f"""(async () => {{
            const bytes = Uint8Array.from(atob('{picture}'), it => it.charCodeAt(0))
            const picture = await createImageBitmap(new Blob([bytes]))
            const pen = new OffscreenCanvas(picture.width, picture.height)
                .getContext('2d', {{ willReadFrequently: true }})
            pen.drawImage(picture, 0, 0)
            return {json.dumps(points)}.map(([x, y]) =>
                [...pen.getImageData(x * devicePixelRatio, y * devicePixelRatio, 1, 1).data].slice(0, 3))
        }})()""")


@contextlib.contextmanager
def open_tab(graphics="--disable-gpu"):
    """A tab in a browser of its own, which has nothing saved. `graphics` has its flags for drawing."""
    names = [os.environ.get("CHROME"), os.environ.get("CHROME_PATH"), "chromium", "google-chrome"]
    chromium = next(filter(None, (name and shutil.which(name) for name in names)), None)
    assert chromium, "Chromium has to be on PATH, or named by CHROME_PATH"
    handler = functools.partial(QuietHandler, directory=os.environ["SITE"])
    with http.server.ThreadingHTTPServer(("127.0.0.1", 0), handler) as server, \
            tempfile.TemporaryDirectory(ignore_cleanup_errors=True) as profile:
        threading.Thread(target=server.serve_forever, daemon=True).start()

        # Chromium reads commands from descriptor 3, and replies on 4.
        browser = subprocess.Popen(
            ["sh", "-c", 'exec "$@" 3<&0 4>&1 </dev/null >/dev/null', "sh",
             chromium, f"--user-data-dir={profile}", *FLAGS.split(), *graphics.split()],
            stdin=subprocess.PIPE, stdout=subprocess.PIPE, stderr=subprocess.DEVNULL)
        try:
            origin = f"http://127.0.0.1:{server.server_port}"
            yield Tab(browser.stdin.fileno(), browser.stdout.fileno(), origin)
        finally:
            browser.terminate()
            browser.wait()
            server.shutdown()
