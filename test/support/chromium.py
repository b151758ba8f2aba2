"""Opens the built site in Chromium, for the checks that a page test has no steps for."""

import functools
import http.server
import json
import os
import shutil
import subprocess
import tempfile
import threading


class QuietHandler(http.server.SimpleHTTPRequestHandler):
    def log_message(self, *_):
        pass


class Tab:
    """One tab, driven by the DevTools protocol. Use it in a `with`."""

    def __enter__(self):
        handler = functools.partial(QuietHandler, directory=os.environ["SITE"])
        self.server = http.server.ThreadingHTTPServer(("127.0.0.1", 0), handler)
        threading.Thread(target=self.server.serve_forever, daemon=True).start()

        self.profile = tempfile.TemporaryDirectory(ignore_cleanup_errors=True)
        names = [os.environ.get("CHROME_PATH", ""), "chromium", "chromium-browser", "google-chrome"]
        program = next(filter(None, map(shutil.which, names)))
        flags = ["--headless", "--remote-debugging-pipe", f"--user-data-dir={self.profile.name}"]
        if os.environ.get("STET_NO_BROWSER_SANDBOX") == "1":
            flags.append("--no-sandbox")

        # Chromium reads commands from descriptor 3, and answers on 4.
        self.process = subprocess.Popen(
            ["sh", "-c", 'exec "$@" 3<&0 4>&1 >/dev/null 2>&1', "sh", program, *flags],
            stdin=subprocess.PIPE,
            stdout=subprocess.PIPE,
        )
        self.unread = b""
        self.session = {}
        self.scheme, self.is_forced = None, None
        target = self.send("Target.createTarget", url="about:blank")
        self.session = self.send("Target.attachToTarget", flatten=True, **target)
        self.send("Page.enable")
        return self

    def __exit__(self, *_):
        self.process.stdin.close()
        self.process.wait()
        self.server.shutdown()
        self.profile.cleanup()

    def receive(self, is_wanted):
        while True:
            while b"\0" not in self.unread:
                chunk = self.process.stdout.read1()
                assert chunk, "Chromium has gone"
                self.unread += chunk
            text, self.unread = self.unread.split(b"\0", 1)
            message = json.loads(text)
            if is_wanted(message):
                return message

    def send(self, method, **params):
        command = {"id": 1, "method": method, "params": params, **self.session}
        self.process.stdin.write(json.dumps(command).encode() + b"\0")
        self.process.stdin.flush()
        answer = self.receive(lambda message: "id" in message)
        assert "result" in answer, answer
        return answer["result"]

    def run(self, function, *arguments):
        """Calls a JavaScript function in the page, and gives its answer."""
        call = f"({function})(...{json.dumps(arguments)})"
        answer = self.send("Runtime.evaluate", expression=call, awaitPromise=True, returnByValue=True)
        assert "exceptionDetails" not in answer, answer
        return answer["result"].get("value")

    def settle(self):
        self.run(
            """async () => {
                for (const _ of [1, 2, 3]) await new Promise(requestAnimationFrame)
                await Promise.allSettled(document.getAnimations().map(it => it.finished))
            }"""
        )

    def open(self, query=""):
        self.send("Page.navigate", url=f"http://127.0.0.1:{self.server.server_port}/{query}")
        self.receive(lambda message: message.get("method") == "Page.loadEventFired")
        self.run("async () => { while (!document.querySelector('main')) await new Promise(requestAnimationFrame) }")
        self.settle()

    def resize(self, width, height, pixel_ratio=1):
        self.send(
            "Emulation.setDeviceMetricsOverride",
            width=width, height=height, deviceScaleFactor=pixel_ratio, mobile=False,
        )
        self.settle()

    def set_colors(self, scheme, is_forced):
        if (scheme, is_forced) == (self.scheme, self.is_forced):
            return
        self.scheme, self.is_forced = scheme, is_forced
        features = {
            "prefers-color-scheme": scheme,
            "forced-colors": "active" if is_forced else "none",
            "prefers-reduced-motion": "reduce",
        }
        self.send(
            "Emulation.setEmulatedMedia",
            features=[{"name": name, "value": value} for name, value in features.items()],
        )
        self.settle()

    def click(self, label):
        self.run(
            """label => [...document.querySelectorAll('button')]
                .find(it => (it.ariaLabel ?? it.textContent) == label).click()""",
            label,
        )
        self.settle()

    def seek(self, tick):
        self.run(
            """tick => {
                const slider = document.querySelector('[aria-label=Time]')
                slider.value = tick
                slider.dispatchEvent(new Event('input', { bubbles: true }))
            }""",
            tick,
        )
        self.settle()

    def picture(self, x, y, width, height):
        """The luminance of each pixel in this box of the page, from 0 to 1."""
        clip = {"x": x, "y": y, "width": max(width, 1), "height": max(height, 1), "scale": 1}
        png = self.send("Page.captureScreenshot", clip=clip, optimizeForSpeed=True)["data"]
        return self.run(
            """async png => {
                const image = await createImageBitmap(new Blob([Uint8Array.fromBase64(png)]))
                const pen = new OffscreenCanvas(image.width, image.height).getContext('2d')
                pen.drawImage(image, 0, 0)
                const { data } = pen.getImageData(0, 0, image.width, image.height)
                const linear = at => (data[at] / 255) ** 2.2
                return Array.from({ length: data.length / 4 }, (_, i) =>
                    0.2126 * linear(4 * i) + 0.7152 * linear(4 * i + 1) + 0.0722 * linear(4 * i + 2))
            }""",
            png,
        )
