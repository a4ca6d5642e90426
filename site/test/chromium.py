"""Opens the built site in Chromium, and drives it by the DevTools protocol."""
import contextlib
import functools
import http.server
import json
import os
import shutil
import signal
import subprocess
import tempfile
import threading
import time

# Python can't read a PNG by itself, so the page does. Each pixel comes back as one number.
DECODE = """(async png => {
  const bytes = Uint8Array.from(atob(png), letter => letter.charCodeAt(0))
  const picture = await createImageBitmap(new Blob([bytes]))
  const pen = new OffscreenCanvas(picture.width, picture.height).getContext("2d")
  pen.drawImage(picture, 0, 0)
  return [...new Uint32Array(pen.getImageData(0, 0, picture.width, picture.height).data.buffer)]
})"""


class Tab:
    def __init__(self, browser, address):
        self.browser, self.address, self.session, self.last_id = browser, address, None, 0
        target = self.call("Target.createTarget", url="about:blank")["targetId"]
        self.session = self.call("Target.attachToTarget", targetId=target, flatten=True)["sessionId"]
        self.call("Page.enable")

        # The page pauses a turn if it loses the focus.
        self.call("Emulation.setFocusEmulationEnabled", enabled=True)

    def call(self, method, **params):
        self.last_id += 1
        request = {"id": self.last_id, "method": method, "params": params}
        if self.session:
            request["sessionId"] = self.session
        self.browser.stdin.write(json.dumps(request).encode() + b"\0")
        self.browser.stdin.flush()
        while (reply := self.read_message()).get("id") != self.last_id:
            pass
        assert "error" not in reply, reply
        return reply["result"]

    def read_message(self):
        message = bytearray()
        while (byte := self.browser.stdout.read(1)) != b"\0":
            assert byte, "Chromium has stopped"
            message += byte
        return json.loads(message)

    def run(self, script):
        reply = self.call("Runtime.evaluate", expression=script, awaitPromise=True, returnByValue=True)
        assert "exceptionDetails" not in reply, reply
        return reply["result"].get("value")

    def wait_until(self, condition):
        deadline = time.monotonic() + 30
        while not self.run(condition):
            assert time.monotonic() < deadline, f"{condition} never came true"
            time.sleep(0.02)

    def before_each_page(self, script):
        return self.call("Page.addScriptToEvaluateOnNewDocument", source=script)["identifier"]

    def open_page(self):
        self.call("Page.navigate", url=self.address)
        self.run("new Promise(done => document.readyState == 'complete' ? done() : onload = () => done())")

    def wait_for(self, text):
        deadline = time.monotonic() + 60
        while text not in (shown := self.run("document.body?.textContent ?? ''")):
            assert time.monotonic() < deadline, f"{text!r} never appeared in {shown!r}"
            time.sleep(0.02)

    def click(self, label):
        self.wait_for(label)
        buttons = "[...document.querySelectorAll('button')]"
        self.run(f"{buttons}.find(button => button.textContent == {json.dumps(label)}).click()")

    def press(self, key, at=None):
        """`at` is when the keyboard says that it was pressed, in seconds since 1970."""
        for kind in ["keyDown", "keyUp"]:
            self.call("Input.dispatchKeyEvent", type=kind, key=key, timestamp=at or time.time())

    def colors(self, x, y, width, height):
        """The red, green and blue of each pixel in a part of the page."""
        clip = {"x": round(x), "y": round(y), "width": round(width), "height": round(height), "scale": 1}
        png = self.call("Page.captureScreenshot", clip=clip)["data"]
        return [tuple(pixel.to_bytes(4, "little")[:3]) for pixel in self.run(f"{DECODE}('{png}')")]


class QuietHandler(http.server.SimpleHTTPRequestHandler):
    def log_message(self, *_):
        pass


@contextlib.contextmanager
def open_tab(site):
    handler = functools.partial(QuietHandler, directory=site)
    server = http.server.ThreadingHTTPServer(("127.0.0.1", 0), handler)
    threading.Thread(target=server.serve_forever, daemon=True).start()

    program = os.environ.get("CHROME_PATH") or shutil.which("chromium")
    assert program, "Chromium isn't on the PATH"
    with tempfile.TemporaryDirectory(ignore_cleanup_errors=True) as profile:
        flags = ["--headless", "--remote-debugging-pipe", "--disable-background-networking"]
        flags.append("--autoplay-policy=document-user-activation-required")
        if os.geteuid() == 0:
            flags.append("--no-sandbox")  # Chromium won't start as root without this.

        # Chromium takes commands on descriptor 3, and replies on 4.
        browser = subprocess.Popen(
            ["sh", "-c", 'exec "$@" 3<&0 4>&1 </dev/null >/dev/null 2>&1', "sh", program]
            + flags + [f"--user-data-dir={profile}"],
            stdin=subprocess.PIPE,
            stdout=subprocess.PIPE,
            start_new_session=True,
        )
        try:
            yield Tab(browser, f"http://127.0.0.1:{server.server_port}/")
        finally:
            os.killpg(browser.pid, signal.SIGKILL)
            browser.wait()
