"""Opens the built site in headless Chromium, and reads the pixels that it paints."""
import base64
import contextlib
import functools
import http.server
import json
import os
import shutil
import subprocess
import tempfile
import threading
import time

NAMES = ["chrome-headless-shell", "chromium", "chromium-browser", "google-chrome"]

DECODE_PICTURE = """async encoded => {
  const bytes = Uint8Array.from(atob(encoded), letter => letter.charCodeAt(0));
  const picture = await createImageBitmap(new Blob([bytes]));
  const pen = new OffscreenCanvas(picture.width, picture.height).getContext("2d");
  pen.drawImage(picture, 0, 0);
  return [picture.width, Array.from(pen.getImageData(0, 0, picture.width, picture.height).data)];
}"""

FIND_BOX = """(selector, index) => {
  for (const animation of document.getAnimations()) animation.finish();
  const element = document.querySelectorAll(selector)[index];
  element.scrollIntoView({ block: "center", behavior: "instant" });
  const { x, y, width, height } = element.getBoundingClientRect();
  return { x: x + scrollX, y: y + scrollY, width, height };
}"""

FIND_BUTTON = """label => {
  const { x, y, width, height } = [...document.querySelectorAll("button")]
    .find(button => (button.ariaLabel ?? button.textContent.trim()) == label).getBoundingClientRect();
  return [x + width / 2, y + height / 2];
}"""


class Tab:
    def __init__(self, browser):
        self.browser, self.unread, self.last_id, self.session = browser, b"", 0, {}
        self.has_arrived = False
        target = self.call("Target.createTarget", url="about:blank")
        self.session = self.call("Target.attachToTarget", flatten=True, **target)

    def call(self, method, **params):
        """Sends one command of the DevTools protocol, and returns its result."""
        self.last_id += 1
        command = {"id": self.last_id, "method": method, "params": params, **self.session}
        self.browser.stdin.write(json.dumps(command).encode() + b"\0")
        self.browser.stdin.flush()
        while (reply := self.receive()).get("id") != self.last_id:
            pass
        assert "result" in reply, f"{method}: {reply}"
        return reply["result"]

    def receive(self):
        while b"\0" not in self.unread:
            more = self.browser.stdout.read1()
            assert more, "Chromium has stopped"
            self.unread += more
        message, self.unread = self.unread.split(b"\0", 1)
        message = json.loads(message)
        self.has_arrived |= message.get("method") == "Page.frameNavigated"
        return message

    def go(self, method, **params):
        """Sends a command that brings up a page, and waits for that."""
        self.call("Page.enable")
        self.has_arrived = False
        self.call(method, **params)
        while not self.has_arrived:
            self.receive()

    def run(self, function, *arguments):
        """Calls a JavaScript function in the page."""
        code = f"({function})(...{json.dumps(arguments)})"
        reply = self.call("Runtime.evaluate", expression=code, awaitPromise=True, returnByValue=True)
        assert "exceptionDetails" not in reply, reply
        return reply["result"].get("value")

    def wait_for(self, selector, seconds=240):
        deadline = time.monotonic() + seconds
        while not self.run("selector => document.querySelector(selector) != null", selector):
            assert time.monotonic() < deadline, f"{selector} never appeared"
            time.sleep(0.1)

    def click(self, label):
        self.run("""label => [...document.querySelectorAll("button")]
          .find(button => button.textContent.trim() == label).click()""", label)

    def press_button(self, label):
        """Unlike `click`, this uses the mouse, so the browser counts it as the player's."""
        self.drag(self.run(FIND_BUTTON, label))

    def tap_button(self, label):
        x, y = self.run(FIND_BUTTON, label)
        self.call("Input.dispatchTouchEvent", type="touchStart", touchPoints=[{"x": x, "y": y}])
        self.call("Input.dispatchTouchEvent", type="touchEnd", touchPoints=[])

    def drag(self, *points, button="left"):
        for kind, (x, y) in [("mousePressed", points[0]), *(("mouseMoved", to) for to in points[1:]),
                             ("mouseReleased", points[-1])]:
            self.call("Input.dispatchMouseEvent", type=kind, x=x, y=y, button=button, clickCount=1)

    def press_keys(self, *keys):
        for key in keys:
            self.call("Input.dispatchKeyEvent", type="keyDown", key=key, text="\r" if key == "Enter" else "")
            self.call("Input.dispatchKeyEvent", type="keyUp", key=key)

    def text(self, selector):
        return self.run("selector => document.querySelector(selector).textContent", selector)

    def pixels(self, selector, index, width):
        """An element as it's painted, with whatever lies over it, in rows of (red, green, blue)."""
        box = self.run(FIND_BOX, selector, index)
        shot = self.call("Page.captureScreenshot", clip={**box, "scale": width / box["width"]})
        row, channels = self.run(DECODE_PICTURE, shot["data"])
        colors = list(zip(channels[0::4], channels[1::4], channels[2::4]))
        return [colors[start:start + row] for start in range(0, len(colors), row)]


class QuietFiles(http.server.SimpleHTTPRequestHandler):
    def log_message(self, *_):
        pass


def find_program():
    named = [os.environ.get("CHROME"), os.environ.get("CHROME_PATH"), *map(shutil.which, NAMES)]
    assert any(named), "Chromium isn't on PATH, and CHROME_PATH isn't set"
    return next(filter(None, named))


@contextlib.contextmanager
def open_site(folder, address):
    files = functools.partial(QuietFiles, directory=folder)
    server = http.server.ThreadingHTTPServer(("127.0.0.1", 0), files)
    threading.Thread(target=server.serve_forever, daemon=True).start()
    with server, tempfile.TemporaryDirectory(ignore_cleanup_errors=True) as profile:
        # Chromium takes commands on descriptor 3, answers on 4, and exits when they're closed.
        command = ["sh", "-c", 'exec "$@" 3<&0 4>&1 </dev/null >/dev/null 2>&1', "sh", find_program()]
        command += ["--headless", "--remote-debugging-pipe", f"--user-data-dir={profile}"]
        command += ["--disable-gpu", "--disable-background-networking", "--mute-audio"]
        # It keeps its sandbox unless the page tests have been told to do without.
        if os.environ.get("STET_NO_BROWSER_SANDBOX") == "1":
            command.append("--no-sandbox")
        with subprocess.Popen(command, stdin=subprocess.PIPE, stdout=subprocess.PIPE) as browser:
            tab = Tab(browser)
            tab.call("Emulation.setDeviceMetricsOverride",
                     width=1280, height=800, deviceScaleFactor=1, mobile=False)
            tab.call("Page.navigate", url=f"http://127.0.0.1:{server.server_port}{address}")
            yield tab
