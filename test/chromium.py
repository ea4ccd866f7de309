"""Serves the built page and drives it in Chromium, for the scripts beside this. It isn't a test."""
import contextlib
import functools
import http.server
import json
import os
import shutil
import subprocess
import sys
import tempfile
import threading
import time

# This stops the valley's clock, which then moves only by `skip`.
STOPPED_CLOCK = """{
  const onFrame = requestAnimationFrame.bind(window);
  let now = performance.now();
  window.requestAnimationFrame = draw => onFrame(() => draw(now));
  window.skip = seconds => {
    now += 1000 * seconds;
    return new Promise(done => onFrame(() => onFrame(done)));
  };
  skip(1);
}"""


def eventually(what, condition, seconds=30):
    deadline = time.monotonic() + seconds
    while not condition():
        if time.monotonic() > deadline:
            sys.exit(f"failed: {what}")
        time.sleep(0.05)
    print(f"ok: {what}")


class Browser:
    """One tab of a headless Chromium, driven through its debugging pipe."""

    def __init__(self, program, profile):
        flags = ["--headless", "--no-sandbox", "--remote-debugging-pipe", "--window-size=800,600"]
        self.process = subprocess.Popen(
            ["sh", "-c", 'exec "$@" 3<&0 4>&1 >/dev/null 2>&1', "sh", program, *flags,
             "--disable-background-networking", f"--user-data-dir={profile}"],
            stdin=subprocess.PIPE, stdout=subprocess.PIPE)
        self.calls, self.session = 0, {}
        target = self.call("Target.createTarget", url="about:blank")
        self.session = self.call("Target.attachToTarget", flatten=True, **target)
        self.call("Page.enable")

    def call(self, method, **params):
        self.calls += 1
        message = {"id": self.calls, "method": method, "params": params, **self.session}
        self.process.stdin.write(json.dumps(message).encode() + b"\0")
        self.process.stdin.flush()
        while (reply := self.receive()).get("id") != self.calls:
            pass
        return reply["result"]

    def receive(self):
        reply = bytearray()
        while (byte := self.process.stdout.read(1)) != b"\0":
            if not byte:
                sys.exit("Chromium has gone")
            reply += byte
        return json.loads(reply)

    def run(self, script):
        reply = self.call("Runtime.evaluate", expression=script, userGesture=True,
                          returnByValue=True, awaitPromise=True)
        return reply["result"].get("value")

    def has(self, selector):
        return self.run(f"!!document.querySelector({selector!r})")

    def wait_for(self, selector):
        eventually(f"the page has {selector}", lambda: self.has(selector), seconds=60)

    def wait_for_button(self, label):
        """Returns a script that finds the button."""
        buttons = "[...document.querySelectorAll('button')]"
        button = f"{buttons}.find(each => each.innerText.includes({label!r}))"
        eventually(f"there's a button for {label}", lambda: self.run(f"!!{button}"))
        return button

    def click(self, label):
        self.run(f"{self.wait_for_button(label)}.click()")

    def mouse(self, kind, x, y, button="left"):
        self.call("Input.dispatchMouseEvent", type=kind, x=x, y=y, button=button)

    def click_at(self, x, y):
        for kind in ["mouseMoved", "mousePressed", "mouseReleased"]:
            self.mouse(kind, x, y)

    def drag(self, start, end, y):
        for kind, x in [("mouseMoved", start), ("mousePressed", start),
                        ("mouseMoved", end), ("mouseReleased", end)]:
            self.mouse(kind, x, y)

    def key(self, kind, key):
        code = f"Digit{key}" if key.isdigit() else key
        self.call("Input.dispatchKeyEvent", type=kind, key=key, code=code)

    def press(self, key):
        self.key("keyDown", key)
        self.key("keyUp", key)

    def resize(self, width, height, is_phone=False):
        self.call("Emulation.setDeviceMetricsOverride",
                  width=width, height=height, deviceScaleFactor=1, mobile=is_phone)

    def set_out_with_a_stopped_clock(self):
        """Time then passes in the valley only by `skip` and `let_pass`."""
        self.wait_for_button("Set out")
        self.run(STOPPED_CLOCK)
        self.click("Set out")
        self.wait_for(".sheet")

    def skip(self, seconds):
        """Gives the page one frame, so long after the last."""
        self.run(f"skip({seconds})")

    def let_pass(self, seconds):
        for _ in range(seconds):
            self.skip(1)

    def close(self):
        self.process.stdin.close()
        self.process.wait()


class QuietHandler(http.server.SimpleHTTPRequestHandler):
    """Serves the built page."""

    def log_message(self, *_):
        pass


def find_chromium():
    """Ends the script as skipped if there's none."""
    program = os.environ.get("CHROME_PATH") or shutil.which("chromium")
    if not program:
        with open(os.environ["SKIP_FILE"], "w") as reason:
            reason.write("Chromium isn't installed")
        sys.exit()
    return program


@contextlib.contextmanager
def first_visit(valley=1, before_page=None, handler=QuietHandler):
    """A new browser at a valley's title. `before_page` is a script to run before the page's own."""
    program = find_chromium()
    site = functools.partial(handler, directory=os.environ["SITE"])
    server = http.server.ThreadingHTTPServer(("127.0.0.1", 0), site)
    threading.Thread(target=server.serve_forever, daemon=True).start()
    with tempfile.TemporaryDirectory(ignore_cleanup_errors=True) as profile:
        browser = Browser(program, profile)
        try:
            if before_page:
                browser.call("Page.addScriptToEvaluateOnNewDocument", source="{" + before_page + "}")
            address = f"http://127.0.0.1:{server.server_port}/?valley={valley}"
            browser.call("Page.navigate", url=address)
            yield browser
        finally:
            browser.close()
