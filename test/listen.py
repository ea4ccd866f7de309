#!/usr/bin/env python3
"""Plays the built page in Chromium, and listens to what it sends to the headphones.

Page tests never run the audio thread, so this is what shows that the game is wired to the mixer.
"""
import concurrent.futures
import contextlib
import functools
import http.server
import json
import os
import shutil
import subprocess
import sys
import tempfile
import threading
import time

LEFT, RIGHT = 0, 1

# The strongest partial of each bell, in hertz.
CHURCH, CHAPEL, SCHOOL = 392, 880, 1568

# This runs before the page, and taps whatever it connects to the speakers.
TAP = """
const connect = AudioNode.prototype.connect;
const ears = [];
let splitter;
const connected = Promise.withResolvers();

// The meter is loaded along with the page's own sound, so that it's in time for the first sample.
const addModule = Worklet.prototype.addModule;
Worklet.prototype.addModule = async function (...given) {
  await addModule.call(this, "/meter.js");
  return addModule.apply(this, given);
};
AudioNode.prototype.connect = function (target) {
  splitter = connect.call(this, new ChannelSplitterNode(this.context));
  for (const side of [0, 1]) {
    const ear = new AnalyserNode(this.context, { fftSize: 8192, smoothingTimeConstant: 0 });
    ears[side] = connect.call(splitter, ear, side);
  }
  connected.resolve();
  return connect.call(this, target);
};
window.levels = [];
window.meterLeftEar = async hertz => {
  await connected.promise;
  const options = { numberOfOutputs: 0, processorOptions: { hertz } };
  const meter = new AudioWorkletNode(splitter.context, "meter", options);
  meter.port.onmessage = event => levels.push(event.data);
  connect.call(splitter, meter, 0);
};
window.stallSound = async (after, seconds) => {
  const sleep = seconds => new Promise(wake => setTimeout(wake, 1000 * seconds));
  await connected.promise;
  await sleep(after);
  await splitter.context.suspend();
  await sleep(seconds);
  await splitter.context.resume();
};
window.loudness = side => {
  const wave = new Float32Array(8192);
  ears[side]?.getFloatTimeDomainData(wave);
  return Math.sqrt(wave.reduce((sum, sample) => sum + sample * sample, 0) / wave.length);
};
window.decibels = (side, hertz) => {
  const spectrum = new Float32Array(4096);
  ears[side].getFloatFrequencyData(spectrum);
  return Math.max(spectrum[Math.round(hertz * 8192 / ears[side].context.sampleRate)], -200);
};
"""

# This gives one pitch's level in each 50 ms. It's on the audio thread, so it misses no sample.
METER = b"""
registerProcessor("meter", class extends AudioWorkletProcessor {
  count = 0; x = 0; y = 0;
  constructor({ processorOptions: { hertz } }) {
    super();
    this.step = 2 * Math.PI * hertz / sampleRate;
  }
  process([[wave = []]]) {
    for (const sample of wave) {
      this.x += sample * Math.cos(this.step * this.count);
      this.y += sample * Math.sin(this.step * this.count);
      if (++this.count < 0.05 * sampleRate) continue;
      this.port.postMessage(2 * Math.hypot(this.x, this.y) / this.count);
      this.count = this.x = this.y = 0;
    }
    return true;
  }
});
"""


class Browser:
    """One tab of a headless Chromium, driven through its debugging pipe."""

    def __init__(self, program, profile):
        flags = ["--headless", "--no-sandbox", "--remote-debugging-pipe", "--window-size=800,600"]
        self.process = subprocess.Popen(
            ["sh", "-c", 'exec "$@" 3<&0 4>&1 >/dev/null 2>&1', "sh", program, *flags,
             "--disable-background-networking", f"--user-data-dir={profile}"],
            stdin=subprocess.PIPE, stdout=subprocess.PIPE)
        self.calls, self.session = 0, {}
        target = self.call("Target.createTarget", url="about:blank")
        self.session = self.call("Target.attachToTarget", flatten=True, **target)
        self.call("Page.enable")
        self.call("Page.addScriptToEvaluateOnNewDocument", source="{" + TAP + "}")

    def call(self, method, **params):
        self.calls += 1
        message = {"id": self.calls, "method": method, "params": params, **self.session}
        self.process.stdin.write(json.dumps(message).encode() + b"\0")
        self.process.stdin.flush()
        while (reply := self.receive()).get("id") != self.calls:
            pass
        return reply["result"]

    def receive(self):
        reply = bytearray()
        while (byte := self.process.stdout.read(1)) != b"\0":
            if not byte:
                sys.exit("Chromium has gone")
            reply += byte
        return json.loads(reply)

    def run(self, script):
        reply = self.call("Runtime.evaluate", expression=script, userGesture=True,
                          returnByValue=True, awaitPromise=True)
        return reply["result"].get("value")

    def button(self, label):
        buttons = "[...document.querySelectorAll('button')]"
        button = f"{buttons}.find(each => each.innerText.includes({label!r}))"
        eventually(f"there's a button for {label}", lambda: self.run(f"!!{button}"))
        return button

    def click(self, label):
        self.run(f"{self.button(label)}.click()")

    def drag(self, start, end, y):
        for kind, x in [("mouseMoved", start), ("mousePressed", start),
                        ("mouseMoved", end), ("mouseReleased", end)]:
            self.call("Input.dispatchMouseEvent", type=kind, x=x, y=y, button="left")

    def hears(self, condition):
        return lambda: condition(*self.run("[loudness(0), loudness(1)]"))

    def hears_tone(self, hertz, side):
        """The tone stands well above the wind, and is half as loud again in one ear."""
        near, far = self.run(f"[decibels({side}, {hertz}), decibels({1 - side}, {hertz})]")
        return near > -68 and near > far + 3.5

    def peals(self):
        """How many strokes the meter got before each rest of 2.5 seconds. A pause isn't a rest."""
        counts, strokes, quiet, has_faded = [], 0, 0, True
        for level in filter(None, self.run("levels")):
            quiet += 1
            if has_faded and level > 0.012:
                strokes, quiet, has_faded = strokes + 1, 0, False
            has_faded = has_faded or level < 0.006
            if strokes and quiet == 50:
                counts.append(strokes)
                strokes = 0
        return counts

    def strokes(self):
        """How many strokes the meter got, from a bell that's by itself."""
        levels = self.run("levels")
        loudest, strokes, has_faded = max(levels, default=0), 0, True
        for level in levels:
            if has_faded and level > 0.5 * loudest:
                strokes, has_faded = strokes + 1, False
            has_faded = has_faded or level < 0.3 * loudest
        return strokes

    def close(self):
        self.process.stdin.close()
        self.process.wait()


def eventually(what, condition, seconds=30):
    deadline = time.monotonic() + seconds
    while not condition():
        if time.monotonic() > deadline:
            sys.exit(f"failed: {what}")
        time.sleep(0.05)
    print(f"ok: {what}")


def play(browser):
    sound = browser.hears(lambda left, right: min(left, right) > 0.003 and left + right > 0.025)
    silence = browser.hears(lambda left, right: left == right == 0)
    browser.click("Mill")
    eventually("a lesson is heard", sound)
    eventually("the lesson ends", silence)
    browser.run(f"meterLeftEar({SCHOOL})")
    browser.click("Set out")
    eventually("something louder than the wind is heard", sound)

    # At the first valley's start, the chapel is near and on her right, and the school on her left.
    eventually("the chapel is on the right", lambda: browser.hears_tone(CHAPEL, RIGHT))
    eventually("the school is on the left", lambda: browser.hears_tone(SCHOOL, LEFT))

    # The school has just begun, so this pause falls in its peal.
    browser.click("Pause")
    eventually("a pause is silent", silence)
    browser.click("Walk on")
    eventually("the sound comes back", sound)
    eventually("the school's peal ends", browser.peals)
    if set(browser.peals()) != {5}:
        sys.exit(f"failed: the school struck {browser.peals()}, and not five")

    browser.drag(20, 740, y=70)
    eventually("turning round puts the chapel on the left", lambda: browser.hears_tone(CHAPEL, LEFT))


def learn(program, bell, hertz, count, download=0, stall=None):
    """Presses a bell's lesson first, and says what's wrong if it doesn't strike its count."""
    with first_visit(program, audio_delay=download) as browser:
        is_playing = lambda: browser.run("!!document.querySelector('[aria-pressed=true]')")
        browser.button(bell)
        browser.run(f"void meterLeftEar({hertz})")
        if stall:
            browser.run(f"void stallSound{stall}")
        browser.click(bell)
        eventually(f"{bell}'s lesson begins", is_playing)
        eventually(f"{bell}'s lesson ends", lambda: not is_playing(), seconds=60)
        if browser.strokes() != count:
            return f"{bell} struck {browser.strokes()} for {count}, with {download=} and {stall=}"


def learn_each_bell(program):
    """A lesson is a whole peal, whenever the sound is held up. The times are in seconds."""
    with concurrent.futures.ThreadPoolExecutor(2) as pool:
        lessons = [
            pool.submit(learn, program, "Church", CHURCH, 3, download=3, stall=(1.5, 2)),
            pool.submit(learn, program, "Chapel", CHAPEL, 2, stall=(0, 4)),
            pool.submit(learn, program, "School", SCHOOL, 5, download=2),
            pool.submit(learn, program, "School", SCHOOL, 5, stall=(1.5, 3)),
        ]
    faults = [lesson.result() for lesson in lessons]
    if any(faults):
        sys.exit("failed: " + "; ".join(filter(None, faults)))


class QuietHandler(http.server.SimpleHTTPRequestHandler):
    def do_GET(self):
        if self.path.startswith("/assets/audio"):
            time.sleep(self.server.audio_delay)
        if self.path != "/meter.js":
            return super().do_GET()
        self.send_response(200)
        self.send_header("Content-Type", "text/javascript")
        self.end_headers()
        self.wfile.write(METER)

    def log_message(self, *_):
        pass


@contextlib.contextmanager
def first_visit(program, audio_delay=0, valley=1):
    """A new browser at a valley. The audio thread's script takes so many seconds to come."""
    handler = functools.partial(QuietHandler, directory=os.environ["SITE"])
    server = http.server.ThreadingHTTPServer(("127.0.0.1", 0), handler)
    server.audio_delay = audio_delay
    threading.Thread(target=server.serve_forever, daemon=True).start()
    with tempfile.TemporaryDirectory(ignore_cleanup_errors=True) as profile:
        browser = Browser(program, profile)
        try:
            address = f"http://127.0.0.1:{server.server_port}/?valley={valley}"
            browser.call("Page.navigate", url=address)
            yield browser
        finally:
            browser.close()


def find_chromium():
    """Ends the script as skipped if there's none."""
    program = os.environ.get("CHROME_PATH") or shutil.which("chromium")
    if not program:
        with open(os.environ["SKIP_FILE"], "w") as reason:
            reason.write("Chromium isn't installed")
        sys.exit()
    return program


def main():
    program = find_chromium()
    with first_visit(program) as browser:
        play(browser)
    learn_each_bell(program)


if __name__ == "__main__":
    main()
