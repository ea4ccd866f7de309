#!/usr/bin/env python3
"""Plays the built page in Chromium, and listens to what it sends to the headphones.

Page tests never run the audio thread, so this is what shows that the game is wired to the mixer.
"""
import concurrent.futures
import functools
import sys
import time

sys.dont_write_bytecode = True
from chromium import QuietHandler, eventually, first_visit

LEFT, RIGHT = 0, 1

# The strongest partial of each bell, in hertz.
CHURCH, CHAPEL, SCHOOL = 392, 880, 1568

# This runs before the page, and taps whatever it connects to the speakers.
TAP = """
const connect = AudioNode.prototype.connect;
const ears = [];
let splitter;
const connected = Promise.withResolvers();

// The meter is loaded along with the page's own sound, so that it's in time for the first sample.
const addModule = Worklet.prototype.addModule;
Worklet.prototype.addModule = async function (...given) {
  await addModule.call(this, "/meter.js");
  return addModule.apply(this, given);
};
AudioNode.prototype.connect = function (target) {
  splitter = connect.call(this, new ChannelSplitterNode(this.context));
  for (const side of [0, 1]) {
    const ear = new AnalyserNode(this.context, { fftSize: 8192, smoothingTimeConstant: 0 });
    ears[side] = connect.call(splitter, ear, side);
  }
  connected.resolve();
  return connect.call(this, target);
};
window.levels = [];
window.meterLeftEar = async hertz => {
  await connected.promise;
  const options = { numberOfOutputs: 0, processorOptions: { hertz } };
  const meter = new AudioWorkletNode(splitter.context, "meter", options);
  meter.port.onmessage = event => levels.push(event.data);
  connect.call(splitter, meter, 0);
};
window.stallSound = async (after, seconds) => {
  const sleep = seconds => new Promise(wake => setTimeout(wake, 1000 * seconds));
  await connected.promise;
  await sleep(after);
  await splitter.context.suspend();
  await sleep(seconds);
  await splitter.context.resume();
};
window.loudness = side => {
  const wave = new Float32Array(8192);
  ears[side]?.getFloatTimeDomainData(wave);
  return Math.sqrt(wave.reduce((sum, sample) => sum + sample * sample, 0) / wave.length);
};
window.decibels = (side, hertz) => {
  const spectrum = new Float32Array(4096);
  ears[side].getFloatFrequencyData(spectrum);
  return Math.max(spectrum[Math.round(hertz * 8192 / ears[side].context.sampleRate)], -200);
};
"""

# This gives one pitch's level in each 50 ms. It's on the audio thread, so it misses no sample.
LEVELS_PER_SECOND = 20
METER = b"""
registerProcessor("meter", class extends AudioWorkletProcessor {
  count = 0; x = 0; y = 0;
  constructor({ processorOptions: { hertz } }) {
    super();
    this.step = 2 * Math.PI * hertz / sampleRate;
  }
  process([[wave = []]]) {
    for (const sample of wave) {
      this.x += sample * Math.cos(this.step * this.count);
      this.y += sample * Math.sin(this.step * this.count);
      if (++this.count < 0.05 * sampleRate) continue;
      this.port.postMessage(2 * Math.hypot(this.x, this.y) / this.count);
      this.count = this.x = this.y = 0;
    }
    return true;
  }
});
"""


class MeterHandler(QuietHandler):
    """Also serves the meter, and holds back the audio thread's script for so many seconds."""

    def __init__(self, *request, audio_delay, **options):
        self.audio_delay = audio_delay
        super().__init__(*request, **options)

    def do_GET(self):
        if self.path.startswith("/assets/audio"):
            time.sleep(self.audio_delay)
        if self.path != "/meter.js":
            return super().do_GET()
        self.send_response(200)
        self.send_header("Content-Type", "text/javascript")
        self.end_headers()
        self.wfile.write(METER)


def tapped_visit(audio_delay=0):
    handler = functools.partial(MeterHandler, audio_delay=audio_delay)
    return first_visit(before_page=TAP, handler=handler)


def hears(browser, condition):
    return lambda: condition(*browser.run("[loudness(0), loudness(1)]"))


def hears_tone(browser, hertz, side):
    """The tone stands well above the wind, and is half as loud again in one ear."""
    near, far = browser.run(f"[decibels({side}, {hertz}), decibels({1 - side}, {hertz})]")
    return near > -68 and near > far + 3.5


def find_strokes(levels, loud, faded):
    """The positions at which the meter's levels turn loud, having faded since they last did."""
    strokes, has_faded = [], True
    for position, level in enumerate(levels):
        if has_faded and level > loud:
            strokes.append(position)
            has_faded = False
        has_faded = has_faded or level < faded
    return strokes


def count_lone_bell(levels):
    """How many strokes came from a bell that's by itself, however loud it was."""
    loudest = max(levels, default=0)
    return len(find_strokes(levels, loud=0.5 * loudest, faded=0.3 * loudest))


def count_peals(levels):
    """How many strokes came before each rest of 2.5 seconds. A pause is silent, and isn't a rest."""
    levels = [level for level in levels if level > 0]
    strokes = find_strokes(levels, loud=0.012, faded=0.006)
    counts, count = [], 0
    for stroke, following in zip(strokes, strokes[1:] + [len(levels)]):
        count += 1
        if following - stroke > 2.5 * LEVELS_PER_SECOND:
            counts.append(count)
            count = 0
    return counts


def play(browser):
    sound = hears(browser, lambda left, right: min(left, right) > 0.003 and left + right > 0.025)
    silence = hears(browser, lambda left, right: left == right == 0)
    peals = lambda: count_peals(browser.run("levels"))
    browser.click("Mill")
    eventually("a lesson is heard", sound)
    eventually("the lesson ends", silence)
    browser.run(f"meterLeftEar({SCHOOL})")
    browser.click("Set out")
    eventually("something louder than the wind is heard", sound)

    # At the first valley's start, the chapel is near and on her right, and the school on her left.
    eventually("the chapel is on the right", lambda: hears_tone(browser, CHAPEL, RIGHT))
    eventually("the school is on the left", lambda: hears_tone(browser, SCHOOL, LEFT))

    # The school has just begun, so this pause falls in its peal.
    browser.click("Pause")
    eventually("a pause is silent", silence)
    browser.click("Walk on")
    eventually("the sound comes back", sound)
    eventually("the school's peal ends", peals)
    if set(peals()) != {5}:
        sys.exit(f"failed: the school struck {peals()}, and not five")

    browser.drag(20, 740, y=70)
    eventually("turning round puts the chapel on the left", lambda: hears_tone(browser, CHAPEL, LEFT))


def learn(bell, hertz, count, download=0, stall=None):
    """Presses a bell's lesson first, and says what's wrong if it doesn't strike its count."""
    with tapped_visit(audio_delay=download) as browser:
        is_playing = lambda: browser.has("[aria-pressed=true]")
        browser.wait_for_button(bell)
        browser.run(f"void meterLeftEar({hertz})")
        if stall:
            browser.run(f"void stallSound{stall}")
        browser.click(bell)
        eventually(f"{bell}'s lesson begins", is_playing)
        eventually(f"{bell}'s lesson ends", lambda: not is_playing(), seconds=60)
        strokes = count_lone_bell(browser.run("levels"))
        if strokes != count:
            return f"{bell} struck {strokes} for {count}, with {download=} and {stall=}"


def learn_each_bell():
    """A lesson is a whole peal, whenever the sound is held up. The times are in seconds."""
    with concurrent.futures.ThreadPoolExecutor(2) as pool:
        lessons = [
            pool.submit(learn, "Church", CHURCH, 3, download=3, stall=(1.5, 2)),
            pool.submit(learn, "Chapel", CHAPEL, 2, stall=(0, 4)),
            pool.submit(learn, "School", SCHOOL, 5, download=2),
            pool.submit(learn, "School", SCHOOL, 5, stall=(1.5, 3)),
        ]
    faults = [lesson.result() for lesson in lessons]
    if any(faults):
        sys.exit("failed: " + "; ".join(filter(None, faults)))


def main():
    with tapped_visit() as browser:
        play(browser)
    learn_each_bell()


if __name__ == "__main__":
    main()
