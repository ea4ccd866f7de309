#!/usr/bin/env python3
"""Looks at the built page in Chromium, for what a page test can't set or see."""
import sys

sys.dont_write_bytecode = True
from chromium import eventually, first_visit

# This lists the shapes that are too faint, by WCAG's measure: 4.5 to 1 for words, and 3 for the rest.
FAINT = """selector => {
  const pen = new OffscreenCanvas(1, 1).getContext("2d", { willReadFrequently: true });
  const paintOver = (under, color, opacity = 1) => {
    for (const [style, alpha] of [[`rgb(${under})`, 1], [color, opacity]]) {
      Object.assign(pen, { fillStyle: style, globalAlpha: alpha }).fillRect(0, 0, 1, 1);
    }
    return [...pen.getImageData(0, 0, 1, 1).data.slice(0, 3)];
  };
  const linear = part => part <= 10 ? part / 3294 : ((part / 255 + 0.055) / 1.055) ** 2.4;
  const light = ([r, g, b]) => 0.2126 * linear(r) + 0.7152 * linear(g) + 0.0722 * linear(b) + 0.05;
  const contrast = (a, b) => Math.max(light(a) / light(b), light(b) / light(a));

  // No theme changes the painted snow, which is behind everything.
  const behind = element => element.matches("main") ? [234, 239, 249]
    : paintOver(behind(element.parentElement), getComputedStyle(element).backgroundColor);

  const isLegible = shape => {
    const { fill, stroke, opacity } = getComputedStyle(shape), ground = behind(shape);
    const inks = [fill, stroke].filter(ink => ink != "none").map(ink => paintOver(ground, ink, opacity));

    // Words are read against their halo, and an outline against what fills it.
    const against = inks.length == 2 && fill != stroke ? inks[1] : ground;
    return contrast(inks[0], against) >= (shape.matches("text, tspan") ? 4.5 : 3);
  };
  const shapes = [...document.querySelectorAll(selector)];
  const name = shape => `${shape.closest("[class]").classList[0]} ${shape.tagName}`;
  return shapes.length ? [...new Set(shapes.filter(shape => !isLegible(shape)).map(name))] : ["nothing"];
}"""


def faint_shapes(browser, theme):
    """Plays a walk in forced colors, and gives whatever couldn't be made out."""
    features = {"forced-colors": "active", "prefers-color-scheme": theme}
    browser.call("Emulation.setEmulatedMedia",
                 features=[{"name": name, "value": value} for name, value in features.items()])
    browser.resize(1280, 800)

    def look_at(selector):
        browser.run("document.getAnimations().forEach(each => each.finish())")
        return browser.run(f"({FAINT})({selector!r})")

    # The first bearing goes stale on the way, and the walk ends where another can't begin. So every
    # kind of shape is drawn. The clicks are at any two places on the map.
    browser.set_out_with_a_stopped_clock()
    browser.press("1")
    browser.click_at(150, 660)
    browser.key("keyDown", "ArrowUp")
    browser.let_pass(60)
    browser.key("keyUp", "ArrowUp")
    browser.press("3")
    browser.click_at(150, 600)
    browser.wait_for(".stale + .bearing + .mark + .mark")

    # A road's middle and the track's halo are the ground that their lines are seen against.
    shapes = ":is(text, tspan, path, polyline, circle):not(.road, .halo)"
    faint = look_at(f".sheet {shapes}")
    browser.click("Pause")
    browser.click("Give up")
    browser.let_pass(8)
    browser.wait_for(".scored-bearing ~ .new-start ~ .scored-mark")
    return faint + look_at(f".ending {shapes}")


def pinch(browser):
    """Spreads two fingers on a phone's map."""
    browser.resize(390, 844, is_phone=True)
    browser.call("Emulation.setTouchEmulationEnabled", enabled=True, maxTouchPoints=2)
    browser.click("Set out")
    browser.wait_for(".sheet")
    browser.run("new Promise(done => requestAnimationFrame(() => requestAnimationFrame(done)))")
    for reach in range(30, 100, 5):
        fingers = [{"id": side + 1, "x": 190 + side * reach, "y": 200} for side in [-1, 1]]
        kind = "touchStart" if reach == 30 else "touchMove"
        browser.call("Input.dispatchTouchEvent", type=kind, touchPoints=fingers)
    browser.call("Input.dispatchTouchEvent", type="touchEnd", touchPoints=[])
    eventually("a pinch enlarges the map", lambda: browser.run("visualViewport.scale > 1.5"))
    if browser.has(".mark"):
        sys.exit("failed: a pinch marked the map")


def main():
    with first_visit() as browser:
        pinch(browser)
    faults = []
    for theme in ["dark", "light"]:
        with first_visit(valley=682) as browser:
            if faint := faint_shapes(browser, theme):
                faults.append(f"too faint in {theme} forced colors: {', '.join(faint)}")
    if faults:
        sys.exit("failed: " + "; ".join(faults))


if __name__ == "__main__":
    main()
