#!/usr/bin/env python3
"""Plays the built page in Chromium through mishaps that a page test can't bring about."""
import sys

sys.dont_write_bytecode = True
from chromium import eventually, first_visit

# The focus goes to a frame, so the window loses it and stays in view.
LOSE_FOCUS = """new Promise(done => {
  addEventListener("blur", () => setTimeout(done));
  document.body.appendChild(document.createElement("iframe")).contentWindow.focus();
})"""


def expect(what, found, wanted):
    if found != wanted:
        sys.exit(f"failed: {what}: {found!r}, and not {wanted!r}")
    print(f"ok: {what}")


def texts(browser, selector):
    return browser.run(f"[...document.querySelectorAll({selector!r})].map(each => each.textContent)")


def lose_the_focus_while_turning():
    with first_visit() as browser:
        wind = lambda: browser.run("document.querySelector('.windward').getAttribute('transform')")
        browser.call("Emulation.setFocusEmulationEnabled", enabled=True)
        browser.set_out_with_a_stopped_clock()
        browser.run("document.querySelector('[role=switch]').click()")
        browser.wait_for(".windward")
        browser.key("keyDown", "ArrowRight")
        browser.let_pass(1)
        expect("she turns 100 degrees from the start", wind(), "rotate(98.5)")
        browser.run(LOSE_FOCUS)
        browser.let_pass(2)
        expect("she stops turning when the window loses the focus", wind(), "rotate(98.5)")
        expect("losing the focus doesn't open the pause", browser.has("dialog"), False)


def hold_the_right_button_on_walk():
    with first_visit() as browser:
        browser.set_out_with_a_stopped_clock()
        box = browser.run(f"{browser.wait_for_button('Walk')}.getBoundingClientRect().toJSON()")
        middle = (box["x"] + box["width"] / 2, box["y"] + box["height"] / 2)
        for button, walks in [("right", False), ("left", True)]:
            browser.mouse("mousePressed", *middle, button)
            browser.let_pass(1)
            browser.mouse("mouseReleased", *middle, button)
            expect(f"whether the {button} button walks her",
                   texts(browser, ".feeling") == ["Deep snow."], walks)


def stall_while_walking(seconds, pauses, time, walked):
    """She has walked for 5.2 seconds before the stall, which is 15 m."""
    with first_visit() as browser:
        browser.set_out_with_a_stopped_clock()
        browser.key("keyDown", "ArrowUp")
        browser.let_pass(5)
        browser.skip(0.2)
        browser.skip(seconds)
        expect(f"whether a stall of {seconds} seconds pauses", browser.has("dialog"), pauses)
        if not pauses:
            browser.click("Pause")
        browser.click("Give up")
        browser.wait_for(".summary")
        expect("her time and meters after it", texts(browser, "dd")[:2], [time, walked])


def play_with_no_sound():
    with first_visit(before_page="delete window.AudioContext") as browser:
        browser.set_out_with_a_stopped_clock()
        browser.wait_for(".ring .sound-church_bell")
        expect("the switch says why", texts(browser, ".switch"), ["No sound here, so it's drawn"])
        browser.run("document.querySelector('[role=switch]').click()")
        browser.let_pass(1)
        expect("it's on, and can't be turned off",
               [browser.has("[role=switch]:checked:disabled"), browser.has(".ring")], [True, True])
        browser.press("1")
        report = "Church, facing west. No fix: there's no other fresh line."
        eventually("she can take a bearing", lambda: texts(browser, ".report") == [report])


def main():
    lose_the_focus_while_turning()
    hold_the_right_button_on_walk()
    stall_while_walking(3, pauses=True, time="0:05", walked="15 m")
    stall_while_walking(1.5, pauses=False, time="0:07", walked="19 m")
    play_with_no_sound()


if __name__ == "__main__":
    main()
