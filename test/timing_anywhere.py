#!/usr/bin/env python3
"""Wherever the focus is, and however late each event is heard, a hold is one try of that length.

A page test's events are never late.
"""
import random
import time

import chromium

MOST_SECONDS_LATE = 0.5
CONTROLS = "[...document.querySelectorAll('button, input, summary, [tabindex]')]"


def space(browser, is_down, seconds):
    browser.key("keyDown" if is_down else "keyUp", "Space", timestamp=seconds)


def enter(browser, is_down, seconds):
    browser.key("keyDown" if is_down else "keyUp", "Enter", timestamp=seconds)


def mouse(browser, is_down, seconds):
    kind, held = ("mousePressed", {"left"}) if is_down else ("mouseReleased", set())
    browser.mouse(kind, ".wind", "left", held, seconds)


def finger(browser, is_down, seconds):
    browser.touch("touchStart" if is_down else "touchEnd", browser.middle(".wind"), seconds)


def focus(browser, element):
    browser.evaluate(f"document.activeElement.blur(); ({element})?.focus()")


with chromium.device() as start, start() as browser:
    rng = random.Random(1)
    tips = []

    def hold(means, focus_at_press, focus_at_release):
        """The page hears of the press and the release together, some time after both."""
        notches = rng.randrange(50)
        seconds = notches * 0.02 + rng.uniform(0.002, 0.018)
        began = time.time() - seconds - rng.uniform(0, MOST_SECONDS_LATE)
        focus(browser, focus_at_press)
        means(browser, True, began)
        focus(browser, focus_at_release)
        means(browser, False, began + seconds)
        what = f"{means.__name__}, from {focus_at_press} to {focus_at_release}"
        tips.append((what, f"Try {len(tips) + 1}: {notches * 0.02:.2f} s"))

    # No event can be from before the page opened.
    time.sleep(2)
    browser.evaluate("document.querySelector('.dial').open = true")
    nothing, button = "null", "document.querySelector('.wind')"
    for means in [space, mouse, finger]:
        hold(means, nothing, nothing)

    for i in range(browser.evaluate(f"{CONTROLS}.length")):
        control = f"{CONTROLS}[{i}]"
        for focuses in [(control, control), (control, nothing), (nothing, control)]:
            hold(space, *focuses)

    for focus_at_release in [button, nothing]:
        hold(enter, button, focus_at_release)

    browser.expect_soon(".pin", [str(i + 1) for i in range(len(tips))])
    pairs = zip(tips, browser.pins())
    wrong = [f"{what}: {tip}, not {right}" for (what, right), tip in pairs if tip != right]
    assert not wrong, f"{len(wrong)} of {len(tips)} holds were mistimed, such as {wrong[0]}"
