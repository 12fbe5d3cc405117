#!/usr/bin/env python3
"""Wherever the focus is, and however late each event is heard, a hold is one try of that length.

A page test's events are never late.
"""
import random
import time

import chromium
from player import enter, finger, mouse, open_dial, pins, space, tip

MOST_SECONDS_LATE = 0.5
CONTROLS = "button, input, summary, [tabindex]"

# A place for the focus is a selector, and which of its matches is meant.
NOTHING, BUTTON = ("body", 0), (".wind", 0)

with chromium.device() as start, start() as browser:
    rng = random.Random(1)
    tips = []

    def try_late(by, focus_at_press, focus_at_release):
        """The page hears of the press and the release together, some time after both."""
        notches = rng.randrange(50)
        seconds = notches * 0.02 + rng.uniform(0.002, 0.018)
        began = time.time() - seconds - rng.uniform(0, MOST_SECONDS_LATE)
        browser.focus(*focus_at_press)
        by(browser, True, began)
        browser.focus(*focus_at_release)
        by(browser, False, began + seconds)
        what = f"{by.__name__}, from {focus_at_press} to {focus_at_release}"
        tips.append((what, tip(len(tips) + 1, notches * 0.02)))

    # No event can be from before the page opened.
    time.sleep(2)
    open_dial(browser)
    for by in [space, mouse, finger]:
        try_late(by, NOTHING, NOTHING)

    for i in range(len(browser.texts(CONTROLS))):
        control = (CONTROLS, i)
        for focuses in [(control, control), (control, NOTHING), (NOTHING, control)]:
            try_late(space, *focuses)

    for focus_at_release in [BUTTON, NOTHING]:
        try_late(enter, BUTTON, focus_at_release)

    browser.expect_soon(".pin", [str(i + 1) for i in range(len(tips))])
    pairs = zip(tips, pins(browser))
    wrong = [f"{what}: {said}, not {right}" for (what, right), said in pairs if said != right]
    assert not wrong, f"{len(wrong)} of {len(tips)} holds were mistimed, such as {wrong[0]}"
