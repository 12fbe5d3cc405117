#!/usr/bin/env python3
"""Nothing takes a press from the victory panel's buttons, though the butter falls over them.

A page test's clock doesn't move the page's animations.
"""
import time

import chromium
from player import SERVICE, choose, shove

# The panel has come to rest by the first of these, and the butter has gone by the last.
MOMENTS_MS = list(range(600, 3001, 50))

# For points all over each button, what else a press would go to.
IN_THE_WAY = """[...document.querySelectorAll(".victory button")].flatMap(button => {
    const {x, y, width, height} = button.getBoundingClientRect(), steps = [.2, .35, .5, .65, .8]
    return width == 0 ? [] : steps
        .flatMap(across => steps.map(down => [x + across * width, y + down * height]))
        .map(point => document.elementFromPoint(...point))
        .filter(hit => !button.contains(hit))
        .map(hit => `${hit.className} over ${button.textContent}`)
})"""

BUTTER_HEIGHT = "document.querySelector('.confetti').getBoundingClientRect().y"


def win(browser, seconds):
    """Wins, and stops the animations so that each moment of them can be tried."""
    shove(browser, seconds)
    browser.expect_soon(".confetti", [""] * 36)
    browser.evaluate("(animations = document.getAnimations()).forEach(a => a.pause())")


def skip_to(browser, ms):
    browser.evaluate(f"animations.forEach(a => a.currentTime = {ms})")


def expect_buttons_clear(browser):
    for size in [*chromium.PHONES, (1280, 800)]:
        browser.resize(*size)
        heights = []
        for ms in MOMENTS_MS:
            skip_to(browser, ms)
            heights.append(browser.evaluate(BUTTER_HEIGHT))
            found = browser.evaluate(IN_THE_WAY)
            assert not found, f"at {size}, after {ms} ms, there's {found[0]}"

        assert heights[0] < heights[5] < heights[10], "the butter doesn't fall"


with chromium.device() as start, start() as browser:
    browser.resize(360, 640)
    win(browser, 1.20)
    skip_to(browser, 1400)
    browser.tap(browser.middle(".victory .primary"), time.time())
    browser.expect_soon("h2 span", ["Round 2. "])

with chromium.device() as start, start() as browser:
    browser.resize(1280, 800)
    win(browser, 1.20)
    skip_to(browser, 1190)
    browser.click(".victory .ghost")
    browser.expect_soon(".pin, .victory", [])

# The panels of a round, an order, and a service that's won with its last shove.
for tab, losses, seconds in [(1, 0, 1.20), (SERVICE, 0, 0.60), (SERVICE, 23, 0.60)]:
    with chromium.device() as start, start() as browser:
        choose(browser, tab)
        for _ in range(losses):
            shove(browser, 0.10)

        win(browser, seconds)
        expect_buttons_clear(browser)
