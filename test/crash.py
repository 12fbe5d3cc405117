#!/usr/bin/env python3
"""What a player has done outlasts a browser that's killed."""
import time

import chromium
from player import SERVICE, choose, mouse, shove

# Chromium keeps ordinary storage in memory for at least five seconds.
SECONDS_TO_CRASH = 4

# Each way to change a strip or a score, with the spring's words, pins and pats that it leaves.
steps = [
    (lambda browser: shove(browser, 0.20, by=mouse), ["1"], 0),
    (lambda browser: shove(browser, 1.20, by=mouse), ["1", "2"], 3),
    (lambda browser: browser.click(".stiffen"), ["Spring +0.20 s"], 3),
    (lambda browser: shove(browser, 0.90, by=mouse), ["Spring +0.20 s", "1"], 3),
    (lambda browser: browser.click(".victory .ghost"), [], 3),  # Play again
    (lambda browser: shove(browser, 0.20, by=mouse), ["1"], 3),
]


def expect_kept(browser, texts, pats):
    browser.expect_soon(".rounds .earned, .stiffness b, .pin", [""] * pats + texts)


with chromium.device() as start:
    kept = ([], 0)
    for act, *left in steps:
        with start() as browser:
            expect_kept(browser, *kept)
            act(browser)
            time.sleep(SECONDS_TO_CRASH)

        kept = left

    with start() as browser:
        expect_kept(browser, *kept)
        choose(browser, SERVICE)
        shove(browser, 0.10, by=mouse)
        time.sleep(SECONDS_TO_CRASH)

    # Nor does a crash give a shove back.
    with start() as browser:
        choose(browser, SERVICE)
        browser.expect_soon(".shoves, .pin", ["23 shoves left", "1"])
