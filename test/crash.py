#!/usr/bin/env python3
"""What a player has done outlasts a browser that's killed."""
import time

import chromium

# Chromium keeps ordinary storage in memory for at least five seconds.
SECONDS_TO_CRASH = 4


def shove(browser, seconds):
    began = time.time()
    browser.mouse("mousePressed", ".wind", "left", {"left"}, began)
    browser.mouse("mouseReleased", ".wind", "left", set(), began + seconds)


def play_again(browser):
    browser.evaluate("document.querySelector('.victory .ghost').click()")


def stiffen(browser):
    browser.evaluate("document.querySelector('.stiffen').click()")


def open_service(browser):
    browser.evaluate("document.querySelector('[role=tab]:last-child').click()")


# Each way to change a strip or a score, with the spring's words, pins and pats that it leaves.
steps = [
    (lambda browser: shove(browser, 0.21), ["1"], 0),
    (lambda browser: shove(browser, 1.21), ["1", "2"], 3),
    (stiffen, ["Spring +0.20 s"], 3),
    (lambda browser: shove(browser, 0.91), ["Spring +0.20 s", "1"], 3),
    (play_again, [], 3),
    (lambda browser: shove(browser, 0.21), ["1"], 3),
]


def expect_kept(browser, texts, pats):
    browser.expect_soon(".rounds .earned, .stiffness b, .pin", [""] * pats + texts)


with chromium.device() as start:
    kept = ([], 0)
    for act, *left in steps:
        with start() as browser:
            expect_kept(browser, *kept)
            act(browser)
            time.sleep(SECONDS_TO_CRASH)

        kept = left

    with start() as browser:
        expect_kept(browser, *kept)
        open_service(browser)
        shove(browser, 0.11)
        time.sleep(SECONDS_TO_CRASH)

    # Nor does a crash give a shove back.
    with start() as browser:
        open_service(browser)
        browser.expect_soon(".shoves, .pin", ["23 shoves left", "1"])
