#!/usr/bin/env python3
"""What a player has done outlasts a browser that's killed."""
import time

import chromium

# Chromium keeps ordinary storage in memory for at least five seconds.
SECONDS_TO_CRASH = 4


def press(browser, selector, seconds=0.0):
    began = time.time()
    browser.mouse("mousePressed", selector, "left", {"left"}, began)
    browser.mouse("mouseReleased", selector, "left", set(), began + seconds)


with chromium.device() as start:
    with start() as browser:
        press(browser, ".wind", 1.21)
        time.sleep(SECONDS_TO_CRASH)

    with start() as browser:
        browser.expect_soon(".victory h3", ["Saved in 1 try"])
