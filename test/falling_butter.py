#!/usr/bin/env python3
"""The butter that falls after a win takes no press from the victory panel's buttons.

A page test's clock doesn't move the page's animations.
"""
import time

import chromium


def win(browser, seconds):
    """Wins, and stops the animations as they begin."""
    browser.shove(seconds)
    browser.expect_soon(".confetti", [""] * 36)
    browser.evaluate("(animations = document.getAnimations()).forEach(a => a.pause())")


def skip_to(browser, ms):
    browser.evaluate(f"animations.forEach(a => a.currentTime = {ms})")


with chromium.device() as start, start() as browser:
    browser.resize(360, 640)
    win(browser, 1.20)
    skip_to(browser, 1400)
    browser.tap(browser.middle(".victory .primary"), time.time())
    browser.expect_soon("h2 span", ["Round 2. "])

with chromium.device() as start, start() as browser:
    browser.resize(1280, 800)
    win(browser, 1.20)
    skip_to(browser, 1190)
    browser.click(".victory .ghost")
    browser.expect_soon(".pin, .victory", [])
