#!/usr/bin/env python3
"""A hold is timed by the keyboard, however late the page hears of it.

A page test's events are never late.
"""
import time

import chromium
from player import holding

with chromium.device() as start, start() as browser:
    # The page is narrower than this window, so it has a blank margin.
    browser.resize(1920, 1000)
    for click in [lambda: None, lambda: browser.click("h1"), lambda: browser.click_at(20, 500)]:
        for release_heard_after in [0, 1.51]:
            browser.reload()
            click()
            with holding(browser, 1.20):
                time.sleep(release_heard_after)

            browser.expect_soon(".outcome", ["Butter side up! You held for 1.20 s."])
