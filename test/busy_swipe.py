#!/usr/bin/env python3
"""A swipe out and back is no try, even if the page is too busy to hear of each move by itself.

A page test's moves are never merged.
"""
import time

import chromium
from player import SERVICE, choose

with chromium.device() as start, start() as browser:
    browser.resize(360, 640)
    choose(browser, SERVICE)
    x, y = browser.middle(".wind")
    for reach, left in [(60, "24 shoves left"), (30, "23 shoves left")]:
        began = time.time()
        browser.touch("touchStart", (x, y), began)
        browser.touch("touchMove", (x + 20, y), began)
        browser.expect_soon(".advice", ["Let go to shove"])

        browser.post("Runtime.evaluate", expression="for (t = Date.now(); Date.now() < t + 1000;);")
        moves = [22, 24, reach, 10, 0]
        for dx in moves:
            time.sleep(0.05)
            point = {"x": x + dx, "y": y}
            browser.post("Input.dispatchTouchEvent", type="touchMove", touchPoints=[point])

        for _ in range(1 + len(moves)):
            browser.answer()

        browser.touch("touchEnd", (x, y), began + 2)
        browser.expect_soon(".caption, .shoves", [left, "Hold to wind"])
