#!/usr/bin/env python3
"""A pen can be let go anywhere, as a mouse can. A page test has no pen."""
import time

import chromium
from player import expect_tries

with chromium.device() as start, start() as browser:
    browser.resize(1280, 800)
    (x, y), began = browser.middle(".wind"), time.time()
    for kind, buttons, rise, seconds in [
        ("mousePressed", 1, 0, 0),
        ("mouseMoved", 1, 200, 0.5),
        ("mouseReleased", 0, 200, 1.21),
    ]:
        browser.send(
            "Input.dispatchMouseEvent", type=kind, pointerType="pen", timestamp=began + seconds,
            x=x, y=y - rise, button="left", buttons=buttons, clickCount=1,
        )

    expect_tries(browser, [1.20])
    browser.expect_soon(".victory .earned", [""] * 3)
