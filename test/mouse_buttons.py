#!/usr/bin/env python3
"""A hold is the time that the mouse's main button is down, whatever its other buttons do.

A page test can hold only one of them at a time.
"""
import time
from itertools import permutations, product

import chromium
from player import expect_tries

with chromium.device() as start, start() as browser:
    holds = []
    for other, ends_over in product(["right", "middle"], [".wind", "h1"]):
        # A button goes down the first time that it's named, and up the second.
        for order in sorted(set(permutations(["left", "left", other, other]))):
            began, held, over = time.time(), set(), ".wind"
            for step, button in enumerate(order):
                # The extra 3 ms a step keep each hold clear of its notch's edges.
                at = began + step * 0.603
                browser.mouse("mouseMoved", over, min(held, default="none"), held, at - 0.1)
                held ^= {button}
                kind = "mousePressed" if button in held else "mouseReleased"
                browser.mouse(kind, over, button, held, at)
                if button == "left":
                    over = ends_over

            down, up = (step for step, button in enumerate(order) if button == "left")
            holds.append((up - down) * 0.6)

    expect_tries(browser, holds)
