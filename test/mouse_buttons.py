#!/usr/bin/env python3
"""A hold is the time that the mouse's main button is down, whatever its other buttons do.

A page test can hold only one of them at a time.
"""
import time
from itertools import permutations, product

import chromium

with chromium.device() as start, start() as browser:
    tips = []
    for other, ends_over in product(["right", "middle"], [".wind", "h1"]):
        # A button goes down the first time that it's named, and up the second.
        for order in sorted(set(permutations(["left", "left", other, other]))):
            began, held, over = time.time(), set(), ".wind"
            for step, button in enumerate(order):
                at = began + step * 0.603
                browser.mouse("mouseMoved", over, min(held, default="none"), held, at - 0.1)
                held ^= {button}
                kind = "mousePressed" if button in held else "mouseReleased"
                browser.mouse(kind, over, button, held, at)
                if button == "left":
                    over = ends_over

            down, up = (step for step, button in enumerate(order) if button == "left")
            tips.append(f"Try {len(tips) + 1}: {(up - down) * 0.6:.2f} s")

    browser.expect_soon(".pin", [str(i + 1) for i in range(len(tips))])
    for i, tip in enumerate(tips):
        assert browser.texts(f"[data-tip='{tip}']") == [str(i + 1)], f"no pin says {tip}"
