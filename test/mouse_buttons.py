#!/usr/bin/env python3
"""A page test can hold only one of the mouse's buttons at a time."""
import time

import chromium

with chromium.device() as start, start() as browser:
    began = time.time()
    browser.mouse("mousePressed", ".wind", "left", {"left"}, began)
    browser.mouse("mousePressed", ".wind", "right", {"left", "right"}, began + 0.5)
    browser.mouse("mouseReleased", ".wind", "left", {"right"}, began + 1.21)
    browser.mouse("mouseReleased", ".wind", "right", set(), began + 1.91)
    browser.expect_soon(".outcome", ["Butter side up! You held for 1.20 s."])
