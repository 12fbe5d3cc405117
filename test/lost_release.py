#!/usr/bin/env python3
"""If a key's release is never reported, its next press doesn't restart the wind.

A page test's keys always come up before they go down again.
"""
import chromium
from player import expect_tries, holding, space

with chromium.device() as start, start() as browser:
    with holding(browser, 1.20) as ends:
        space(browser, True, ends - 0.31)

    expect_tries(browser, [1.20])
