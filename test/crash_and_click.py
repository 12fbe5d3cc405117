#!/usr/bin/env python3
"""After a crash, a click on a round's tab the moment that it's drawn loses no win."""
import time

import chromium
from player import choose, shove

CLICK_AT_ONCE = """
    new MutationObserver((_, observer) => {
        const tab = document.querySelector("[role=tab]:nth-child(2)")
        if (!tab) return
        observer.disconnect()
        for (const type of ["pointerdown", "pointerup", "click"]) {
            tab.dispatchEvent(new PointerEvent(type, {bubbles: true}))
        }
    }).observe(document, {childList: true, subtree: true})
"""

for slowed in [1, 6]:
    with chromium.device() as start:
        with start() as browser:
            # After seven seconds, Chromium has put the first win on the disk, but not the others.
            shove(browser, 1.20)
            time.sleep(7)
            for number, seconds in [(3, 0.70), (5, 1.36)]:
                choose(browser, number)
                shove(browser, seconds)

            time.sleep(4)

        with start(CLICK_AT_ONCE, slowed) as browser:
            time.sleep(2)
            for _ in range(2):
                browser.expect_soon(".rounds .earned, h2 span", [""] * 9 + ["Round 2. "])
                browser.reload()
