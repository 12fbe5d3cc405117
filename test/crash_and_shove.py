#!/usr/bin/env python3
"""After a crash, a hold from the moment that the wind button is drawn gives no shove back."""
import time

import chromium
from player import SERVICE, choose, expect_tries, shove

HOLD_AT_ONCE = """
    new MutationObserver((_, observer) => {
        const button = document.querySelector(".wind")
        if (!button) return
        observer.disconnect()
        for (const [type, ms] of [["keydown", 0], ["keyup", 210]]) {
            const event = new KeyboardEvent(type, {key: " ", bubbles: true})
            button.dispatchEvent(Object.defineProperty(event, "timeStamp", {value: ms}))
        }
    }).observe(document, {childList: true, subtree: true})
"""

with chromium.device() as start:
    with start() as browser:
        # After seven seconds, Chromium has put the first try on the disk, but not the others.
        choose(browser, SERVICE)
        shove(browser, 0.10)
        time.sleep(7)
        for _ in range(3):
            shove(browser, 0.10)

        time.sleep(4)

    with start(HOLD_AT_ONCE) as browser:
        time.sleep(2)
        browser.reload()
        browser.expect_soon(".shoves", ["19 shoves left"])
        expect_tries(browser, [0.10] * 4 + [0.20])
