#!/usr/bin/env python3
"""After a crash, a press the moment that its button is drawn loses no win and returns no shove."""
import time
from contextlib import contextmanager

import chromium
from player import SERVICE, choose, expect_tries, shove, tab

# This runs some JavaScript on `button`, as soon as a selector finds it.
AT_ONCE = """
    new MutationObserver((_, observer) => {
        const button = document.querySelector(%r)
        if (!button) return
        observer.disconnect()
        %s
    }).observe(document, {childList: true, subtree: true})
"""

CLICK = """for (const type of ["pointerdown", "pointerup", "click"]) {
    button.dispatchEvent(new PointerEvent(type, {bubbles: true}))
}"""

HOLD_SPACE = """for (const [type, ms] of [["keydown", 0], ["keyup", 210]]) {
    const event = new KeyboardEvent(type, {key: " ", bubbles: true})
    button.dispatchEvent(Object.defineProperty(event, "timeStamp", {value: ms}))
}"""


@contextmanager
def reopened_after_crash(tries, script, slowed=1):
    """Makes each try, which is a tab and a hold, then crashes, and opens again with the script."""
    with chromium.device() as start:
        with start() as browser:
            for i, (number, seconds) in enumerate(tries):
                choose(browser, number)
                shove(browser, seconds)

                # After seven seconds, Chromium has put the first try on the disk. It won't have
                # put the others there by the crash.
                if i == 0:
                    time.sleep(7)

            time.sleep(4)

        with start(script, slowed) as browser:
            time.sleep(2)
            yield browser


WINS = [(1, 1.20), (3, 0.70), (5, 1.36)]
for slowed in [1, 6]:
    with reopened_after_crash(WINS, AT_ONCE % (tab(2), CLICK), slowed) as browser:
        for _ in range(2):
            browser.expect_soon(".rounds .earned, h2 span", [""] * 9 + ["Round 2. "])
            browser.reload()

with reopened_after_crash([(SERVICE, 0.10)] * 4, AT_ONCE % (".wind", HOLD_SPACE)) as browser:
    browser.reload()
    browser.expect_soon(".shoves", ["19 shoves left"])
    expect_tries(browser, [0.10] * 4 + [0.20])
