#!/usr/bin/env python3
"""No sound starts while the page is muted. A page test can't listen."""
import time

import chromium
from player import SERVICE, choose, holding, mouse

# The fanfare's last note starts a little over half a second after a win.
SECONDS_OF_FANFARE = 1.5

LISTEN = """
    window.sounds = 0
    for (const [kind, method] of [
        [AudioScheduledSourceNode, "start"],
        [AudioBufferSourceNode, "start"],
        [HTMLMediaElement, "play"],
    ]) {
        const original = kind.prototype[method]
        kind.prototype[method] = function (...args) { sounds++; return original.apply(this, args) }
    }
"""


def sounds_of_a_loss_and_a_win(browser):
    """Between them, they make every noise that the game has."""
    browser.evaluate("sounds = 0")
    for hold, verdict in [(1.50, "1 of 5 slices saved."), (1.98, "Every slice saved!")]:
        with holding(browser, hold, by=mouse):
            time.sleep(hold)

        browser.expect_soon(".outcome", [f"{verdict} You held for {hold:.2f} s."])

    time.sleep(SECONDS_OF_FANFARE)
    return browser.evaluate("sounds")


with chromium.device() as start, start() as browser:
    browser.evaluate(LISTEN)
    choose(browser, 8)
    for button, is_heard in [("Mute", False), ("Unmute", True), ("Mute", False)]:
        browser.click(f"[aria-label={button}]")
        sounds = sounds_of_a_loss_and_a_win(browser)
        assert (sounds > 0) == is_heard, f"{sounds} sounds started after {button}"

    # An order has the same sounds, but a press that it ignores makes none.
    browser.click("[aria-label=Unmute]")
    choose(browser, SERVICE)
    for is_heard in [True, False]:
        browser.evaluate("sounds = 0")
        with holding(browser, 0.60, by=mouse):
            time.sleep(0.60)

        browser.expect_soon(".victory h3", ["Served in 1 try"])
        time.sleep(SECONDS_OF_FANFARE)
        sounds = browser.evaluate("sounds")
        assert (sounds > 0) == is_heard, f"{sounds} sounds started in an order"
