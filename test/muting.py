#!/usr/bin/env python3
"""No sound starts while the page is muted. A page test can't listen."""
import time

import chromium

# The fanfare's last note starts a little over half a second after a win.
SECONDS_OF_FANFARE = 1.5

LISTEN = """
    window.sounds = 0
    for (const [kind, method] of [
        [AudioScheduledSourceNode, "start"],
        [AudioBufferSourceNode, "start"],
        [HTMLMediaElement, "play"],
    ]) {
        const original = kind.prototype[method]
        kind.prototype[method] = function (...args) { sounds++; return original.apply(this, args) }
    }
"""


def click(browser, selector):
    browser.evaluate(f"document.querySelector({selector!r}).click()")


def hold_for(browser, hold):
    began = time.time()
    browser.mouse("mousePressed", ".wind", "left", {"left"}, began)
    time.sleep(hold)
    browser.mouse("mouseReleased", ".wind", "left", set(), began + hold + 0.01)


def sounds_of_a_loss_and_a_win(browser):
    """Between them, they make every noise that the game has."""
    browser.evaluate("sounds = 0")
    for hold, verdict in [(1.50, "1 of 5 slices saved."), (1.98, "Every slice saved!")]:
        hold_for(browser, hold)
        browser.expect_soon(".outcome", [f"{verdict} You held for {hold:.2f} s."])

    time.sleep(SECONDS_OF_FANFARE)
    return browser.evaluate("sounds")


with chromium.device() as start, start() as browser:
    browser.evaluate(LISTEN)
    click(browser, "[role=tab]:nth-child(8)")
    for button, is_heard in [("Mute", False), ("Unmute", True), ("Mute", False)]:
        click(browser, f"[aria-label={button}]")
        sounds = sounds_of_a_loss_and_a_win(browser)
        assert (sounds > 0) == is_heard, f"{sounds} sounds started after {button}"

    # An order has the same sounds, but a press that it ignores makes none.
    click(browser, "[aria-label=Unmute]")
    click(browser, "[role=tab]:last-child")
    for is_heard in [True, False]:
        browser.evaluate("sounds = 0")
        hold_for(browser, 0.60)
        browser.expect_soon(".victory h3", ["Served in 1 try"])
        time.sleep(SECONDS_OF_FANFARE)
        sounds = browser.evaluate("sounds")
        assert (sounds > 0) == is_heard, f"{sounds} sounds started in an order"
