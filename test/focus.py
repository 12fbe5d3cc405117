#!/usr/bin/env python3
"""Space draws no frame round the game, and Tab shows where the focus is.

A page test can't read an outline.
"""
import chromium
from player import SERVICE, choose, holding, shove

FRAMED = """[...document.querySelectorAll(":focus-within")]
    .filter(e => getComputedStyle(e).outlineStyle != "none")
    .map(e => e.getAttribute("role") ?? e.ariaLabel)
"""


def framed_by_space(browser):
    """Gives what's framed while the key is down, and then once it's up."""
    with holding(browser, 0.10):
        browser.expect_soon(".advice", ["Let go to shove"])
        framed = browser.evaluate(FRAMED)

    return framed + browser.evaluate(FRAMED)


def press_tab(browser):
    browser.key("keyDown", "Tab")
    browser.key("keyUp", "Tab")
    return browser.evaluate(FRAMED)


with chromium.device() as start, start() as browser:
    for tab, seconds, button in [
        (1, 1.20, ".victory .ghost"),  # Play again
        (2, 2.06, ".victory .stiffen"),
        (3, 0.78, ".victory .primary"),  # Next round
        (SERVICE, 0.60, ".victory .primary"),  # Next order
    ]:
        # Tab frames each of its stops, and the game is one of them.
        choose(browser, tab)
        stops = [press_tab(browser) for _ in range(3)]
        assert stops == [["Mute"], ["tabpanel"], ["Hold to wind"]], f"Tab framed {stops}"

        shove(browser, seconds)
        browser.expect_soon(".pin.won", ["1"])
        browser.click(button)
        browser.expect_soon(".victory", [])
        framed = framed_by_space(browser)
        assert framed == [], f"Space framed {framed}, after {button} in tab {tab}"
        browser.expect_soon(".pin", ["1"])
        stops = [press_tab(browser) for _ in range(2)]
        assert stops == [["img"], ["Hold to wind"]], f"Tab then framed {stops}"

    browser.expect_soon(".shoves", ["22 shoves left"])
