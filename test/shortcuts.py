#!/usr/bin/env python3
"""A key that's pressed with Ctrl, Alt or Cmd is the browser's, and none of them spoils a wind.

A page test can't tell whether the page kept a key from the browser.
"""
import time
from itertools import product

import chromium

ALT, CTRL, CMD, SHIFT = 1, 2, 4, 8
SHORTCUTS = [bits for bits in range(16) if bits & (ALT | CTRL | CMD)]
DIAL = ".dial button"


def kept_from_browser(browser):
    """The key events since the last call whose default the page prevented."""
    return browser.evaluate("heard.splice(0).filter(e => e.defaultPrevented).map(e => e.type)")


def focus(browser, selector):
    """The body can't take the focus, so choosing it leaves nothing focused."""
    browser.evaluate(f"document.activeElement.blur(); document.querySelector({selector!r}).focus()")


with chromium.device() as start, start() as browser:
    browser.evaluate("""
        window.heard = []
        for (const type of ["keydown", "keyup"]) addEventListener(type, e => heard.push(e), true)
        document.querySelector(".dial").open = true
    """)

    # A wind's key stays the page's, whatever joins it. With Option down, a Mac renames Space.
    tips = []
    winds = [(".wind", "Space"), (".wind", "Enter"), (DIAL, "Space")]
    for (target, code), modifiers in product(winds, SHORTCUTS):
        focus(browser, target)
        began, hold = time.time(), 0.02 * (len(tips) + 1)
        renamed = {"key": "\u00a0"} if code == "Space" and modifiers == ALT else {}
        browser.key("keyDown", code, timestamp=began)
        browser.key("keyDown", code, modifiers=modifiers, autoRepeat=True)
        browser.key("keyUp", code, modifiers=modifiers, timestamp=began + hold + 0.01, **renamed)
        browser.expect_soon(".caption", ["Hold to wind"])
        kept = kept_from_browser(browser)
        assert kept.count("keydown") == 2, f"the browser got {code}'s repeat, with {modifiers=}"
        tips.append(f"Try {len(tips) + 1}: {hold:.2f} s")

    pins = [str(i + 1) for i in range(len(tips))]
    browser.expect_soon(".pin", pins)
    for pin, tip in zip(pins, tips):
        assert browser.texts(f"[data-tip='{tip}']") == [pin], f"no pin says {tip}"

    # Enter is how the dial's button is pressed, so only Space is tried there.
    targets = ["body", ".wind", "#try-1", "header > button"]
    presses = [*product(targets, ["Space", "Enter", "End", "ArrowRight"]), (DIAL, "Space")]
    for (target, code), modifiers in product(presses, SHORTCUTS):
        where = f"{code} on {target}, with {modifiers=}"
        focus(browser, target)
        browser.key("keyDown", code, modifiers=modifiers)
        browser.key("keyDown", code, modifiers=modifiers, autoRepeat=True)
        assert browser.texts(".caption") == ["Hold to wind"], f"{where} began a wind"
        browser.key("keyUp", code, modifiers=modifiers)

        # The browser would press the dial's button as Space came up, and that would be a try.
        kept = kept_from_browser(browser)
        assert kept == (["keyup"] if target == DIAL else []), f"the page kept {kept} of {where}"
        assert "You held for" in browser.texts(".outcome")[0], f"{where} shoved"

    assert browser.texts(".pin") == pins
