#!/usr/bin/env python3
"""A key that's pressed with Ctrl, Alt or Cmd is the browser's, and none of them spoils a wind.

A page test can't tell whether the page kept a key from the browser.
"""
from itertools import product

import chromium
from player import enter, expect_tries, holding, open_dial, space

ALT, CTRL, CMD, SHIFT = 1, 2, 4, 8
SHORTCUTS = [bits for bits in range(16) if bits & (ALT | CTRL | CMD)]
DIAL = ".dial button"


def kept_from_browser(browser):
    """The key events since the last call whose default the page prevented."""
    return browser.evaluate("heard.splice(0).filter(e => e.defaultPrevented).map(e => e.type)")


with chromium.device() as start, start() as browser:
    browser.evaluate("""
        window.heard = []
        for (const type of ["keydown", "keyup"]) addEventListener(type, e => heard.push(e), true)
    """)
    open_dial(browser)

    # A wind's key stays the page's, whatever joins it. With Option down, a Mac renames Space.
    holds = []
    winds = [(".wind", "Space", space), (".wind", "Enter", enter), (DIAL, "Space", space)]
    for (target, code, by), modifiers in product(winds, SHORTCUTS):
        browser.focus(target)
        holds.append(0.02 * (len(holds) + 1))
        renamed = {"key": "\u00a0"} if code == "Space" and modifiers == ALT else {}
        with holding(browser, holds[-1], by, modifiers=modifiers, **renamed):
            browser.key("keyDown", code, modifiers=modifiers, autoRepeat=True)

        browser.expect_soon(".caption", ["Hold to wind"])
        kept = kept_from_browser(browser)
        assert kept.count("keydown") == 2, f"the browser got {code}'s repeat, with {modifiers=}"

    expect_tries(browser, holds)

    # Enter is how the dial's button is pressed, so only Space is tried there.
    targets = ["body", ".wind", "#try-1", "header > button"]
    presses = [*product(targets, ["Space", "Enter", "End", "ArrowRight"]), (DIAL, "Space")]
    for (target, code), modifiers in product(presses, SHORTCUTS):
        where = f"{code} on {target}, with {modifiers=}"
        browser.focus(target)
        browser.key("keyDown", code, modifiers=modifiers)
        browser.key("keyDown", code, modifiers=modifiers, autoRepeat=True)
        assert browser.texts(".caption") == ["Hold to wind"], f"{where} began a wind"
        browser.key("keyUp", code, modifiers=modifiers)

        # The browser would press the dial's button as Space came up, and that would be a try.
        kept = kept_from_browser(browser)
        assert kept == (["keyup"] if target == DIAL else []), f"the page kept {kept} of {where}"
        assert "You held for" in browser.texts(".outcome")[0], f"{where} shoved"

    expect_tries(browser, holds)
