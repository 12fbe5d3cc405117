#!/usr/bin/env python3
"""The pusher unwinds if the window loses the focus, and also if its tab is hidden.

A page test can only hide a tab, which takes its focus too. This does each of those alone.
"""
import chromium
from player import expect_tries, holding, shove

# A window loses the focus to a frame inside it, just as it does to another window.
BLUR = "document.querySelector('iframe').contentWindow.focus()"
HIDE = "document.dispatchEvent(new Event('visibilitychange', {bubbles: true}))"

with chromium.device() as start, start() as browser:
    browser.evaluate("void document.body.append(document.createElement('iframe'))")
    for leave in [BLUR, HIDE, BLUR]:
        with holding(browser, 0.50):
            browser.expect_soon(".advice", ["Let go to shove"])
            browser.evaluate(leave)
            browser.expect_soon(".caption", ["Hold to wind"])

            # The page has to hear the release, and make nothing of it.
            browser.focus(".wind")

    shove(browser, 0.20)
    browser.expect_soon(".outcome", ["Butter side down. You held for 0.20 s."])
    expect_tries(browser, [0.20])
