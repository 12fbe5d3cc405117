#!/usr/bin/env python3
"""The page becomes playable however the browser's storage fails, and doesn't look it before."""
import time

import chromium
from player import SERVICE, choose, expect_tries, holding, shove, space

REFUSE = "() => { throw new DOMException('refused', '%s') }"
NO_TEXTS = "Object.defineProperty(window, 'localStorage', {get: %s});" % (REFUSE % "SecurityError")
FULL = "Storage.prototype.setItem = IDBObjectStore.prototype.put = " + REFUSE % "QuotaExceededError"
NO_DATABASE = "indexedDB.open = " + REFUSE % "SecurityError"
SILENT_DATABASE = """indexedDB.open = () => {
    setTimeout(() => window.shown ??= document.body.innerText.trim(), 5000)
    return new EventTarget()
}"""

for script in [NO_TEXTS, NO_DATABASE, NO_TEXTS + NO_DATABASE, FULL, SILENT_DATABASE]:
    with chromium.device() as start, start(script) as browser:
        shove(browser, 1.20)
        browser.expect_soon(".victory h3", ["Saved in 1 try"])
        if script == SILENT_DATABASE:
            shown = browser.evaluate("shown")
            assert shown == "Setting the tables…", f"while it waited, the page showed {shown}"

# A key that went down before the game was drawn makes no try, though it repeats until after.
with chromium.device() as start, start() as browser:
    choose(browser, SERVICE)
    browser.reload(SILENT_DATABASE, until=(".opening", ["Setting the tables…"]))
    with holding(browser, 10):
        for _ in range(200):
            is_drawn = browser.texts(".caption") != []
            space(browser, True, time.time(), autoRepeat=True)
            if is_drawn:
                break
            time.sleep(0.1)

    browser.expect_soon(".shoves, .pin, .caption", ["24 shoves left", "Hold to wind"])
    shove(browser, 0.10)
    expect_tries(browser, [0.10])
    browser.expect_soon(".shoves", ["23 shoves left"])
