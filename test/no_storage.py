#!/usr/bin/env python3
"""The page becomes playable however the browser's storage fails, and doesn't look it before."""
import chromium
from player import shove

REFUSE = "() => { throw new DOMException('refused', '%s') }"
NO_TEXTS = "Object.defineProperty(window, 'localStorage', {get: %s});" % (REFUSE % "SecurityError")
FULL = "Storage.prototype.setItem = IDBObjectStore.prototype.put = " + REFUSE % "QuotaExceededError"
NO_DATABASE = "indexedDB.open = " + REFUSE % "SecurityError"
SILENT_DATABASE = """indexedDB.open = () => {
    setTimeout(() => window.shown ??= document.body.innerText.trim(), 5000)
    return new EventTarget()
}"""

for script in [NO_TEXTS, NO_DATABASE, NO_TEXTS + NO_DATABASE, FULL, SILENT_DATABASE]:
    with chromium.device() as start, start(script) as browser:
        shove(browser, 1.20)
        browser.expect_soon(".victory h3", ["Saved in 1 try"])
        if script == SILENT_DATABASE:
            shown = browser.evaluate("shown")
            assert shown == "Setting the tables…", f"while it waited, the page showed {shown}"
