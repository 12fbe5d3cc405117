#!/usr/bin/env python3
"""Whatever is pressed as the page opens, and however slow the storage, no save is lost.

A page test can't crash, or slow the storage.
"""
import json
import time
from itertools import product

import chromium
from player import SERVICE, choose, pins, shove, tip

# A crash leaves localStorage as it was some seconds before, and IndexedDB as it is.
ROLL_BACK = "localStorage.clear(); Object.assign(localStorage, %s);"

# Only the first database is slow, so a page can't go by how soon another answers.
SLOW_DATABASE = """{
    const open = indexedDB.open
    indexedDB.open = function (...args) {
        indexedDB.open = open
        const request = open.apply(this, args)
        request.addEventListener("success", event => {
            event.stopImmediatePropagation()
            setTimeout(() => request.dispatchEvent(new Event("success")), %d)
        }, {once: true})
        return request
    }
}"""

# It presses the page and Space until there's a button, and then every button once as well.
PRESS_EVERYTHING = """{
    const timer = setInterval(() => {
        const buttons = [...document.querySelectorAll("button")]
        if (buttons.length) clearInterval(timer)
        for (const target of [document.body ?? document, ...buttons]) {
            for (const type of ["keydown", "keyup"]) {
                target.dispatchEvent(new KeyboardEvent(type, {key: " ", bubbles: true}))
            }
            for (const type of ["pointerdown", "pointerup", "click"]) {
                target.dispatchEvent(new PointerEvent(type, {bubbles: true}))
            }
        }
    })
}"""

for opens_at, delay_ms in product([1, SERVICE], [0, 3000]):
    with chromium.device() as start, start() as browser:
        shove(browser, 1.20)
        choose(browser, SERVICE)
        shove(browser, 0.10)
        choose(browser, opens_at)
        time.sleep(0.5)
        earlier = browser.evaluate("({...localStorage})")
        for tab, seconds in [(3, 0.70), (5, 1.36), *[(SERVICE, 0.10)] * 3]:
            choose(browser, tab)
            shove(browser, seconds)

        time.sleep(1)
        crash = ROLL_BACK % json.dumps(earlier)
        browser.reload(crash + SLOW_DATABASE % delay_ms + PRESS_EVERYTHING)
        time.sleep(delay_ms / 1000 + 1)
        browser.reload()
        choose(browser, SERVICE)

        # The presses that came once the page was ready are tries like any others.
        tries = pins(browser)
        kept = browser.texts(".rounds .earned, .shoves"), tries[:4]
        first_tries = [tip(number, 0.10) for number in [1, 2, 3, 4]]
        right = [""] * 9 + [f"{24 - len(tries)} shoves left"], first_tries
        assert kept == right, f"it kept {kept}, with {opens_at=} and {delay_ms=}"
