#!/usr/bin/env python3
"""On a phone, a double tap on "Next service" spends none of that service's shoves.

A page test can't tap the same spot of the screen twice, whatever has come to be there.
"""
import time

import chromium
from player import SERVICE, choose, shove

STANDING = ".briefing h2, .shoves, .pin"

# How many seconds after the first each comes, and the shoves and pins that it leaves.
SECOND_TAPS = [(0.15, ["24 shoves left"]), (1, ["23 shoves left", "1"])]


def run_out_of_shoves(browser):
    """One more press than there are shoves cuts the last fall short."""
    for _ in range(25):
        shove(browser, 0.10)

    browser.expect_soon(".bill button", ["Next service"])


def scroll_next_service_to_wind_button(browser):
    _, wind_y = browser.middle(".wind")
    _, next_y = browser.middle(".bill button")
    browser.evaluate(f"scrollBy({{top: {next_y - wind_y}, behavior: 'instant'}})")
    return browser.middle(".bill button")


for phone in chromium.PHONES:
    with chromium.device() as start, start() as browser:
        browser.resize(*phone)
        choose(browser, SERVICE)
        for service, (pause, left) in enumerate(SECOND_TAPS, start=2):
            run_out_of_shoves(browser)
            spot = scroll_next_service_to_wind_button(browser)
            title, began = f"Service {service}, order 1 of 5", time.time()
            browser.tap(spot, began)
            browser.expect_soon("h2", [title])
            assert browser.evaluate(f"!!document.elementFromPoint{spot}.closest('.wind')")

            time.sleep(pause)
            browser.tap(spot, began + pause, seconds=0.11)
            browser.expect_soon(STANDING, [title, *left])
            browser.reload()
            browser.expect_soon(STANDING, [title, *left])
