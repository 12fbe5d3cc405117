#!/usr/bin/env python3
"""With the processor slowed six times, the same hold of Space wins round 8 on every new page."""
import sys
import time
from pathlib import Path

sys.path.append(str(Path(__file__).parent.parent / "test"))
import chromium
from player import choose, holding

with chromium.device() as start, start(slowed=6) as browser:
    choose(browser, 8)
    for _ in range(10):
        browser.reload()
        with holding(browser, 1.94) as ends:
            time.sleep(max(ends - time.time(), 0))

        browser.expect_soon(".outcome", ["Every slice saved! You held for 1.94 s."])
