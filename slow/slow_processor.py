#!/usr/bin/env python3
"""With the processor slowed six times, the same hold of Space wins round 8 on every new page."""
import sys
import time
from pathlib import Path

sys.path.append(str(Path(__file__).parent.parent / "test"))
import chromium

with chromium.device() as start, start(slowed=6) as browser:
    browser.click("[role=tab]:nth-child(8)")
    for _ in range(10):
        browser.reload()
        began = time.time()
        browser.key("keyDown", "Space", timestamp=began)
        time.sleep(max(began + 1.95 - time.time(), 0))
        browser.key("keyUp", "Space", timestamp=began + 1.95)
        browser.expect_soon(".outcome", ["Every slice saved! You held for 1.94 s."])
