"""What the scripts do as a player, and how they read the strip."""
import time
from contextlib import contextmanager

# A tab is known by its place in the row, and the first eight are the set rounds.
SERVICE = 10

# The page rounds a hold down to its 0.02 s notch, and the browser blurs each event's time. So a
# hold aims for the middle of its notch, where the blur can't tip it into the one before.
HALF_A_NOTCH = 0.01


def tab(number):
    return f"[role=tab]:nth-child({number})"


def choose(browser, number):
    browser.click(tab(number))


def open_dial(browser):
    browser.evaluate("document.querySelector('.dial').open = true")


# These four are the ways to wind. Each sends a press or a release that happened at a given time.
def space(browser, is_down, at, **details):
    browser.key("keyDown" if is_down else "keyUp", "Space", timestamp=at, **details)


def enter(browser, is_down, at, **details):
    browser.key("keyDown" if is_down else "keyUp", "Enter", timestamp=at, **details)


def mouse(browser, is_down, at):
    kind, held = ("mousePressed", {"left"}) if is_down else ("mouseReleased", set())
    browser.mouse(kind, ".wind", "left", held, at)


def finger(browser, is_down, at):
    browser.touch("touchStart" if is_down else "touchEnd", browser.middle(".wind"), at)


@contextmanager
def holding(browser, seconds, by=space, **details_of_release):
    """Winds while its block runs. However long that takes, the hold is one of `seconds`.

    It gives the time that the release will carry.
    """
    began = time.time()
    ends = began + seconds + HALF_A_NOTCH
    by(browser, True, began)
    yield ends
    by(browser, False, ends, **details_of_release)


def shove(browser, seconds, by=space):
    """Makes a hold of this length, without taking that long or waiting for the slices."""
    with holding(browser, seconds, by):
        pass


def tip(number, seconds):
    return f"Try {number}: {seconds:.2f} s"


def pins(browser):
    return browser.evaluate("[...document.querySelectorAll('.pin')].map(pin => pin.dataset.tip)")


def expect_tries(browser, holds):
    """Waits for the strip to have just these holds, each of which is named by its own pin alone."""
    tips = {str(number): tip(number, seconds) for number, seconds in enumerate(holds, start=1)}
    browser.expect_soon(".pin", list(tips))
    assert pins(browser) == list(tips.values()), f"the pins say {pins(browser)}"
    for number, words in tips.items():
        assert browser.texts(f"[data-tip='{words}']") == [number], f"{words} is said twice"
