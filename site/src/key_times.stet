// When a key went down or came up, by the keyboard's own time.
import browser

// With nothing focused, a handler is given a copy of the event, whose time is when the page got
// round to it. This is the event that it was copied from, or else the handler's own.
var original: KeyboardEvent? = none

task follow_keys {
  window.on_keydown(event => note(event), capture: true)
  window.on_keyup(event => note(event), capture: true)
  await sleep(forever)
}

// A copy comes while its original is still being delivered.
fn note(event: KeyboardEvent) {
  is_copy = @original is some(earlier) and earlier.event_phase != earlier.none
  if not is_copy { @original = event }
}

pub fn time_of(event: KeyEvent) -> F64 {
  if is_on_test_clock(event) { return event.time_stamp }
  @original?.time_stamp else panic("the window hears every key first")
}

// This is never true for a player, but it has to stay. A page test in Chromium skips through its
// waits, and only the handler's event is given that test's time. By the original's real time, every
// hold in those tests would be wrong. test/timing.py covers the path that a player's keys take.
fn is_on_test_clock(event: KeyEvent) -> Bool {
  browser.event_of(event.handle)?.time_stamp != event.time_stamp
}
