// What a key's event means, and when it happened.
import browser

// A key that's pressed with Ctrl, Alt or Cmd belongs to the browser or the computer.
pub fn is_shortcut(event: KeyEvent) -> Bool { event.ctrl or event.alt or event.meta }

// With nothing focused, a handler is given a copy of the event, whose time is when the page got
// round to it. This is the event that it was copied from, or else the handler's own.
var original: KeyboardEvent? = none

task follow_keys {
  window.on_keydown(event => note(event), capture: true)
  window.on_keyup(event => note(event), capture: true)
  await sleep(forever)
}

// A copy comes while its original is still being delivered.
fn note(event: KeyboardEvent) {
  is_copy = @original is some(earlier) and earlier.event_phase != earlier.none
  if not is_copy { @original = event }
}

// When the key went down or came up, by the keyboard's own time.
pub fn time_of(event: KeyEvent) -> F64 {
  // A page test in Chromium gives handlers a clock of its own, which the original isn't on.
  if browser.event_of(event.handle)?.time_stamp != event.time_stamp { return event.time_stamp }
  @original?.time_stamp else panic("the window hears every key first")
}
