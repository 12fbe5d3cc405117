// The rules for which presses wind the pusher and shove. The views pass their events on to these.
import browser
import ./game
import ./key_times { time_of }
import ./menu { Place }
import ./playback
import ./pusher { Hold }
import ./wind { Grip }

// Any wind

// A second press neither restarts a wind nor takes it over.
fn press(grip: Grip, now_ms: F64) {
  if not wind.is_winding { game.start_wind(grip, now_ms) }
}

// The hold comes from the events' own times, so a slow frame can't change it.
fn release(grip: Grip, now_ms: F64) {
  if wind.is_held_by(grip) { game.shove(wind.hold_at(now_ms)) }
}

fn let_slip(grip: Grip) {
  if wind.is_held_by(grip) { wind.unwind() }
}

// A button that's let go in another window is never reported.
task unwind_on_leaving {
  loop {
    await Window.wait_for(["blur", "visibilitychange"])
    wind.unwind()
  }
}

// Keys

// Space is known in two ways, and the difference matters. A wind is begun by what a key types, so
// any key that types a space will do, and the space bar won't if it types something else.
pub fn is_space(event: KeyEvent) -> Bool { event.key == " " }

// But a wind is also ended by the space bar itself, whatever it types by then. If Option joins in,
// a Mac gives the bar another name, and letting go must still shove.
fn grip_of(event: KeyEvent) -> Grip {
  :keyboard(if event.code == "Space" { " " } else { event.key })
}

// A key that's pressed with Ctrl, Alt or Cmd belongs to the browser or the computer.
pub fn is_shortcut(event: KeyEvent) -> Bool { event.ctrl or event.alt or event.meta }

// A key that has begun a wind stays ours until it's let go, whatever else is down.
fn is_ours(event: KeyEvent) -> Bool { not is_shortcut(event) or wind.is_held_by(grip_of(event)) }

fn press_key(event: KeyEvent) {
  if not is_ours(event) { return }
  event.prevent_default()
  if not event.repeat { press(grip_of(event), time_of(event)) }
}

pub fn key_down_anywhere(event: KeyEvent) {
  if is_space(event) { press_key(event) }
}

pub fn key_down_on_button(event: KeyEvent) {
  if event.key == "Enter" { press_key(event) }
}

pub fn key_up_anywhere(event: KeyEvent) {
  if not is_ours(event) { return }

  // Space winds, so it mustn't also click whichever button has the focus.
  if is_space(event) { event.prevent_default() }
  release(grip_of(event), time_of(event))
}

pub fn escape() { wind.unwind() }

// A mouse, a pen or a finger on the wind button

// A finger that gets more than this many pixels from where it touched is swiping, and not winding.
const swipe_px = 40.0
var touched_at = (0.0, 0.0)

pub fn pointer_down(event: PointerEvent) {
  if event.button == 0 { press_pointer(event) }
}

pub fn pointer_move(event: PointerEvent) {
  if event.touch { follow_finger(event) } else { follow_main_button(event) }
}

pub fn pointer_up(event: PointerEvent) {
  follow_finger(event)
  release(:pointer(event.id), event.time_stamp)
}

pub fn pointer_cancel(event: PointerEvent) { let_slip(:pointer(event.id)) }

fn press_pointer(event: PointerEvent) {
  if wind.is_winding or is_second_tap(event.time_stamp) { return }
  @touched_at = (event.client_x, event.client_y)
  press(:pointer(event.id), event.time_stamp)
}

// While another of a mouse's buttons is down, the main one's press and release arrive as moves.
fn follow_main_button(event: PointerEvent) {
  if event.button != 0 { return }
  buttons = browser.event_of(event.handle)?.as<MouseEvent>()?.buttons
    else panic("a pointer's event has buttons")
  if buttons % 2 == 1 { press_pointer(event) } else { pointer_up(event) }
}

fn follow_finger(event: PointerEvent) {
  if event.touch and path_of(event).any(((x, y)) => is_swipe(x, y)) { let_slip(:pointer(event.id)) }
}

fn is_swipe(x: F64, y: F64) -> Bool { (x - @touched_at.0).hypot(y - @touched_at.1) > swipe_px }

// A busy page hears of several moves in one event.
fn path_of(event: PointerEvent) -> List<(F64, F64)> {
  own = browser.event_of(event.handle)?.as<browser.PointerEvent>()
    else panic("it's a pointer's event")
  moves = if own.supports("getCoalescedEvents") { own.get_coalesced_events() } else { [] }
  moves.map(move => (move.client_x, move.client_y)) + [(event.client_x, event.client_y)]
}

// The dial's button

// A click comes as its press ends, so this has when the press began.
var dial_pressed_ms: F64? = none

pub fn pointer_down_on_dial(event: PointerEvent) { @dial_pressed_ms = event.time_stamp }

pub fn click_dial(click: PointerEvent, hold: Hold) {
  began_ms = @dial_pressed_ms.take() else click.time_stamp
  is_by_key = click.click_count == 0
  if not is_by_key and is_second_tap(began_ms) { return }

  // A shove that's already falling isn't made again, so a double click is one try.
  if playback.is_falling and playback.hold == hold { return }
  game.shove(hold)
}

// The browser would click it for a shortcut such as Ctrl+Space, which mustn't cost a try.
pub fn key_up_on_dial(event: KeyEvent) {
  if is_space(event) { event.prevent_default() }
}

// "Next service"

// The second tap of a double tap on it may land on a button that shoves.
const double_tap_ms = 500.0
var ignores_taps_until: F64? = none

pub fn click_next_service(click: PointerEvent, from: Place) {
  @ignores_taps_until = click.time_stamp + double_tap_ms
  game.move_on(from)
}

fn is_second_tap(began_ms: F64) -> Bool { @ignores_taps_until is some(until) and began_ms <= until }
