// The button that winds the pusher, and the line that says what came of it.
import browser
import ./game
import ./keys { is_shortcut, time_of }
import ./playback
import ./pusher { Hold, as_seconds, full_wind }
import ./round { tally }
import ./wind { Grip }
import ./wording

fn press(held_by: Grip, now_ms: F64) {
  if not wind.is_winding { game.start_wind(held_by, now_ms) }
}

// The hold comes from the events' own times, so a slow frame can't change it.
fn release(held_by: Grip, now_ms: F64) {
  if wind.is_held_by(held_by) { game.shove(wind.hold_at(now_ms)) }
}

fn let_slip(held_by: Grip) {
  if wind.is_held_by(held_by) { wind.unwind() }
}

// A button that's let go in another window is never reported.
task unwind_on_leaving {
  loop {
    await Window.wait_for(["blur", "visibilitychange"])
    wind.unwind()
  }
}

// With Option down, a Mac gives Space another name.
fn grip(event: KeyEvent) -> Grip {
  :keyboard(if event.code == "Space" { " " } else { event.key })
}

// A key that has begun a wind stays ours until it's let go, whatever else is down.
fn is_ours(event: KeyEvent) -> Bool { not is_shortcut(event) or wind.is_held_by(grip(event)) }

pub fn press_key(event: KeyEvent) {
  if not is_ours(event) { return }
  event.prevent_default()
  if not event.repeat { press(grip(event), time_of(event)) }
}

pub fn release_key(event: KeyEvent) {
  if not is_ours(event) { return }

  // Space winds, so it mustn't also click whichever button has the focus.
  if event.key == " " { event.prevent_default() }
  release(grip(event), time_of(event))
}

// The second tap of a double tap on "Next service" may land on a button that shoves.
const double_tap_ms = 500.0
var ignores_taps_until: F64? = none

pub fn ignore_double_tap(first: PointerEvent) {
  @ignores_taps_until = first.time_stamp + double_tap_ms
}

fn is_ignored(began_ms: F64) -> Bool { @ignores_taps_until is some(until) and began_ms <= until }

// A finger that gets more than this many pixels from where it touched is swiping, and not winding.
const swipe_px = 40.0
var touched_at = (0.0, 0.0)

fn press_pointer(event: PointerEvent) {
  if wind.is_winding or is_ignored(event.time_stamp) { return }
  @touched_at = (event.client_x, event.client_y)
  press(:pointer(event.id), event.time_stamp)
}

fn release_pointer(event: PointerEvent) {
  follow_finger(event)
  release(:pointer(event.id), event.time_stamp)
}

fn follow_finger(event: PointerEvent) {
  if event.touch and path_of(event).any(((x, y)) => is_swipe(x, y)) { let_slip(:pointer(event.id)) }
}

fn is_swipe(x: F64, y: F64) -> Bool { (x - @touched_at.0).hypot(y - @touched_at.1) > swipe_px }

// A busy page hears of several moves in one event.
fn path_of(event: PointerEvent) -> List<(F64, F64)> {
  own = browser.event_of(event.handle)?.as<browser.PointerEvent>()
    else panic("it's a pointer's event")
  moves = if own.supports("getCoalescedEvents") { own.get_coalesced_events() } else { [] }
  moves.map(move => (move.client_x, move.client_y)) + [(event.client_x, event.client_y)]
}

// While another of a mouse's buttons is down, the main one's press and release arrive as moves.
fn follow_main_button(event: PointerEvent) {
  if event.button != 0 { return }
  buttons = browser.event_of(event.handle)?.as<MouseEvent>()?.buttons
    else panic("a pointer's event has buttons")
  if buttons % 2 == 1 { press_pointer(event) } else { release_pointer(event) }
}

pub view WindButton() {
  wound = wind.hold else 0

  // Having an on.pointermove keeps the pointer, so that it can be let go outside the button.
  <button
    class="plain wind"
    class.held={wind.is_winding}
    aria-label="Hold to wind"
    aria-disabled={game.looks_closed}
    on.pointerdown={if event.button == 0 { press_pointer(event) }}
    on.pointermove={if event.touch { follow_finger(event) } else { follow_main_button(event) }}
    on.pointerup={release_pointer(event)}
    on.pointercancel={let_slip(:pointer(event.id))}
    on.contextmenu.prevent={}
    on.keydown={if event.key == "Enter" { press_key(event) }}
  >
    <span class="caption">
      if not wind.is_winding {
        "Hold to wind"
      } else if wound == full_wind {
        "Fully wound"
      } else {
        {as_seconds(wound)}
      }
    </span>
    <span class="advice">
      if wind.is_winding {
        "Let go to shove"
      } else if game.looks_closed {
        "Out of use"
      } else {
        "Press here" <span class="keys">", or hold Space"</span>
      }
    </span>
  </button>
}

// This is for anyone who can't time a press, or can't see the needle.
pub view Dial() {
  var hold: Hold = 25

  // A click comes as its press ends, so this has when the press began.
  var pressed_ms: F64? = none

  fn shove(click: PointerEvent) {
    began_ms = @pressed_ms.take() else click.time_stamp
    is_by_key = click.click_count == 0
    if not is_by_key and is_ignored(began_ms) { return }

    // A shove that's already falling isn't made again, so a double click is one try.
    if not (playback.is_falling and playback.hold == @hold) { game.shove(@hold) }
  }

  <details class="dial">
    <summary>"Hard to hold a button? Use the dial"</summary>
    <div class="row">
      <input
        type="range"
        aria-label="Hold"
        aria-valuetext={as_seconds(@hold)}
        min="0"
        max={full_wind}
        value={edit @hold}
      />
      // The browser would click this for a shortcut such as Ctrl+Space, which mustn't cost a try.
      <button
        aria-disabled={game.looks_closed}
        on.pointerdown={@pressed_ms = event.time_stamp}
        on.click={shove(event)}
        on.keyup={if event.key == " " { event.prevent_default() }}
      >
        "Shove at {as_seconds(@hold)}"
      </button>
    </div>
  </details>
}

pub view Outcome() {
  <p class="outcome" role="status">
    if playback.finished is some(hold) {
      <strong>{wording.outcome(tally(game.round.landings(hold)))}</strong>
      " You held for {as_seconds(hold)}."
    } else if playback.is_falling {
      "Watch the butter…"
    } else if game.looks_closed {
      "This order is closed."
    } else {
      "Find a hold that lands every slice butter side up."
    }
  </p>
}
