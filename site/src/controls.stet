// The wind button, the dial, and the line that says what came of a shove. presses.stet decides what
// a press does.
import ./game
import ./playback
import ./presses
import ./pusher { Hold, as_seconds, full_wind }
import ./round { tally }
import ./wind
import ./wording

pub view WindButton() {
  wound = wind.hold else 0

  // Having an on.pointermove keeps the pointer, so that it can be let go outside the button.
  <button
    class="plain wind"
    class.held={wind.is_winding}
    aria-label="Hold to wind"
    aria-disabled={game.looks_closed}
    on.pointerdown={presses.pointer_down(event)}
    on.pointermove={presses.pointer_move(event)}
    on.pointerup={presses.pointer_up(event)}
    on.pointercancel={presses.pointer_cancel(event)}
    on.contextmenu.prevent={}
    on.keydown={presses.key_down_on_button(event)}
  >
    <span class="caption">
      if not wind.is_winding {
        "Hold to wind"
      } else if wound == full_wind {
        "Fully wound"
      } else {
        {as_seconds(wound)}
      }
    </span>
    <span class="advice">
      if wind.is_winding {
        "Let go to shove"
      } else if game.looks_closed {
        "Out of use"
      } else {
        "Press here" <span class="keys">", or hold Space"</span>
      }
    </span>
  </button>
}

// This is for anyone who can't time a press, or can't see the needle.
pub view Dial() {
  var hold: Hold = 25

  <details class="dial">
    <summary>"Hard to hold a button? Use the dial"</summary>
    <div class="row">
      <input
        type="range"
        aria-label="Hold"
        aria-valuetext={as_seconds(@hold)}
        min="0"
        max={full_wind}
        value={edit @hold}
      />
      <button
        aria-disabled={game.looks_closed}
        on.pointerdown={presses.pointer_down_on_dial(event)}
        on.click={presses.click_dial(event, @hold)}
        on.keyup={presses.key_up_on_dial(event)}
      >
        "Shove at {as_seconds(@hold)}"
      </button>
    </div>
  </details>
}

pub view Outcome() {
  <p class="outcome" role="status">
    if playback.finished is some(hold) {
      <strong>{wording.outcome(tally(game.round.landings(hold)))}</strong>
      " You held for {as_seconds(hold)}."
    } else if playback.is_falling {
      "Watch the butter…"
    } else if game.looks_closed {
      "This order is closed."
    } else {
      "Find a hold that lands every slice butter side up."
    }
  </p>
}
