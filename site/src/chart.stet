// The strip, with a track for each table and one for them all. Holds run from left to right.
import widgets/list_keys
import ./camera { shows_butter }
import ./game
import ./pins
import ./presses { is_shortcut }
import ./pusher { Hold, full_wind, notch_ms }
import ./station { Station }
import ./strip { Row }
import ./toast { Side }
import ./wording

const notches = full_wind + 1
const notches_per_label = 500 / notch_ms

// How far along the strip the middle of a hold's cell is.
fn percent(hold: Hold) -> F64 { (100.0 * (F64(hold) + 0.5) / F64(notches)).round_to(2) }

pub view Chart() {
  live rows = strip.rows(game.round, game.tries, game.has_run_out)

  <section class="chart" aria-label="The strip" style.--tables={@rows.size}>
    for lane, row in reverse @rows key lane {
      <TableTrack lane={lane} station={game.round.setup.stations[lane]} row={row}/>
    }
    if @rows.size > 1 {
      <div class="line together">
        <p><b>"All the slices"</b></p>
        <Track row={strip.combined(@rows)}/>
      </div>
    }
    <Ruler/>
    <div class="sweep">
      <div class="needle" style.left="{percent(game.needle else 0)}%"></div>
    </div>
  </section>
  <ul class="legend">
    <li class="up">"Butter up"</li>
    <li class="down">"Butter down"</li>
    <li>"Not yet known"</li>
  </ul>
}

view TableTrack(lane: Int, station: Station, row: Row) {
  still = game.stills.get(lane) else return

  <div class="line lane-{lane}">
    <svg class="portrait" viewBox="-.75 -.75 1.5 1.5" aria-hidden="true">
      <Side is_buttered={shows_butter(still.pose)}/>
    </svg>
    <p>
      <span class="name">
        <b>"{station.height_cm} cm table"</b>" · {wording.slice(station.bread)}"
      </span>
      if game.landed[lane] is some(landing) {
        <span class="result result-{landing.face().name}">
          "{wording.turns(landing)}, {landing.face().name}"
        </span>
      }
    </p>
    <Track row={row}/>
  </div>
}

view Track(row: Row) {
  <svg
    class="track"
    viewBox="0 0 {notches} 1"
    preserveAspectRatio="none"
    role="img"
    aria-label={wording.findings(row)}
  >
    for band in row.bands() key band.first {
      <rect class={band.face.name} x={band.first} width={band.notches} height="1"/>
    }
    for i, hold in game.tries key i { <path d="M{hold}.5 0v1"/> }
  </svg>
}

view Ruler() {
  // Tab stops at just one pin, which is the latest until the arrows move on from it.
  var focused: Int? = none
  live tab_stop = min(@focused else game.tries.size, game.tries.size - 1)

  fn move_focus(key: KeyEvent, from: Size) {
    if is_shortcut(key) { return }
    move = list_keys.move_for(key.key, :row) else return
    to = list_keys.item_after(move, from, game.tries.size, :stop, _ => true) else return
    key.prevent_default()
    Window.focus("try-{to}")
  }

  <div class="ruler" style.--notches={notches} style.--digits={"{game.tries.size}".size}>
    for i, hold in game.tries key i {
      label = pins.label(game.tries, i)
      <span
        id="try-{i}"
        class="pin"
        class.won={game.round.is_won_by(hold)}
        style.left="{percent(hold)}%"
        style.--clearance={pins.clearance(game.tries, i)}
        role="img"
        aria-label={label}
        data-tip={label}
        tabindex={if i == @tab_stop { 0 } else { -1 }}
        on.focus={@focused = i}
        on.blur={@focused = none}
        on.keydown={move_focus(event, i)}
      >
        // The pointer gets this tooltip, and the keyboard gets the pin's own.
        <div data-tip={pins.label_of_pile(game.tries, i)}><b>"{i + 1}"</b></div>
      </span>
    }
    for hold in 0..=full_wind by notches_per_label {
      <span class="time" style.left="{percent(hold)}%">"{F64(hold * notch_ms) / 1000.0} s"</span>
    }
  </div>
}
