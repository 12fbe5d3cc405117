// The panels that say how a round or an order went, and lead on from it.
import icons { Icon }
import ./course { RoundNumber }
import ./game
import ./menu { Place }
import ./pats { Pats }
import ./pusher { as_seconds }

view Panel(label: Str, heading: view(), words: view(), buttons: view()) {
  <section class="victory" aria-label={label}>
    <div>
      <h3>heading()</h3>
      <p>words()</p>
    </div>
    buttons()
  </section>
}

view WidestWindow() {
  "The widest window is {as_seconds(game.round.window.notches())}."
}

pub view Victory(number: RoundNumber) {
  tries = game.won_in else return
  entry = game.shown_notebook.entry(number)

  <Panel label="Round won">
    view heading() {
      "Saved in {tries.with_noun("try", "tries")}" <Pats count={entry.pats()}/>
    }
    view words() {
      <WidestWindow/>
      if entry.score is some(score) and score != tries {
        " " <span class="practice">"Replays are practice. Your score stays at {score}."</span>
      }
    }
    view buttons() {
      <button class="ghost" on.click={game.wipe_strip(number)}>"Play again"</button>
      if game.next_step is some(steps) {
        <button class="stiffen" on.click={game.stiffen(number, steps)}>"Stiffer spring"</button>
      }
      if RoundNumber.of(number + 1) is some(next) {
        <button class="primary" on.click={game.go_to(:round(next))}>
          "Next round" <Icon name={icons.arrow_right}/>
        </button>
      }
    }
  </Panel>
}

// This shows once an order is won, or the shoves have run out in it.
pub view OrderEnd(place: Place) {
  if not game.looks_closed { return }

  service = game.shown_ledger.service(place.service)

  <Panel label="End of the order">
    view heading() {
      if game.won_in is some(tries) {
        "Served in {tries.with_noun("try", "tries")}"
      } else {
        "Out of shoves"
      }
    }
    view words() {
      if service.is_over() {
        "That ends the service. You scored {service.score()}."
      } else {
        <WidestWindow/>
      }
    }
    view buttons() {
      if service.is_over() {
        <button class="primary to-bill" on.click={show_bill()}>
          "See the bill" <Icon name={icons.arrow_down}/>
        </button>
      } else {
        <button class="primary" on.click={game.move_on(place)}>
          "Next order" <Icon name={icons.arrow_right}/>
        </button>
      }
    }
  </Panel>
}

fn show_bill() {
  Window.scroll_to("bill")
  Window.focus("bill")
}
