// Choosing a round or the service, and seeing how it went.
import icons { Icon }
import widgets/tabs
import ./course { RoundNumber, set_rounds }
import ./game { Venue }
import ./ledger { points_per_order }
import ./menu { Place, last_order }
import ./pusher { as_seconds }

// After the set rounds, one tab stands for all the specials, and one for all the orders.
pub view RoundPicker() {
  special: Venue = match game.venue {
    :round(number) if number > set_rounds => game.venue
    else => :round(game.shown_notebook.next_special())
  }

  service: Venue = if game.venue is :order(_) {
    game.venue
  } else {
    :order(game.shown_ledger.place())
  }

  venues = List.filled_by(set_rounds, i => Venue.round(i + 1)) + [special, service]

  <tabs.Tabs
    id="rounds"
    class="rounds"
    aria-label="Rounds"
    items={venues}
    selected={game.venue}
    on.select={game.go_to(value)}
  >
    view label(venue) {
      match venue {
        :round(number) => <RoundLabel number={number}/>
        :order(_) => <span class="label service"><Icon name={icons.concierge_bell}/>"Service"</span>
      }
    }
  </tabs.Tabs>
}

view RoundLabel(number: RoundNumber) {
  <span class="label" data-tip={course.title(number)}>
    if number <= set_rounds {
      <span><span class="sr-only">"Round "</span>"{number}"</span>
      <Pats count={game.shown_notebook.entry(number).pats()}/>
    } else {
      <Icon name={icons.chef_hat}/>
      <span class="sr-only">"Chef’s specials"</span>
    }
  </span>
}

view Pats(count: Int) {
  <span class="pats" role="img" aria-label="{count} of 3 pats of butter">
    for pat in 1..=3 { <i class.earned={pat <= count}></i> }
  </span>
}

pub view Briefing(number: RoundNumber) {
  <div class="briefing">
    <h2><span>"Round {number}. "</span>{course.title(number)}</h2>
    if number > set_rounds { <SpecialPicker number={number}/> }
    <p>{course.remark(number)}</p>
  </div>
}

pub view OrderBriefing(place: Place) {
  <div class="briefing">
    <h2><span>"Service {place.service}, "</span>"order {place.order} of {last_order}"</h2>
    <b class="shoves" role="status">"{game.shoves_left.with_noun("shove", "shoves")} left"</b>
    <p>"Score {points_per_order} for each order that you serve, and 1 for each shove to spare."</p>
  </div>
}

// Each special is opened by winning the one before, so these reach all that have been played.
view SpecialPicker(number: RoundNumber) {
  previous = if number - 1 > set_rounds { RoundNumber.of(number - 1) } else { none }
  next = if game.shown_notebook.has_won(number) { RoundNumber.of(number + 1) } else { none }

  <div class="specials">
    <Step label="Previous special" to={previous}><Icon name={icons.chevron_left}/></Step>
    <Pats count={game.shown_notebook.entry(number).pats()}/>
    <Step label="Next special" to={next}><Icon name={icons.chevron_right}/></Step>
  </div>
}

// With `disabled`, it would lose the focus on reaching the end.
view Step(label: Str, to: RoundNumber?, children: view()) {
  <button
    class="ghost icon"
    aria-label={label}
    aria-disabled={to is none}
    on.click={if to is some(number) { game.go_to(:round(number)) }}
  >
    children()
  </button>
}

// A screen reader hears these words change, since the button that changes them has gone by then.
pub view Stiffness() {
  <div class="stiffness" role="status">
    if game.extra_wind > 0 { <b>"Spring +{as_seconds(game.extra_wind)}"</b> }
  </div>
}

pub view Victory(number: RoundNumber) {
  tries = game.won_in else return
  entry = game.shown_notebook.entry(number)

  <section class="victory" aria-label="Round won">
    <div>
      <h3>"Saved in {tries.with_noun("try", "tries")}" <Pats count={entry.pats()}/></h3>
      <p>
        "The widest window is {as_seconds(game.round.window.notches())}."
        if entry.score is some(score) and score != tries {
          " " <span class="practice">"Replays are practice. Your score stays at {score}."</span>
        }
      </p>
    </div>
    <button class="ghost" on.click={game.wipe_strip(number)}>"Play again"</button>
    if game.next_step is some(steps) {
      <button class="stiffen" on.click={game.stiffen(number, steps)}>"Stiffer spring"</button>
    }
    if RoundNumber.of(number + 1) is some(next) {
      <button class="primary" on.click={game.go_to(:round(next))}>
        "Next round" <Icon name={icons.arrow_right}/>
      </button>
    }
  </section>
}

// This shows once an order is won, or the shoves have run out in it.
pub view OrderEnd(place: Place) {
  if not game.looks_closed { return }

  service = game.shown_ledger.service(place.service)

  <section class="victory" aria-label="End of the order">
    <div>
      <h3>
        if game.won_in is some(tries) {
          "Served in {tries.with_noun("try", "tries")}"
        } else {
          "Out of shoves"
        }
      </h3>
      <p>
        if service.is_over() {
          "That ends the service. You scored {service.score()}."
        } else {
          "The widest window is {as_seconds(game.round.window.notches())}."
        }
      </p>
    </div>
    if service.is_over() {
      <button class="primary to-bill" on.click={show_bill()}>
        "See the bill" <Icon name={icons.arrow_down}/>
      </button>
    } else {
      <button class="primary" on.click={game.move_on(place)}>
        "Next order" <Icon name={icons.arrow_right}/>
      </button>
    }
  </section>
}

fn show_bill() {
  Window.scroll_to("bill")
  Window.focus("bill")
}
