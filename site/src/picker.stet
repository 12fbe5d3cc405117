// The tabs that choose a round or the service.
import icons { Icon }
import widgets/tabs
import ./course { RoundNumber, set_rounds }
import ./game { Venue }
import ./pats { Pats }

// After the set rounds, one tab stands for all the specials, and one for all the orders.
pub view RoundPicker() {
  special: Venue = match game.venue {
    :round(number) if number > set_rounds => game.venue
    else => :round(game.shown_notebook.next_special())
  }

  service: Venue = if game.venue is :order(_) {
    game.venue
  } else {
    :order(game.shown_ledger.place())
  }

  venues = List.filled_by(set_rounds, i => Venue.round(i + 1)) + [special, service]

  <tabs.Tabs
    id="rounds"
    class="rounds"
    aria-label="Rounds"
    items={venues}
    selected={game.venue}
    on.select={game.go_to(value)}
  >
    view label(venue) {
      match venue {
        :round(number) => <RoundLabel number={number}/>
        :order(_) => <span class="label service"><Icon name={icons.concierge_bell}/>"Service"</span>
      }
    }
  </tabs.Tabs>
}

view RoundLabel(number: RoundNumber) {
  <span class="label" data-tip={course.title(number)}>
    if number <= set_rounds {
      <span><span class="sr-only">"Round "</span>"{number}"</span>
      <Pats count={game.shown_notebook.entry(number).pats()}/>
    } else {
      <Icon name={icons.chef_hat}/>
      <span class="sr-only">"Chef’s specials"</span>
    }
  </span>
}
