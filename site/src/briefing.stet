// The words that say which round, order and spring are on the tables.
import icons { Icon }
import ./course { RoundNumber, set_rounds }
import ./game
import ./ledger { points_per_order }
import ./menu { Place, last_order }
import ./pats { Pats }
import ./pusher { as_seconds }

pub view Briefing(number: RoundNumber) {
  <div class="briefing">
    <h2><span>"Round {number}. "</span>{course.title(number)}</h2>
    if number > set_rounds { <SpecialPicker number={number}/> }
    <p>{course.remark(number)}</p>
  </div>
}

pub view OrderBriefing(place: Place) {
  <div class="briefing">
    <h2><span>"Service {place.service}, "</span>"order {place.order} of {last_order}"</h2>
    <b class="shoves" role="status">"{game.shoves_left.with_noun("shove", "shoves")} left"</b>
    <p>"Score {points_per_order} for each order that you serve, and 1 for each shove to spare."</p>
  </div>
}

// Each special is opened by winning the one before, so these reach all that have been played.
view SpecialPicker(number: RoundNumber) {
  previous = if number - 1 > set_rounds { RoundNumber.of(number - 1) } else { none }
  next = if game.shown_notebook.has_won(number) { RoundNumber.of(number + 1) } else { none }

  <div class="specials">
    <Step label="Previous special" to={previous}><Icon name={icons.chevron_left}/></Step>
    <Pats count={game.shown_notebook.entry(number).pats()}/>
    <Step label="Next special" to={next}><Icon name={icons.chevron_right}/></Step>
  </div>
}

// With `disabled`, it would lose the focus on reaching the end.
view Step(label: Str, to: RoundNumber?, children: view()) {
  <button
    class="ghost icon"
    aria-label={label}
    aria-disabled={to is none}
    on.click={if to is some(number) { game.go_to(:round(number)) }}
  >
    children()
  </button>
}

// A screen reader hears these words change, since the button that changes them has gone by then.
pub view Stiffness() {
  <div class="stiffness" role="status">
    if game.extra_wind > 0 { <b>"Spring +{as_seconds(game.extra_wind)}"</b> }
  </div>
}
