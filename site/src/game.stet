// What's on the tables, and the moves that a player can make.
import ./course { RoundNumber }
import ./fall { Landing }
import ./ledger { Ledger }
import ./menu { Place }
import ./notebook { Notebook }
import ./playback
import ./pusher { Hold, Steps }
import ./replay { Replay, Still }
import ./saves
import ./wind { Grip }

pub type Venue = round(RoundNumber) | order(Place)

// Until a try's slices land, the page shows the notebook and the ledger from before it.
var notebook_before_fall = Notebook {}
var ledger_before_fall = Ledger()

pub live shown_notebook = if playback.is_falling {
  @notebook_before_fall
} else {
  saves.notebook.value
}

pub live shown_ledger = if playback.is_falling { @ledger_before_fall } else { saves.ledger.value }

pub var venue: Venue = if saves.opens_at_service.value {
  :order(saves.ledger.value.place())
} else {
  :round(saves.notebook.value.open_at)
}

live own_round = match @venue {
  :round(number) => course.open(number)
  :order(place) => menu.open(place)
}

// An order has only its own spring.
live stored_steps: Steps = if @venue is :round(number) {
  saves.notebook.value.entry(number).spring_steps
} else {
  0
}

// A shove that's shown keeps the spring that it was made with, whatever another tab has stored.
var steps_of_shove: Steps = 0
live spring_steps = if playback.hold is none { @stored_steps } else { @steps_of_shove }

// The page never saves a spring that fails its trials, but a notebook can be written by hand.
pub live round = @own_round.stiffened(@spring_steps) else @own_round

// How many notches stiffer the spring on the tables is than the round's own.
pub live extra_wind = @round.setup.preload - @own_round.setup.preload

// The step after this one, if it can be offered.
pub live next_step: Steps? = {
  steps = try Steps.of(@spring_steps + 1)
  @own_round.stiffened(steps).map(_ => steps)
}

pub live tries = match @venue {
  :round(number) => @shown_notebook.entry(number).tries
  :order(place) => @shown_ledger.order(place).tries
}

// A shove is paid for as it's made, which says nothing about how it will land.
pub live shoves_left = saves.ledger.value.services.last()?.shoves_left() else panic("it's empty")

// The order is won, or its service is over. The page mustn't show that until the slices rest.
live is_closed = @venue is :order(place) and not saves.ledger.value.takes_shove(place)
pub live looks_closed = @is_closed and not playback.is_falling

pub live has_run_out =
  @venue is :order(place) and @shown_ledger.service(place.service).shoves_left() == 0

// How many tries it took to win, on the strip as it stands.
pub live won_in: Int? = @tries.find_where(hold => @round.is_won_by(hold)).map(index => index + 1)

// The hold that's being wound or shown.
pub live needle: Hold? = if wind.is_winding { wind.hold } else { playback.hold }

pub live stills: List<Still> = playback.stills
  else @round.setup.stations.map(station => replay.waiting(station, wind.hold else 0))

// For each table, how its slice lies, once it's at rest.
pub live landed: List<Landing?> = List.filled_by(@stills.size, lane => {
  hold = try @needle
  if @stills[lane].is_at_rest { some(@round.landings(hold)[lane]) } else { none }
})

// The picture and the count are of the same round and hold, and no verdict comes before the last
// slice is at rest.
tested claim every lane, still in @stills {
  if @landed[lane] is some(landing) { landing == fall.lying(still.pose) }
}

tested claim if playback.finished is not none {
  every landing in @landed { landing is not none }
}

// A press cuts short any fall, so that nobody has to wait to try again.
pub fn start_wind(grip: Grip, now_ms: F64) {
  if @is_closed { return playback.skip_to_end() }
  set_tables()
  wind.begin(grip, now_ms)
}

pub fn shove(hold: Hold) {
  wind.unwind()
  if @is_closed { return playback.skip_to_end() }
  set_tables()

  // The try joins the newest strip, so it has to be made with that strip's spring.
  saves.notebook.read_again()
  @steps_of_shove = @stored_steps
  @notebook_before_fall = saves.notebook.value
  @ledger_before_fall = saves.ledger.value
  if save_try(hold) { playback.start(Replay(@round.setup, hold)) }
}

// Returns false if another tab has finished the order, which this one may not have heard yet.
fn save_try(hold: Hold) -> Bool {
  is_win = @round.is_won_by(hold)
  match @venue {
    :round(number) => {
      saves.notebook.change(it => it.record(number, hold, is_win))
      true
    }
    :order(place) => saves.ledger.change(it => it.record(place, hold, is_win))
  }
}

pub fn go_to(chosen: Venue) {
  set_tables()
  @venue = chosen
  saves.opens_at_service.set(chosen is :order(_))
  if chosen is :round(number) { saves.notebook.change(it => it.open_at = number) }
}

pub fn wipe_strip(number: RoundNumber) {
  set_tables()
  saves.notebook.change(it => it.wipe_strip(number))
}

pub fn stiffen(number: RoundNumber, steps: Steps) {
  set_tables()
  saves.notebook.change(it => it.stiffen(number, steps))
}

// Goes to the next order, or from a bill to the next service.
pub fn move_on(from: Place) {
  saves.ledger.change(it => it.move_on(from))
  go_to(:order(saves.ledger.value.place()))
}

fn set_tables() {
  wind.unwind()
  playback.clear()
}

// Another tab may change this round's spring, finish this order or move on from it.
task follow_other_tabs {
  restart on @venue, @stored_steps, saves.ledger.value

  if @spring_steps != @stored_steps { set_tables() }
  if @is_closed { wind.unwind() }
  reached = saves.ledger.value.place()
  if @venue is :order(place) and place != reached {
    set_tables()
    @venue = :order(reached)
  }
}
