// The state of play, and the things that a player can do to it.
import ./course { RoundNumber }
import ./fall { Landing }
import ./ledger { Ledger }
import ./menu { Place }
import ./notebook { Notebook }
import ./pusher { Hold, Steps, hold_after }
import ./replay { Replay, Still }
import ./saves

// What's holding the button down. Nothing else can let it go.
pub type Grip = keyboard(Text) | pointer(Int)

// What's on the tables.
pub type Venue = round(RoundNumber) | order(Place)

data Wind { grip: Grip, began_ms: F64 }

// Until a try's slices land, the page shows the notebook and the ledger from before it.
var notebook_before_fall = Notebook {}
var ledger_before_fall = Ledger()

pub live shown_notebook = if @is_falling { @notebook_before_fall } else { saves.notebook.value }

pub live shown_ledger = if @is_falling { @ledger_before_fall } else { saves.ledger.value }

pub var venue: Venue = if saves.opens_at_service.value {
  :order(saves.ledger.value.place())
} else {
  :round(saves.notebook.value.open_at)
}

live own_round = match @venue {
  :round(number) => course.open(number)
  :order(place) => menu.open(place)
}

// An order has only its own spring.
live stored_steps: Steps = if @venue is :round(number) {
  saves.notebook.value.entry(number).spring_steps
} else {
  0
}

// A shove that's shown keeps the spring that it was made with, whatever another tab has stored.
var steps_of_shove: Steps = 0
live spring_steps = if @shown is none { @stored_steps } else { @steps_of_shove }

// The page never saves a spring that fails its trials, but a notebook can be written by hand.
pub live round = @own_round.stiffened(@spring_steps) else @own_round

// How many notches stiffer the spring on the tables is than the round's own.
pub live extra_wind = @round.setup.preload - @own_round.setup.preload

// The step after this one, if it can be offered.
pub live next_step: Steps? = {
  steps = try Steps.of(@spring_steps + 1)
  @own_round.stiffened(steps).map(_ => steps)
}

pub live tries = match @venue {
  :round(number) => @shown_notebook.entry(number).tries
  :order(place) => @shown_ledger.order(place).tries
}

// A shove is paid for as it's made, which says nothing about how it will land.
pub live shoves_left = saves.ledger.value.services.last()?.shoves_left() else panic("it's empty")

// The order is won, or its service is over. The page mustn't show that until the slices rest.
live is_closed = @venue is :order(place) and not saves.ledger.value.takes_shove(place)
pub live looks_closed = @is_closed and not @is_falling

pub live has_run_out =
  @venue is :order(place) and @shown_ledger.service(place.service).shoves_left() == 0

// How many tries it took to win, on the strip as it stands.
pub live won_in: Int? = @tries.find_where(hold => @round.is_won_by(hold)).map(index => index + 1)

var wind: Wind? = none
var wound: Hold = 0

// The latest shove, which stays on the floor until the next wind.
var shown: Replay? = none
var elapsed_ms = 0.0

pub live is_winding = @wind is not none
pub live is_falling = @elapsed_ms < (@shown?.duration_ms() else 0.0)

// The hold that's being wound or shown.
pub live needle: Hold? = if @is_winding { some(@wound) } else { @shown?.hold }

// The hold that's shown, once all of its slices are at rest.
pub live finished: Hold? = if @is_falling { none } else { @shown?.hold }

pub live stills: List<Still> = if @shown is some(shown) {
  shown.stills(@elapsed_ms)
} else {
  @round.setup.stations.map(station => replay.waiting(station, @needle else 0))
}

// For each table, how its slice lies, once it's at rest.
pub live landed: List<Landing?> = List.filled_by(@stills.size, lane => {
  hold = try @needle
  if @stills[lane].is_at_rest { some(@round.landings(hold)[lane]) } else { none }
})

// The picture and the count are of the same round and hold, and no verdict comes before the last
// slice is at rest.
tested claim every lane, still in @stills {
  if @landed[lane] is some(landing) { landing == fall.lying(still.pose) }
}

tested claim if @finished is not none {
  every landing in @landed { landing is not none }
}

// A press cuts short any replay, so that nobody has to wait to try again.
pub fn press(grip: Grip, now_ms: F64) {
  if @is_winding { return }
  if @is_closed { return skip_fall() }
  set_tables()
  @wind = Wind { grip, began_ms: now_ms }
}

// The hold comes from the events' own times, so a slow frame can't change it.
pub fn release(grip: Grip, now_ms: F64) {
  if @wind is some(wind) and wind.grip == grip { shove(wind.hold_at(now_ms)) }
}

pub fn is_held_by(grip: Grip) -> Bool { @wind?.grip == grip }

pub fn let_slip(grip: Grip) {
  if is_held_by(grip) { unwind() }
}

pub fn unwind() { @wind = none }

pub fn go_to(chosen: Venue) {
  set_tables()
  @venue = chosen
  saves.opens_at_service.set(chosen is :order(_))
  if chosen is :round(number) { saves.notebook.change(it => it.open_at = number) }
}

pub fn wipe_strip(number: RoundNumber) {
  set_tables()
  saves.notebook.change(it => it.wipe_strip(number))
}

pub fn stiffen(number: RoundNumber, steps: Steps) {
  set_tables()
  saves.notebook.change(it => it.stiffen(number, steps))
}

// Goes to the next order, or from a bill to the next service.
pub fn move_on(from: Place) {
  saves.ledger.change(it => it.move_on(from))
  go_to(:order(saves.ledger.value.place()))
}

fn Wind.hold_at(self, now_ms: F64) -> Hold {
  hold_after((now_ms - @began_ms).round().to_int_clamped())
}

fn set_tables() {
  play.stop()
  @wind = none
  @wound = 0
  @shown = none
  @elapsed_ms = 0.0
}

// With no wind to follow, a fall that's cut short leaves its slices where they come to rest.
fn skip_fall() {
  play.stop()
  if @shown is some(shown) { @elapsed_ms = shown.duration_ms() }
}

// A shove that's already falling isn't made again, so a double click is one try.
pub fn shove(hold: Hold) {
  if @is_falling and @shown?.hold == hold { return }
  unwind()
  if @is_closed { return skip_fall() }
  set_tables()

  // The try joins the newest strip, so it has to be made with that strip's spring.
  saves.notebook.read_again()
  is_win = @round.is_won_by(hold)
  @steps_of_shove = @stored_steps
  @notebook_before_fall = saves.notebook.value
  @ledger_before_fall = saves.ledger.value
  match @venue {
    :round(number) => saves.notebook.change(it => it.record(number, hold, is_win))

    // This tab may not have heard yet that another has finished the order.
    :order(place) => if not saves.ledger.change(it => it.record(place, hold, is_win)) { return }
  }

  @shown = Replay(@round.setup, hold)
  play()
}

action play() {
  restart if running

  began_ms = await Window.next_frame()
  while @is_falling {
    now_ms = await Window.next_frame()
    @elapsed_ms = now_ms - began_ms
  }
}

task follow_wind {
  run while @is_winding

  loop {
    now_ms = await Window.next_frame()
    if @wind is some(wind) { @wound = wind.hold_at(now_ms) }
  }
}

// Another tab may change this round's spring, finish this order or move on from it.
task follow_other_tabs {
  restart on @venue, @stored_steps, saves.ledger.value

  if @spring_steps != @stored_steps { set_tables() }
  if @is_closed { unwind() }
  reached = saves.ledger.value.place()
  if @venue is :order(place) and place != reached {
    set_tables()
    @venue = :order(reached)
  }
}

// A button that's let go in another window is never reported.
task unwind_on_leaving {
  loop {
    await Window.wait_for(["blur", "visibilitychange"])
    unwind()
  }
}
