// The state of play, and the things that a player can do to it.
import storage
import ./course { RoundNumber }
import ./fall { Landing }
import ./notebook { Notebook }
import ./pusher { Hold, hold_after }
import ./replay { Replay, Still }

// What's holding the button down. Nothing else can let it go.
pub type Grip = keyboard(Text) | pointer(Int)

data Wind { grip: Grip, began_ms: F64 }

// Earlier versions of the page saved here. It stands in until this one first saves.
live saved_earlier = storage.slot("notebook", Notebook {})

// A try is saved as it's made, so a reload can't take it back, and in the area that outlasts a
// crash. Until its slices land, the page shows the notebook from before it.
live saved = storage.slot("notebook", @saved_earlier.value, area: :unsent)
var before_shove = Notebook {}
pub live notes = if @is_falling { @before_shove } else { @saved.value }

pub var number: RoundNumber = @saved.value.open_at
pub live round = course.open(@number)
pub live tries = @notes.entry(@number).tries

// How many tries it took to win, on the strip as it stands.
pub live won_in: Int? = @tries.find_where(hold => @round.is_won_by(hold)).map(index => index + 1)

var wind: Wind? = none
var wound: Hold = 0

// The latest shove, which stays on the floor until the next wind.
var shown: Replay? = none
var elapsed_ms = 0.0

pub live is_winding = @wind is not none
pub live is_falling = @elapsed_ms < (@shown?.duration_ms() else 0.0)

// The hold that's being wound or shown.
pub live needle: Hold? = if @is_winding { some(@wound) } else { @shown?.hold }

// The hold that's shown, once all of its slices are at rest.
pub live finished: Hold? = if @is_falling { none } else { @shown?.hold }

pub live stills: List<Still> = if @shown is some(shown) {
  shown.stills(@elapsed_ms)
} else {
  @round.setup.stations.map(station => replay.waiting(station, @needle else 0))
}

// For each table, how its slice lies, once it's at rest.
pub live landed: List<Landing?> = List.filled_by(@stills.size, lane => {
  hold = try @needle
  if @stills[lane].is_at_rest { some(@round.landings(hold)[lane]) } else { none }
})

// The picture and the count are of the same round and hold, and no verdict comes before the last
// slice is at rest.
tested claim every lane, still in @stills {
  if @landed[lane] is some(landing) { landing == fall.lying(still.pose) }
}

tested claim if @finished is not none {
  every landing in @landed { landing is not none }
}

// A press cuts short any replay, so that nobody has to wait to try again.
pub fn press(grip: Grip, now_ms: F64) {
  if @is_winding { return }
  set_tables()
  @wind = Wind { grip, began_ms: now_ms }
}

// The hold comes from the events' own times, so a slow frame can't change it.
pub fn release(grip: Grip, now_ms: F64) {
  if @wind is some(wind) and wind.grip == grip { shove(wind.hold_at(now_ms)) }
}

pub fn is_held_by(grip: Grip) -> Bool { @wind?.grip == grip }

pub fn let_slip(grip: Grip) {
  if is_held_by(grip) { unwind() }
}

pub fn unwind() { @wind = none }

pub fn go_to(chosen: RoundNumber) {
  set_tables()
  @number = chosen
  @saved.change(it => it.open_at = chosen)
}

pub fn wipe_strip() {
  set_tables()
  current = @number
  @saved.change(it => it.wipe_strip(current))
}

fn Wind.hold_at(self, now_ms: F64) -> Hold {
  hold_after((now_ms - @began_ms).round().to_int_clamped())
}

fn set_tables() {
  play.stop()
  @wind = none
  @wound = 0
  @shown = none
  @elapsed_ms = 0.0
}

// A shove that's already falling isn't made again, so a double click is one try.
pub fn shove(hold: Hold) {
  if @is_falling and @shown?.hold == hold { return }
  set_tables()
  (current, is_win) = (@number, @round.is_won_by(hold))
  @before_shove = @saved.value
  @saved.change(it => it.record(current, hold, is_win))
  @shown = Replay(@round.setup, hold)
  play()
}

action play() {
  restart if running

  began_ms = await Window.next_frame()
  while @is_falling {
    now_ms = await Window.next_frame()
    @elapsed_ms = now_ms - began_ms
  }
}

task follow_wind {
  run while @is_winding

  loop {
    now_ms = await Window.next_frame()
    if @wind is some(wind) { @wound = wind.hold_at(now_ms) }
  }
}

// A button that's let go in another window is never reported.
task unwind_on_leaving {
  loop {
    await Window.wait_for(["blur", "visibilitychange"])
    unwind()
  }
}
