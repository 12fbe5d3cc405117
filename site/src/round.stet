// A Round can only be made by `offer`, so the page can't show one that hasn't passed its trials.
import ./fall { Landing }
import ./pusher { Hold, Preload, Steps, full_wind, notch_ms, notches_per_step }
import ./station { Bread, Height, Station }

// Someone who watches the needle can let go within about 60 ms of a mark, once they've had time
// to see it moving.
const narrowest_window = 120 / notch_ms
pub const earliest_window = 300 / notch_ms

pub data Setup { preload: Preload, stations: List<Station> }

pub fn laid(preload: Preload, tables: [(Height, Bread)]) -> Setup {
  Setup { preload, stations: tables.map(((height_cm, bread)) => Station { height_cm, bread }) }
}

// A run of holds, including both of its ends.
pub data Stretch { first: Hold, last: Hold } where first <= last

pub fn Stretch.notches(self) -> Int { @last - @first + 1 }

pub type Round {
  pub readonly setup: Setup,
  pub readonly window: Stretch,

  // For each hold, how each slice lands.
  trials: List<List<Landing>>,
}
  claim @setup.stations.size > 0 and @trials.size == full_wind + 1
  claim every hold in 0..=full_wind { @trials[hold] == shove(@setup, hold) }
  claim is_fair(@setup, @window)
  claim every other: Stretch {
    if is_fair(@setup, other) { other.notches() <= @window.notches() }
  }

// The window is at least 120 ms wide, opens after at least 300 ms, and closes before full wind.
// Every hold in it saves every slice.
spec fn is_fair(setup: Setup, window: Stretch) -> Bool {
  (window.last + 1 - window.first) * notch_ms >= 120
    and window.first * notch_ms >= 300
    and window.last < full_wind
    and every hold in window.first..=window.last {
      every station in setup.stations { fall.landing(station, setup.preload + hold).face() == :up }
    }
}

// Every table gets the same shove.
pub fn shove(setup: Setup, hold: Hold) -> List<Landing> {
  setup.stations.map(station => fall.landing(station, setup.preload + hold))
}

pub data Tally { up: Int, down: Int }

pub fn tally(landings: [Landing]) -> Tally {
  claim result.up + result.down == landings.size
  claim result.up == landings.count(landing => landing.half_turns % 2 == 0)

  Tally {
    up: landings.count(landing => landing.face() == :up),
    down: landings.count(landing => landing.face() == :down),
  }
}

fn are_all_up(landings: [Landing]) -> Bool { landings.all(landing => landing.face() == :up) }

// Runs a trial of every hold, and refuses the setup unless a person could save every slice.
pub fn offer(setup: Setup) -> Round? {
  claim if result is some(round) { round.setup == setup }

  // No fair setup is refused.
  claim if result is none and setup.stations.size > 0 {
    every window: Stretch { not is_fair(setup, window) }
  }

  if setup.stations.is_empty() { return none }
  trials = List.filled_by(full_wind + 1, hold => shove(setup, hold))
  window = try widest_window(trials.map(landings => are_all_up(landings)))
  if window.notches() < narrowest_window { return none }
  Round { setup, window, trials }
}

// The same tables with a stiffer spring, which has to pass its own trials.
pub fn Round.stiffened(self, steps: Steps) -> Round? {
  spec wound = @setup.preload + 10 * steps
  claim if result is some(stiffer) {
    stiffer.setup.stations == @setup.stations and stiffer.setup.preload == wound and wound <= 120
  }

  // Short of round 8's spring, it's refused only if a person couldn't win.
  claim if result is none and wound <= 120 {
    every window: Stretch { not is_fair(Setup { ..@setup, preload: wound }, window) }
  }

  if steps == 0 { return self }
  offer(Setup { ..@setup, preload: try Preload.of(@setup.preload + steps * notches_per_step) })
}

// With each step, a hold lands as one that's 0.20 s longer does with the round's own spring.
pub proof fn lands_as_a_longer_hold(own: Round, steps: Steps, hold: Hold, longer: Hold) {
  require longer * notch_ms == hold * notch_ms + 200 * steps
  claim if own.stiffened(steps) is some(stiffer) { stiffer.landings(hold) == own.landings(longer) }
}

// Full wind is left out, since reaching it takes no timing.
fn widest_window(wins: [Bool]) -> Stretch? {
  require wins.size == full_wind + 1
  claim if result is some(window) { is_window(wins, window) }
  claim every other: Stretch {
    if is_window(wins, other) { other.notches() <= (result?.notches() else 0) }
  }

  var widest: Stretch? = none
  var first = earliest_window
  for last in earliest_window..full_wind {
    // The current run of wins begins at `first`.
    invariant earliest_window <= first <= last and (first == earliest_window or not wins[first - 1])

    // No window so far is wider than `widest`.
    invariant every other: Stretch {
      if other.last < last and is_window(wins, other) {
        other.notches() <= (widest?.notches() else 0)
      }
    }

    if not wins[last] {
      first = last + 1
    } else if last - first + 1 > (widest?.notches() else 0) {
      widest = Stretch { first, last }
    }
  }

  widest
}

spec fn is_window(wins: [Bool], window: Stretch) -> Bool {
  earliest_window <= window.first
    and window.last < full_wind
    and every hold in window.first..=window.last { wins.get(hold) == true }
}

// The answer depends on the hold alone, and has one landing for each slice, in the tables' order.
pub fn Round.landings(self, hold: Hold) -> [Landing] {
  claim result.size == @setup.stations.size
  claim every i, station in @setup.stations {
    result[i] == fall.landing(station, @setup.preload + hold)
  }

  @trials[hold]
}

pub fn Round.is_won_by(self, hold: Hold) -> Bool {
  claim result == (tally(@landings(hold)).down == 0)
  claim if @window.first <= hold <= @window.last { result }

  are_all_up(@landings(hold))
}

// Few holds win, and none of them is a tap or full wind.
pub fn Round.is_challenging(self, most_wins: Int) -> Bool {
  wins = List.filled_by(full_wind + 1, hold => @is_won_by(hold))
  wins.count(is_win => is_win) <= most_wins
    and not wins[..earliest_window].has(true)
    and not wins[full_wind]
}
