// After the set rounds, the chef invents more. Each follows from its number, so it's the same for
// everyone. The chef only proposes, and `offer` decides.
import random { Rng }
import ./fall
import ./pusher { Power, full_wind, most_preload }
import ./round { Round, Setup, earliest_window, offer }
import ./station { Station, every_station }

const most_proposals = 400
const most_winning_holds = 16

// The chef aims for a window that reaches between these many notches to each side of a hold.
const least_reach = 3
const most_reach = 7

// Tables that are closer in height than this would crowd the picture.
const least_gap_cm = 15

pub fn invent(number: Int) -> Round? {
  var rng = random.new(number)
  tables = 3 + number % 2
  for _ in 0..most_proposals {
    setup = propose(edit rng, tables) else continue
    if offer(setup) is some(round) and round.is_challenging(most_winning_holds) { return round }
  }

  none
}

// Tables that are picked blindly seldom share a window. So this chooses the hold first, and then
// looks for tables that it suits.
fn propose(edit rng: Rng, tables: Int) -> Setup? {
  // `below` and `shuffle` give the same answers in every release of Stet, and `between` may not.
  (earliest, latest) = (earliest_window + most_reach, full_wind - most_reach)
  preload = rng.below(most_preload + 1)
  power = preload + earliest + rng.below(latest - earliest + 1)
  var spare = every_station()
  rng.shuffle(edit spare)

  var stations = List<Station>()
  for place in 0..tables {
    found = spare.first_where(other => fits_beside(stations, other) and suits(other, power, place))
    stations.push(try found)
  }

  Setup { preload, stations: stations.sorted_by(station => station.height_cm) }
}

// The first table has to close the window from below, and the second from above.
fn suits(station: Station, power: Power, place: Int) -> Bool {
  is_saved(station, power - least_reach)
    and is_saved(station, power + least_reach)
    and not (place == 0 and is_saved(station, power - most_reach))
    and not (place == 1 and is_saved(station, power + most_reach))
}

fn is_saved(station: Station, power: Power) -> Bool { fall.landing(station, power).face() == :up }

fn fits_beside(chosen: [Station], station: Station) -> Bool {
  chosen.all(other => {
    other.bread != station.bread and (other.height_cm - station.height_cm).abs() >= least_gap_cm
  })
}
