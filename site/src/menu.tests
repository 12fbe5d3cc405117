import ./course
import ./fall
import ./published
import ./pusher { full_wind }

expect setups.size == last_service * last_order

fn any_place() -> Place {
  Place { service: each(1..=last_service), order: each(1..=last_order) }
}

test "every order has its tables, and few winning holds, of which six are in a row" {
  set_time_limit(120s)
  place = any_place()
  round = open(place)
  Setup { preload, stations } = round.setup
  expect stations.size == [3, 3, 4, 4, 5][place.order - 1]
  expect Set.of(stations.map(station => station.bread)).size == stations.size
  for i in 1..stations.size {
    expect stations[i - 1].height_cm + 15 <= stations[i].height_cm
  }

  wins = List.filled_by(full_wind + 1, hold => {
    stations.all(station => fall.landing(station, preload + hold).half_turns % 2 == 0)
  })

  expect wins.count(is_win => is_win) <= [16, 14, 12, 10, 8][place.order - 1]
  expect not wins[..15].has(true) and not wins[120]
  expect not wins[round.window.first..round.window.first + 6].has(false)
}

fn heights(setup: Setup) -> List<Int> { setup.stations.map(station => station.height_cm).sorted() }

test "no order has the tables of another order, or of a round, even with other breads" {
  set_time_limit(120s)
  taken = Set.of(setups.map(heights))
  expect taken.size == 150
  for number in 1..=course.last_round { expect not taken.has(heights(course.open(number).setup)) }
}

test "at each place in a service, a third of the windows open early, and a third late" {
  set_time_limit(120s)
  order = each(1..=last_order)
  opening_ms = List.filled_by(30, i => open(Place { service: i + 1, order }).window.first * 20)
  expect opening_ms.count(ms => ms < 1000) == 10
  expect opening_ms.count(ms => 1000 <= ms < 1700) == 10
  expect opening_ms.count(ms => 1700 < ms) == 10
}

// As with the rounds, a change to this file needs a plan for the tries that players have saved.
const golden: [u8] = embed "golden/orders.txt"

test "every order has the spring, the tables and the landings that it was published with" {
  set_time_limit(120s)
  lines = golden.utf8_lossy().lines()
  expect lines.size == setups.size
  place = any_place()
  expect published.line("order {place.service}.{place.order}", open(place))
    == lines[(place.service - 1) * 5 + place.order - 1]
}
