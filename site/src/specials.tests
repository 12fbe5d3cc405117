import ./course { last_round, set_rounds }

test "every special has different tables, and six holds in a row that save them all" {
  set_time_limit(120s)
  round = invent(each(set_rounds + 1..=last_round)) else panic("none was found")
  Setup { preload, stations } = round.setup
  expect 3 <= stations.size <= 4
  expect Set.of(stations.map(station => station.bread)).size == stations.size
  for i in 1..stations.size {
    expect stations[i - 1].height_cm + 15 <= stations[i].height_cm
  }

  for hold in round.window.first..round.window.first + 6 {
    expect stations.all(station => fall.landing(station, preload + hold).half_turns % 2 == 0)
  }
}

test "a special follows from its number, and no one hold wins most of them" {
  set_time_limit(120s)
  expect invent(9)?.setup == invent(9)?.setup
  rounds = List.filled_by(20, i => course.open(9 + i))
  for hold in 0..=full_wind { expect rounds.count(round => round.is_won_by(hold)) <= 10 }
}
