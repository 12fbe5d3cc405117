import ./published
import ./pusher { full_wind, most_preload }

expect plans.size == set_rounds

test "the set rounds pass their trials, with windows all along the strip" {
  windows = List.filled_by(set_rounds, i => open(i + 1).window)
  expect windows.map(window => window.notches()) == [18, 17, 13, 11, 8, 7, 8, 6]
  expect windows.map(window => window.first) == [55, 96, 33, 90, 65, 110, 38, 97]
}

test "no spring can be stiffer than round 8's" { expect open(8).setup.preload == most_preload }

test "no round is won by a tap, or by just holding on" {
  set_time_limit(120s)
  round = open(each(1..=last_round))
  expect not round.is_won_by(0) and not round.is_won_by(full_wind)
}

// Players have saved tries and scores for these rounds, as bare holds. So if this test fails, don't
// just write the file again: the change also needs a plan for their notebooks.
const golden: [u8] = embed "golden/rounds.txt"

test "every round has the spring, the tables and the landings that it was published with" {
  set_time_limit(120s)
  lines = golden.utf8_lossy().lines()
  expect lines.size == last_round
  number = each(1..=last_round)
  expect published.line("round {number}", open(number)) == lines[number - 1]
}
