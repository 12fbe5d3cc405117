const kitchen = Station { height_cm: 70, bread: :sandwich }

fn wins_in(runs: [(Int, Int)]) -> List<Bool> {
  List.filled_by(full_wind + 1, hold => runs.any(((first, last)) => first <= hold <= last))
}

expect widest_window(wins_in([])) is none
expect widest_window(wins_in([(20, 24), (40, 49), (60, 62)])) == Stretch { first: 40, last: 49 }
expect widest_window(wins_in([(0, 17)])) == Stretch { first: 15, last: 17 }
expect widest_window(wins_in([(117, 120)])) == Stretch { first: 117, last: 119 }

expect tally([0, 1, 2, 3, -1].map(half_turns => Landing { half_turns })) == Tally { up: 2, down: 3 }

test "a round is offered with the window that its trials found" {
  round = offer(Setup { preload: 0, stations: [kitchen] }) else panic("it was refused")
  expect round.window == Stretch { first: 55, last: 72 }
  expect [54, 55, 72, 73].map(hold => round.is_won_by(hold)) == [false, true, true, false]
}

test "a round is refused if its tables can't all be saved at once" {
  counter = Station { height_cm: 50, bread: :melba }
  expect offer(Setup { preload: 0, stations: [counter] }) is not none
  expect offer(Setup { preload: 0, stations: [counter, kitchen] }) is none
  expect offer(Setup { preload: 0, stations: [] }) is none
}

test "a round is refused once less than 120 ms of its window is in reach" {
  // A tighter spring moves the window earlier, and only the holds from 300 ms on count.
  expect offer(Setup { preload: 52, stations: [kitchen] })?.window
    == Stretch { first: 15, last: 20 }
  expect offer(Setup { preload: 53, stations: [kitchen] }) is none
}

test "a round is offered just when six holds in a row would win" (preload: Preload) {
  stations: List<Station> = [kitchen, Station { height_cm: 85, bread: :melba }]
  wins = List.filled_by(full_wind, hold => {
    stations.all(station => fall.landing(station, preload + hold).half_turns % 2 == 0)
  })

  var is_fair = false
  for first in 15..=114 { is_fair = is_fair or not wins[first..first + 6].has(false) }
  expect (offer(Setup { preload, stations }) is not none) == is_fair
}

test "each step moves the window 0.20 s earlier, until too little of it is in reach" {
  own = offer(Setup { preload: 0, stations: [kitchen] }) else panic("it was refused")
  windows = List.filled_by(7, steps => own.stiffened(steps)?.window)
  expect windows[..6].filter_map(window => window.map(found => (found.first, found.last)))
    == [(55, 72), (45, 62), (35, 52), (25, 42), (15, 32), (15, 22)]
  expect windows[6] is none
}

test "a step may reach the stiffest spring, and not pass it" {
  stations: List<Station> = [Station { height_cm: 25, bread: :sandwich }]
  stiffened = [110, 111].map(preload => {
    own = offer(Setup { preload, stations }) else panic("it was refused")
    own.stiffened(1)?.setup.preload
  })

  expect stiffened == [some(120), none]
}
