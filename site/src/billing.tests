import ./menu { Place }

// Plays the next service, with this many losses before each win, until the shoves run out.
fn play(edit ledger: Ledger, losses: [Int]) {
  for count in losses {
    ledger.move_on(ledger.place())
    place = ledger.place()
    for _ in 0..count { _ = ledger.record(place, 5, false) }
    _ = ledger.record(place, menu.open(place).window.first, true)
  }
}

test "the bill counts the slices of every shove, lost tries too" {
  var ledger = Ledger()
  expect bill(ledger, 1) is none
  play(edit ledger, [2, 0, 0, 0, 1])

  // By golden/orders.txt, a tap saves one of order 1's three slices, and four of order 5's five.
  expect bill(ledger, 1)?.slices == Tally { up: 19 + 2 + 4, down: 4 + 1 }
  expect bill(ledger, 2) is none
}

test "only a score that beats an earlier best is a new best" {
  var ledger = Ledger()
  for losses in [19, 0, 5, 0] { play(edit ledger, [0, 0, 0, 0, losses]) }
  bills = [1, 2, 3, 4].filter_map(number => bill(ledger, number))
  expect bills.map(made => (made.score, made.best, made.is_new_best))
    == [(50, 50, false), (69, 69, true), (64, 69, false), (69, 69, false)]
  expect bills[3].earlier_scores == [50, 69, 64] and bills[3].total is none
}

test "the last bill adds up all thirty scores" {
  set_time_limit(120s)
  var ledger = Ledger()
  for _ in 0..29 { play(edit ledger, [0, 30]) }
  play(edit ledger, [0, 0, 0, 0, 0])
  expect bill(ledger, 30)?.total == 29 * 10 + 69
}
