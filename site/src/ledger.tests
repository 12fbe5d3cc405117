import json

// Plays on from where the ledger has got to, with this many losses and then perhaps a win.
fn play(edit ledger: Ledger, losses: Int, then_wins: Bool = true) {
  ledger.move_on(ledger.place())
  for _ in 0..losses { expect ledger.record(ledger.place(), 5, false) }
  if then_wins { expect ledger.record(ledger.place(), 50, true) }
}

test "a service ends with its fifth win, and scores the shoves that are left" {
  var ledger = Ledger()
  for losses in [2, 0, 0, 0] { play(edit ledger, losses) }
  expect not ledger.service(1).is_over() and ledger.service(1).shoves_left() == 18
  play(edit ledger, 0)
  expect ledger.service(1).is_over() and ledger.service(1).score() == 67
  expect not ledger.record(ledger.place(), 5, false)
  expect ledger.next_place() == Place { service: 2, order: 1 }
}

test "a win with the last shove counts, and leads to no other order" {
  var ledger = Ledger()
  play(edit ledger, 23)
  expect ledger.service(1).score() == 10
  expect ledger.next_place() == Place { service: 2, order: 1 }
}

test "a shove or a button for an order that's been finished does nothing" {
  var ledger = Ledger()
  first = ledger.place()
  play(edit ledger, 0)
  expect not ledger.record(first, 5, false)
  play(edit ledger, 0)
  before = copy ledger
  expect not ledger.record(first, 5, false)
  ledger.move_on(first)
  expect ledger == before
}

test "the thirtieth service is the last, and the whole ledger reads back" {
  var ledger = Ledger()
  for _ in 0..30 { play(edit ledger, 24, then_wins: false) }
  ledger.move_on(ledger.place())
  expect ledger.place() == Place { service: 30, order: 1 } and ledger.next_place() is none
  expect json.try_decode<Ledger>(json.encode(ledger)) == ledger
}

test "a saved ledger that play couldn't have made isn't read" {
  too_many = List.filled(25, "5").join(",")
  saved = each(
    `{"services":[]}`,
    `{"services":[{"orders":[]}]}`,
    `{"services":[{},{}]}`,
    `{"services":[{"orders":[{"tries":[5]},{}]}]}`,
    `{"services":[{"orders":[{"tries":[` + too_many + `]}]}]}`,
  )
  expect json.try_decode<Ledger>(saved) is none
}
