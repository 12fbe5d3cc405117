// What a service's bill says.
import ./fall
import ./ledger { Ledger, Order }
import ./menu { ServiceNumber, last_order, last_service }
import ./pusher { Hold }
import ./round { Setup, Tally, shove, tally }

pub data Bill {
  orders: List<Order>,
  served: Int,
  slices: Tally,
  score: Int,
  earlier_scores: List<Int>,
  best: Int,
  is_new_best: Bool,
  total: Int?,
}

// A service has no bill until it's over.
pub fn bill(ledger: Ledger, number: ServiceNumber) -> Bill? {
  claim (result is not none)
    == (number <= ledger.services.size and ledger.service(number).is_over())
  claim if result is some(made) {
    made.score == ledger.services[number - 1].score()
      and made.served == ledger.services[number - 1].served()
      and made.orders.size == 5
      and (every i, order in made.orders { order == ledger.service(number).order(i + 1) })
      and made.slices == slices(menu.setups_of(number), made.orders)
      and made.earlier_scores == ledger.services[..number - 1].map(service => service.score())
  }

  // The best is a score that's been made, and none is higher.
  claim if result is some(made) {
    (made.best == made.score or made.earlier_scores.has(made.best))
      and made.best >= made.score
      and every earlier in made.earlier_scores { made.best >= earlier }
  }

  // A first score isn't a new best, and nor is a tie.
  claim if result is some(made) {
    made.is_new_best
      == (number > 1 and every earlier in made.earlier_scores { made.score > earlier })
  }

  claim if result is some(made) {
    if number == 30 {
      made.total is some(total) and total == made.earlier_scores.sum() + made.score
    } else {
      made.total is none
    }
  }

  service = try ledger.services.get(number - 1)
  if not service.is_over() { return none }
  orders = List.filled_by(last_order, i => service.order(i + 1))
  score = service.score()
  earlier_scores = ledger.services[..number - 1].map(earlier => earlier.score())
  earlier_best = earlier_scores.max() else score
  Bill {
    orders,
    served: service.served(),
    slices: slices(menu.setups_of(number), orders),
    score,
    earlier_scores,
    best: max(score, earlier_best),
    is_new_best: score > earlier_best,
    total: if number == last_service { some(earlier_scores.sum() + score) } else { none },
  }
}

// Every try sends one slice off each of its order's tables, and each is either saved or lost.
fn slices(setups: [Setup], orders: [Order]) -> Tally {
  require setups.size == orders.size
  claim result.up + result.down
    == range_list(0, orders.size).sum(i => orders[i].tries.size * setups[i].stations.size)
  claim result.up == range_list(0, orders.size).sum(i => saved_by(setups[i], orders[i].tries))

  var sum = Tally { up: 0, down: 0 }
  for i, order in orders {
    invariant sum.up + sum.down
      == range_list(0, i).sum(j => orders[j].tries.size * setups[j].stations.size)
    invariant sum.up == range_list(0, i).sum(j => saved_by(setups[j], orders[j].tries))

    spec before = sum
    for done, hold in order.tries {
      invariant sum.up + sum.down == before.up + before.down + done * setups[i].stations.size
      invariant sum.up == before.up + saved_by(setups[i], order.tries[..done])

      Tally { up, down } = tally(shove(setups[i], hold))
      sum.up += up
      sum.down += down
    }
  }

  sum
}

spec fn saved_by(setup: Setup, tries: [Hold]) -> Int {
  tries.sum(hold => {
    setup.stations.count(station => fall.landing(station, setup.preload + hold).half_turns % 2 == 0)
  })
}
