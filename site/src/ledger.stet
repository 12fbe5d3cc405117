// What's saved of breakfast service. It's kept apart from the notebook, so that services and rounds
// can't touch each other's tries or scores.
import json { Json }
import ./menu { Place, last_order, last_service }
import ./pusher { Hold }

pub const shoves_per_service = 24
pub const points_per_order = 10

pub data Order { tries: List<Hold> = [], is_served: Bool = false }
pub Order is Json

// It has the orders that the player has been shown, and the last is the one on the tables.
pub type Service { pub readonly orders: List<Order> = [Order {}] }
  claim 1 <= @orders.size <= last_order
  claim every i in 0..@orders.size - 1 { @orders[i].is_served }
  claim tries_in(@orders) <= shoves_per_service

  // A service never ends on an order that wasn't tried, so such an order stays secret.
  claim if @orders[@orders.size - 1].tries.is_empty() {
    not @orders[@orders.size - 1].is_served and tries_in(@orders) < shoves_per_service
  }

pub Service is Json

fn tries_in(orders: [Order]) -> Int { orders.sum(order => order.tries.size) }

pub fn Service.order(self, number: Int) -> Order { @orders.get(number - 1) else Order {} }

pub fn Service.shoves_left(self) -> Int {
  claim result >= 0 and @orders.sum(order => order.tries.size) + result == 24

  shoves_per_service - tries_in(@orders)
}

pub fn Service.is_over(self) -> Bool {
  claim result == (@order(5).is_served or @shoves_left() == 0)

  @order(last_order).is_served or @shoves_left() == 0
}

pub fn Service.served(self) -> Int { @orders.count(order => order.is_served) }

pub fn Service.score(self) -> Int {
  claim result == 10 * @orders.count(order => order.is_served) + @shoves_left()

  points_per_order * @served() + @shoves_left()
}

// It has the services that have been opened, and the last is the one that's being played or billed.
pub type Ledger { pub readonly services: List<Service> = [Service {}] }
  claim 1 <= @services.size <= last_service
  claim every i in 0..@services.size - 1 { @services[i].is_over() }

  // Nothing gives a shove back, or changes a service that has ended.
  claim every method { only_goes_on(old self, self) }

pub Ledger is Json

spec fn only_goes_on(before: Ledger, after: Ledger) -> Bool {
  before.services.size <= after.services.size and every i, service in before.services {
    after.services[i].shoves_left() <= service.shoves_left()
      and (not service.is_over() or after.services[i] == service)
  }
}

pub fn Ledger.new() -> Ledger { Ledger {} }

pub fn Ledger.service(self, number: Int) -> Service { @services.get(number - 1) else Service {} }

pub fn Ledger.order(self, place: Place) -> Order { @service(place.service).order(place.order) }

// Where the player has got to.
pub fn Ledger.place(self) -> Place {
  Place { service: @services.size, order: @services[@services.size - 1].orders.size }
}

pub fn Ledger.takes_shove(self, place: Place) -> Bool {
  claim result
    == (place == @place() and not @order(place).is_served and not @service(place.service).is_over())

  place == @place() and not @order(place).is_served and @service(place.service).shoves_left() > 0
}

// `place` is the order that the shove was wound for, which another tab may since have finished.
// Returns false if the shove is ignored.
pub fn Ledger.record(edit self, place: Place, hold: Hold, is_win: Bool) -> Bool {
  claim result == (old self).takes_shove(place)
  claim @place() == (old self).place()
  claim if result {
    @order(place).tries == (old self).order(place).tries + [hold]
      and @order(place).is_served == is_win
      and @service(place.service).shoves_left()
        == (old self).service(place.service).shoves_left() - 1
  } else {
    identical(self, old self)
  }

  claim every other: Place { other == place or @order(other) == (old self).order(other) }

  if not @takes_shove(place) { return false }
  @services[place.service - 1].add_try(hold, is_win)
  true
}

fn Service.add_try(edit self, hold: Hold, is_win: Bool) {
  require @shoves_left() > 0

  edit order = @orders[@orders.size - 1]
  order.tries.push(hold)
  order.is_served = is_win
}

// Where the player can go from where they've got to, if anywhere.
pub fn Ledger.next_place(self) -> Place? {
  spec here = @place()
  claim if @service(here.service).is_over() {
    if here.service == 30 {
      result is none
    } else {
      result is some(next) and next.service == here.service + 1 and next.order == 1
    }
  } else if @order(here).is_served {
    result is some(next) and next.service == here.service and next.order == here.order + 1
  } else {
    result is none
  }

  Place { service, order } = @place()
  if @service(service).is_over() {
    if service < last_service { Place { service: service + 1, order: 1 } } else { none }
  } else {
    if @order(@place()).is_served { Place { service, order: order + 1 } } else { none }
  }
}

// `from` is the order whose button was pressed, so two tabs can't both move on from it.
pub fn Ledger.move_on(edit self, from: Place) {
  claim if from == (old self).place() and (old self).next_place() is some(next) {
    @place() == next
  } else {
    identical(self, old self)
  }

  claim every place: Place { @order(place) == (old self).order(place) }

  if from != @place() { return }
  next = @next_place() else return
  if next.service > from.service {
    @services.push(Service {})
  } else {
    @services[from.service - 1].add_order()
  }
}

fn Service.add_order(edit self) {
  require @order(@orders.size).is_served and not @is_over()

  @orders.push(Order {})
}
