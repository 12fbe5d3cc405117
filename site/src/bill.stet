// The bill, which shows once a service is over.
import icons { Icon }
import ./billing
import ./game
import ./ledger { Order }
import ./menu { Place, last_service }
import ./presses

fn verdict(order: Order) -> Str {
  if order.is_served {
    "Served"
  } else if order.tries.is_empty() {
    "Not tried"
  } else {
    "Not served"
  }
}

pub view Bill(place: Place) {
  live found = billing.bill(game.shown_ledger, place.service)

  // On a phone, the next order is a screen above the bill.
  fn start_next_service(click: PointerEvent) {
    Window.scroll("html", 0, 0)
    presses.click_next_service(click, place)
  }

  bill = @found else return

  <section id="bill" class="bill" aria-label="The bill" tabindex="-1">
    <div class="heading">
      <h3>"The bill"</h3>
      if bill.is_new_best { <strong class="new-best">"New best!"</strong> }
      if place.service < last_service {
        <button class="primary" on.click={start_next_service(event)}>
          "Next service" <Icon name={icons.arrow_right}/>
        </button>
      }
    </div>
    <Orders orders={bill.orders}/>
    <dl>
      <Figure name="Orders served" amount={bill.served}/>
      <Figure name="Slices saved" amount={bill.slices.up}/>
      <Figure name="Slices lost" amount={bill.slices.down}/>
      <Figure name="Score" amount={bill.score} class="score"/>
      <Figure name="Best" amount={bill.best}/>
      if bill.total is some(total) {
        <Figure name="Total of all {last_service}" amount={total}/>
      }
    </dl>
    if not bill.earlier_scores.is_empty() {
      <ul aria-label="Earlier scores">
        for i, score in bill.earlier_scores key i { <li>"Service {i + 1}: " <b>"{score}"</b></li> }
      </ul>
    }
  </section>
}

view Orders(orders: [Order]) {
  <section class="orders" aria-label="Orders">
    <table aria-label="Orders">
      <thead>
        <tr>
          for heading in ["Order", "Tries", "Result"] { <th scope="col">{heading}</th> }
        </tr>
      </thead>
      <tbody>
        for i, order in orders key i {
          <tr><td>"{i + 1}"</td><td>"{order.tries.size}"</td><td>{verdict(order)}</td></tr>
        }
      </tbody>
    </table>
  </section>
}

view Figure(name: Str, amount: Int, ...div) {<div ...><dt>{name}</dt><dd>"{amount}"</dd></div>}
