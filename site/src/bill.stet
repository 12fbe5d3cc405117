// The bill, which shows once a service is over.
import fields
import icons { Icon }
import extra/data_table
import ./billing
import ./game
import ./ledger { Order }
import ./menu { Place, last_service }

data Line { order: Int, tries: Int, result: Text }
Line is fields.Fields

const columns: List<data_table.Column> = [
  data_table.column("order", "Order", sortable: false),
  data_table.column("tries", "Tries", sortable: false),
  data_table.column("result", "Result", sortable: false),
]

fn verdict(order: Order) -> Str {
  if order.is_served {
    "Served"
  } else if order.tries.is_empty() {
    "Not tried"
  } else {
    "Not served"
  }
}

pub view Bill(place: Place) {
  live found = billing.bill(game.books, place.service)

  // On a phone, the next order is a screen above the bill.
  fn start_next_service() {
    Window.scroll("html", 0, 0)
    game.move_on(place)
  }

  bill = @found else return

  <section id="bill" class="bill" aria-label="The bill" tabindex="-1">
    <div class="heading">
      <h3>"The bill"</h3>
      if bill.is_new_best { <strong class="new-best">"New best!"</strong> }
      if place.service < last_service {
        <button class="primary" on.click={start_next_service()}>
          "Next service" <Icon name={icons.arrow_right}/>
        </button>
      }
    </div>
    <Orders orders={bill.orders}/>
    <dl>
      <Figure name="Orders served" amount={bill.orders.count(order => order.is_served)}/>
      <Figure name="Slices saved" amount={bill.slices.up}/>
      <Figure name="Slices lost" amount={bill.slices.down}/>
      <Figure name="Score" amount={bill.score} class="score"/>
      <Figure name="Best" amount={bill.best}/>
      if bill.total is some(total) {
        <Figure name="Total of all {last_service}" amount={total}/>
      }
    </dl>
    if not bill.earlier_scores.is_empty() {
      <ul aria-label="Earlier scores">
        for i, score in bill.earlier_scores key i { <li>"Service {i + 1}: " <b>"{score}"</b></li> }
      </ul>
    }
  </section>
}

view Orders(orders: [Order]) {
  live lines = List.filled_by(orders.size, i => {
    Line { order: i + 1, tries: orders[i].tries.size, result: verdict(orders[i]) }
  })

  live table = data_table.table(@lines, line => "{line.order}", columns)

  <data_table.Table table={@table} label="Orders" cards={false} class="orders"/>
}

view Figure(name: Str, amount: Int, ...div) {<div ...><dt>{name}</dt><dd>"{amount}"</dd></div>}
