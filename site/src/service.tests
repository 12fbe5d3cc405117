// Playing a service's orders on the page.
import test_tabs { BrowserTab, css, wait }
import ./player {
  bands, choose_round, hold_space, open_muted, open_service, outcome, pins, serve, shove, standing,
  tap, winning_time,
}

with test_tabs

fn is_out_of_use(tab: BrowserTab) -> Bool {
  tab.attribute("Hold to wind", "aria-disabled") == "true"
}

test "the service opens on three tables and a blank strip, and each win leads to the next order" {
  tab = open_service()
  for order in 1..=5 {
    expect standing(tab) == "Service 1, order {order} of 5: {25 - order} shoves left"
    expect tab.count(css(".slice")) == [3, 3, 4, 4, 5][order - 1]
    expect pins(tab) == [] and tab.count(css(".track rect")) == 0
    expect not tab.is_visible("Next order") and not is_out_of_use(tab)
    shove(tab, winning_time(1, order))
    expect tab.texts(css(".victory h3")) == ["Served in 1 try"] and is_out_of_use(tab)
    expect tab.count(css(".laboratory .pats")) == 0 and not tab.is_visible("Play again")
    if order < 5 { tab.click("Next order") }
  }

  expect not tab.is_visible("Next order") and tab.count(css(".earned")) == 0
}

test "a try costs a shove as it's let go, and a won order takes no more" {
  tab = open_service()
  tab.key_down("space")
  wait(500ms)
  tab.press("escape")
  tab.key_up("space")
  expect standing(tab) == "Service 1, order 1 of 5: 24 shoves left"
  hold_space(tab, tap)
  expect standing(tab) == "Service 1, order 1 of 5: 23 shoves left"
  for time in [tap, winning_time(1, 1)] { shove(tab, time) }
  expect tab.texts(css(".victory h3")) == ["Served in 3 tries"]

  won = tab.screen()
  tab.focus("Next order")
  tab.key_down("space")
  wait(500ms)
  expect tab.screen() == won
  tab.key_up("space")
  tab.click(css("summary"))
  tab.press_in(css(".dial button"), "enter")
  wait(5s)
  expect standing(tab) == "Service 1, order 1 of 5: 21 shoves left" and pins(tab).size == 3
  tab.reload()
  expect tab.texts(css(".victory h3")) == ["Served in 3 tries"] and tab.is_visible("Next order")
  expect outcome(tab) == "This order is closed."
}

// What the page says and offers, apart from the picture.
fn said(tab: BrowserTab) -> List<Text> {
  tab.texts(css("header, .briefing, .victory, .ruler, .outcome, .wind, .bill"))
    + bands(tab, ".together")
    + ["{tab.count(css("[aria-disabled=true], .confetti"))} hints"]
}

test "a winning fall looks like a losing one until its slices rest, even with the last shove" {
  set_time_limit(120s)
  taps = each(0, 23)
  seen = [tap, winning_time(1, 1)].map(time => {
    tab = open_service()
    tab.store(:unsent, "ledger", none)
    for _ in 0..taps { hold_space(tab, tap) }
    hold_space(tab, time)
    wait(1s)
    expect outcome(tab) == "Watch the butter…" and pins(tab).size == taps
    said(tab)
  })

  expect seen[0] == seen[1]
}

test "a press or the dial cuts a winning fall short, and shoves nothing" {
  tab = open_service()
  tab.click(css("summary"))
  hold_space(tab, winning_time(1, 1))
  wait(500ms)
  uses_space = each(true, false)
  if uses_space { tab.key_down("space") } else { tab.click("Shove at 0.50 s") }
  expect outcome(tab) == "Every slice saved! You held for 0.60 s."
  expect tab.count(css(".stamp-up")) == 3 and tab.count(css(".held")) == 0
  wait(500ms)
  if uses_space { tab.key_up("space") }
  expect standing(tab) == "Service 1, order 1 of 5: 23 shoves left"
  expect tab.texts(css(".victory h3")) == ["Served in 1 try"]
}

test "a double click on the dial's button costs one shove, and leaves a win to land" {
  tab = open_service()
  tab.click(css("summary"))
  tab.type("Hold", "30")
  tab.double_click("Shove at 0.60 s")
  expect outcome(tab) == "Watch the butter…"
  wait(5s)
  expect standing(tab) == "Service 1, order 1 of 5: 23 shoves left" and tab.is_visible("Next order")
}

test "a reload, a round and a second tab all carry on the same service" {
  tab = open_service()
  hold_space(tab, tap)
  wait(500ms)
  tab.reload()
  expect standing(tab) == "Service 1, order 1 of 5: 23 shoves left" and pins(tab) == ["1"]
  choose_round(tab, 3)
  shove(tab, 780ms)
  tab.reload()
  expect tab.count(css(".victory .earned")) == 3 and pins(tab) == ["1"]
  tab.click("Service")
  expect standing(tab) == "Service 1, order 1 of 5: 23 shoves left" and pins(tab) == ["1"]

  other = open_muted()
  other.key_down("space")
  hold_space(tab, winning_time(1, 1))
  expect tab.count(css(".rounds .earned")) == 3
  wait(5s)
  moves_on_first = each(false, true)
  if moves_on_first { tab.click("Next order") }
  other.key_up("space")
  wait(5s)
  if not moves_on_first { other.click("Next order") }
  for watcher in [tab, other] {
    expect standing(watcher) == "Service 1, order 2 of 5: 22 shoves left" and pins(watcher) == []
  }
}

test "a shove is ignored even if its tab hasn't heard that the order is finished" {
  tab = open_service()
  tab.key_down("space")
  elsewhere = `{"services":[{"orders":[{"tries":[30],"is_served":true},{}]}]}`
  tab.store(:unsent, "ledger", elsewhere, is_heard: false)
  wait(600ms)
  tab.key_up("space")
  expect standing(tab) == "Service 1, order 2 of 5: 23 shoves left"
  wait(5s)
  expect pins(tab) == [] and tab.count(css(".stamp")) == 0
}

test "two tabs that let go together can't both have the last shove" {
  tabs = [open_service(), open_service()]
  for _ in 0..23 { hold_space(tabs[0], tap) }
  expect standing(tabs[1]) == "Service 1, order 1 of 5: 1 shove left"
  for tab in tabs { tab.key_down("space") }
  wait(tap)
  for tab in tabs { tab.key_up("space") }
  wait(5s)
  for tab in tabs {
    expect standing(tab) == "Service 1, order 1 of 5: 0 shoves left" and pins(tab).size == 24
  }
}

test "a tab whose slices are falling follows another to an order with more tables" {
  tabs = [open_service(), open_service()]
  serve(tabs[0], 1, 1)
  hold_space(tabs[0], winning_time(1, 2))
  tabs[1].click("Next order")
  wait(5s)
  for tab in tabs {
    expect standing(tab) == "Service 1, order 3 of 5: 22 shoves left"
    expect tab.count(css(".slice")) == 4 and tab.count(css(".stamp")) == 0
  }
}

test "running out reveals the whole strip, once the last shove has landed or been cut short" {
  tab = open_service()
  for _ in 0..24 { hold_space(tab, tap) }
  expect bands(tab, ".together") == ["down 2+7"] and not is_out_of_use(tab)
  if each(true, false) { wait(5s) } else { tab.key_down("space") }
  expect bands(tab, ".together") == ["down 0+22", "up 22+2", "down 24+4", "up 28+12", "down 40+81"]
  expect is_out_of_use(tab) and tab.count(css(".held")) == 0 and pins(tab).size == 24
  choose_round(tab, 1)
  expect bands(tab, ".line") == [] and not is_out_of_use(tab)
}
