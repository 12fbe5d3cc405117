// Playing a service's orders on the page.
import random
import test_tabs { BrowserTab, css, wait }
import ./ledger { Ledger }
import ./player {
  bands, choose_round, hold_space, lose, losing_time, open_muted, open_service, outcome, pins,
  reopen_with, save_ledger, serve, shove, standing, tips, total_pats, winning_time,
}

with test_tabs

fn is_out_of_use(tab: BrowserTab) -> Bool {
  tab.attribute("Hold to wind", "aria-disabled") == "true"
}

test "the service opens on three tables and a blank strip, and each win leads to the next order" {
  tab = open_service()
  for order in 1..=5 {
    expect standing(tab) == "Service 1, order {order} of 5: {25 - order} shoves left"
    expect tab.count(css(".slice")) == [3, 3, 4, 4, 5][order - 1]
    expect pins(tab) == [] and tab.count(css(".track rect")) == 0
    expect not tab.is_visible("Next order") and not is_out_of_use(tab)
    shove(tab, winning_time(1, order))
    expect tab.texts(css(".victory h3")) == ["Served in 1 try"] and is_out_of_use(tab)
    expect tab.count(css(".laboratory .pats")) == 0 and not tab.is_visible("Play again")
    if order < 5 { tab.click("Next order") }
  }

  expect not tab.is_visible("Next order") and tab.count(css(".earned")) == 0
}

test "a try costs a shove as it's let go, and a won order takes no more" {
  tab = open_service()
  tab.key_down("space")
  wait(500ms)
  tab.press("escape")
  tab.key_up("space")
  expect standing(tab) == "Service 1, order 1 of 5: 24 shoves left"
  lose(tab)
  expect standing(tab) == "Service 1, order 1 of 5: 23 shoves left"
  for time in [losing_time, winning_time(1, 1)] { shove(tab, time) }
  expect tab.texts(css(".victory h3")) == ["Served in 3 tries"]

  won = tab.screen()
  tab.focus("Next order")
  tab.key_down("space")
  wait(500ms)
  expect tab.screen() == won
  tab.key_up("space")
  tab.click(css("summary"))
  tab.press_in(css(".dial button"), "enter")
  wait(5s)
  expect standing(tab) == "Service 1, order 1 of 5: 21 shoves left" and pins(tab).size == 3
  tab.reload()
  expect tab.texts(css(".victory h3")) == ["Served in 3 tries"] and tab.is_visible("Next order")
  expect outcome(tab) == "This order is closed."
}

// What the page says and offers, apart from the picture.
fn said(tab: BrowserTab) -> List<Text> {
  tab.texts(css("header, .briefing, .victory, .ruler, .outcome, .wind, .bill"))
    + bands(tab, ".together")
    + ["{tab.count(css("[aria-disabled=true], .confetti"))} hints"]
}

test "a winning fall looks like a losing one until its slices rest, even with the last shove" {
  set_time_limit(120s)
  taps = each(0, 23)
  seen = [losing_time, winning_time(1, 1)].map(time => {
    tab = open_service()
    tab.store(:unsent, "ledger", none)
    lose(tab, times: taps)
    hold_space(tab, time)
    wait(1s)
    expect outcome(tab) == "Watch the butter…" and pins(tab).size == taps
    said(tab)
  })

  expect seen[0] == seen[1]
}

test "a press or the dial cuts a winning fall short, and shoves nothing" {
  tab = open_service()
  tab.click(css("summary"))
  hold_space(tab, winning_time(1, 1))
  wait(500ms)
  uses_space = each(true, false)
  if uses_space { tab.key_down("space") } else { tab.click("Shove at 0.50 s") }
  expect outcome(tab) == "Every slice saved! You held for 0.60 s."
  expect tab.count(css(".stamp-up")) == 3 and tab.count(css(".held")) == 0
  wait(500ms)
  if uses_space { tab.key_up("space") }
  expect standing(tab) == "Service 1, order 1 of 5: 23 shoves left"
  expect tab.texts(css(".victory h3")) == ["Served in 1 try"]
}

test "a double click on the dial's button costs one shove, and leaves a win to land" {
  tab = open_service()
  tab.click(css("summary"))
  tab.type("Hold", "30")
  tab.double_click("Shove at 0.60 s")
  expect outcome(tab) == "Watch the butter…"
  wait(5s)
  expect standing(tab) == "Service 1, order 1 of 5: 23 shoves left" and tab.is_visible("Next order")
}

test "the dial takes the place of a wind that's under way" {
  tab = open_service()
  tab.click(css("summary"))
  tab.key_down("space")
  wait(300ms)
  tab.click("Shove at 0.50 s")
  wait(310ms)
  tab.key_up("space")
  wait(5s)
  expect tips(tab) == ["Try 1: 0.50 s"]
  expect standing(tab) == "Service 1, order 1 of 5: 23 shoves left"
}

test "a fall that's left for a round shows nothing there, and still serves its order" {
  tab = open_service()
  hold_space(tab, 600ms)
  wait(500ms)
  choose_round(tab, 1)
  for pause in [0s, 5s] {
    wait(pause)
    expect tab.count(css(".pin, .stamp, .victory")) == 0
  }

  tab.click("Service")
  expect tips(tab) == ["Try 1: 0.60 s"] and outcome(tab) == "This order is closed."
  expect tab.texts(css(".victory h3, .shoves")) == ["Served in 1 try", "23 shoves left"]
}

test "a reload, a round and a second tab all carry on the same service" {
  tab = open_service()
  lose(tab)
  wait(500ms)
  tab.reload()
  expect standing(tab) == "Service 1, order 1 of 5: 23 shoves left" and pins(tab) == ["1"]
  choose_round(tab, 3)
  shove(tab, 780ms)
  tab.reload()
  expect tab.count(css(".victory .earned")) == 3 and pins(tab) == ["1"]
  tab.click("Service")
  expect standing(tab) == "Service 1, order 1 of 5: 23 shoves left" and pins(tab) == ["1"]

  other = open_muted()
  other.key_down("space")
  hold_space(tab, winning_time(1, 1))
  expect total_pats(tab) == 3
  wait(5s)
  moves_on_first = each(false, true)
  if moves_on_first { tab.click("Next order") }
  other.key_up("space")
  wait(5s)
  if not moves_on_first { other.click("Next order") }
  for watcher in [tab, other] {
    expect standing(watcher) == "Service 1, order 2 of 5: 22 shoves left" and pins(watcher) == []
  }
}

test "a shove is ignored even if its tab hasn't heard that the order is finished" {
  tab = open_service()
  tab.key_down("space")
  var elsewhere = Ledger()
  expect elsewhere.record(elsewhere.place(), 30, true)
  elsewhere.move_on(elsewhere.place())
  save_ledger(tab, elsewhere, is_heard: false)
  wait(600ms)
  tab.key_up("space")
  expect standing(tab) == "Service 1, order 2 of 5: 23 shoves left"
  wait(5s)
  expect pins(tab) == [] and tab.count(css(".stamp")) == 0
}

test "two tabs that let go together can't both have the last shove" {
  tabs = [open_service(), open_service()]
  lose(tabs[0], times: 23)
  expect standing(tabs[1]) == "Service 1, order 1 of 5: 1 shove left"
  for tab in tabs { tab.key_down("space") }
  wait(losing_time)
  for tab in tabs { tab.key_up("space") }
  wait(5s)
  for tab in tabs {
    expect standing(tab) == "Service 1, order 1 of 5: 0 shoves left" and pins(tab).size == 24
  }
}

test "a tab whose slices are falling follows another to an order with more tables" {
  tabs = [open_service(), open_service()]
  serve(tabs[0], 1, 1)
  hold_space(tabs[0], winning_time(1, 2))
  tabs[1].click("Next order")
  wait(5s)
  for tab in tabs {
    expect standing(tab) == "Service 1, order 3 of 5: 22 shoves left"
    expect tab.count(css(".slice")) == 4 and tab.count(css(".stamp")) == 0
  }
}

test "running out reveals the whole strip, once the last shove has landed or been cut short" {
  tab = open_service()
  lose(tab, times: 24)
  expect bands(tab, ".together") == ["down 2+7"] and not is_out_of_use(tab)
  if each(true, false) { wait(5s) } else { tab.key_down("space") }
  expect bands(tab, ".together") == ["down 0+22", "up 22+2", "down 24+4", "up 28+12", "down 40+81"]
  expect is_out_of_use(tab) and tab.count(css(".held")) == 0 and pins(tab).size == 24
  choose_round(tab, 1)
  expect bands(tab, ".line") == [] and not is_out_of_use(tab)
}

type Move = taps | win | move_on | abandon | reload | play_a_round

// One service, as a player would write it down: each order's tries, and how many were served.
data Sheet { tries: List<Int> = [0], served: Int = 0 }

fn Sheet.shoves_left(self) -> Int { 24 - @tries.sum() }
fn Sheet.is_over(self) -> Bool { @served == 5 or @shoves_left() == 0 }
fn Sheet.score(self) -> Int { 10 * @served + @shoves_left() }

fn Sheet.note(edit self, is_win: Bool) {
  if @is_over() or @served == @tries.size { return }
  @tries[@tries.size - 1] += 1
  if is_win { @served += 1 }
}

fn expect_shown(tab: BrowserTab, sheets: [Sheet]) {
  sheet = sheets[sheets.size - 1]
  left = sheet.shoves_left().with_noun("shove", "shoves")
  expect standing(tab) == "Service {sheets.size}, order {sheet.tries.size} of 5: {left} left"
  expect pins(tab).size == sheet.tries.last()
  expect is_out_of_use(tab) == (sheet.is_over() or sheet.served == sheet.tries.size)
  expect tab.is_visible("Next order") == (not sheet.is_over() and sheet.served == sheet.tries.size)
  expect tab.texts(css(".score dd, .bill li b"))
    == if sheet.is_over() {
      ["{sheet.score()}"] + sheets[..sheets.size - 1].map(earlier => "{earlier.score()}")
    } else {
      []
    }
}

test "two tabs keep the shoves and the scores that a player would on paper" {
  set_time_limit(180s)
  var rng = random.new(each(1, 2, 3))
  tabs = [open_service(), open_service()]
  for tab in tabs { tab.set_frame_rate(1) }
  var sheets: List<Sheet> = [Sheet {}], round_tries = 0
  while sheets.size < 2 or not sheets[1].is_over() {
    tab = tabs[rng.below(2)]
    service = sheets.size
    edit sheet = sheets[service - 1]
    match Move.all[rng.below(Move.all.size)] {
      :taps => for _ in 0..=rng.below(12) {
        lose(tab)
        sheet.note(false)
      }
      :win => {
        hold_space(tab, winning_time(service, sheet.tries.size))
        sheet.note(true)
      }
      :abandon => {
        tab.key_down("space")
        tab.press("escape")
        tab.key_up("space")
      }
      :reload => tab.reload()
      :play_a_round => {
        choose_round(tab, 3)
        expect pins(tab).size == round_tries
        hold_space(tab, 780ms)
        round_tries += 1
        tab.click("Service")
      }
      :move_on => if sheet.is_over() {
        tab.click("Next service")
        sheets.push(Sheet {})
      } else if sheet.served == sheet.tries.size {
        tab.click("Next order")
        sheet.tries.push(0)
      }
    }

    wait(5s)
    for watcher in tabs { expect_shown(watcher, sheets) }
  }
}

test "a service goes on if nothing can be saved" {
  tab = open_service()
  tab.set_storage_full(true)
  shove(tab, losing_time)
  serve(tab, 1, 1)
  expect standing(tab) == "Service 1, order 2 of 5: 22 shoves left"
}

test "a notebook or a ledger that can't be read leaves the other alone" {
  tab = open_service()
  shove(tab, losing_time)
  choose_round(tab, 1)
  shove(tab, losing_time)
  spoiled = each("notebook", "ledger")
  reopen_with(tab, spoiled, "crumbs")
  expect pins(tab).size == if spoiled == "notebook" { 0 } else { 1 }
  tab.click("Service")
  expect pins(tab).size == if spoiled == "ledger" { 0 } else { 1 }
}
