import test_tabs { BrowserTab, css, role, wait }
import ./player {
  bands, choose_round, hold_space, lose, open_muted, open_service, outcome, pats, pins, reopen_with,
  serve, shove, standing, winning_time,
}

with test_tabs

fn rows(tab: BrowserTab) -> List<Text> {
  tab.texts(css(".bill td")).chunks(3).map(cells => cells.join(" "))
}

fn figure(tab: BrowserTab, name: Str) -> Int {
  index = tab.texts(css(".bill dt")).find(name) else panic("the bill has no {name}")
  tab.texts(css(".bill dd"))[index].to_int() else panic("it isn't a number")
}

fn slices(tab: BrowserTab) -> Int { figure(tab, "Slices saved") + figure(tab, "Slices lost") }

test "a perfect first service scores 69, and leads to the second" {
  tab = open_service()
  serve(tab, 1, 4)
  hold_space(tab, winning_time(1, 5))
  wait(1s)
  expect tab.count(css(".bill")) == 0
  wait(5s)
  expect rows(tab) == ["1 1 Served", "2 1 Served", "3 1 Served", "4 1 Served", "5 1 Served"]
  expect tab.texts(css(".bill dt"))
    == ["Orders served", "Slices saved", "Slices lost", "Score", "Best"]
  expect tab.texts(css(".bill dd")) == ["5", "19", "0", "69", "69"]
  expect tab.texts(css(".victory p")) == ["That ends the service. You scored 69."]
  expect not tab.is_visible("New best!") and tab.count(css(".bill li")) == 0
  tab.click("Next service")
  expect standing(tab) == "Service 2, order 1 of 5: 24 shoves left"
  expect tab.count(css(".bill, .victory, .pin, .track rect")) == 0
}

test "two taps cost two points, and their slices are on the bill" {
  tab = open_service()
  lose(tab, times: 2)
  shove(tab, winning_time(1, 1))
  lose(tab)
  tab.click("Next order")
  for order in 2..=5 {
    shove(tab, winning_time(1, order))
    if order < 5 { tab.click("Next order") }
  }

  // Each tap saves just the brioche.
  expect rows(tab)[0] == "1 3 Served"
  expect tab.texts(css(".bill dd")) == ["5", "21", "4", "67", "67"]
}

test "running out in order 3 reveals its strip and no later order, and the bill stays" {
  set_time_limit(120s)
  tab = open_service()
  serve(tab, 1, 2)
  lose(tab, times: 22)
  expect outcome(tab) == "Watch the butter…" and tab.count(css(".bill")) == 0
  tab.key_down("space")
  expect tab.count(css(".held")) == 0
  tab.key_up("space")
  for visit in 0..3 {
    expect standing(tab) == "Service 1, order 3 of 5: 0 shoves left" and pins(tab).size == 22
    expect tab.texts(css(".victory h3")) == ["Out of shoves"]
    expect rows(tab)
      == ["1 1 Served", "2 1 Served", "3 22 Not served", "4 0 Not tried", "5 0 Not tried"]
    expect (figure(tab, "Orders served"), figure(tab, "Score"), slices(tab)) == (2, 20, 94)
    expect bands(tab, ".together") == ["down 0+31", "up 31+11", "down 42+79"]
    expect tab.texts(css(".height")) == ["150 cm", "125 cm", "110 cm", "85 cm"]
    expect not tab.has_text(css(".bill"), "cm") and not tab.is_visible("Next order")
    if visit == 0 {
      tab.reload()
    } else {
      for number in [2, 10] { choose_round(tab, number) }
    }
  }
}

test "a win with the last shove counts, and only a higher score is a new best" {
  set_time_limit(120s)
  tab = open_service()
  serve(tab, 1, 4)
  lose(tab, times: 19)
  expect standing(tab) == "Service 1, order 5 of 5: 1 shove left"
  shove(tab, winning_time(1, 5))
  expect figure(tab, "Orders served") == 5 and figure(tab, "Score") == 50

  tab.click("Next service")
  lose(tab, times: 23)
  shove(tab, winning_time(2, 1))
  expect tab.texts(css(".victory h3")) == ["Served in 24 tries"]
  expect figure(tab, "Score") == 10 and figure(tab, "Best") == 50
  expect tab.texts(css(".bill li")) == ["Service 1: 50"]
  expect not tab.is_visible("Next order") and not tab.is_visible("New best!")

  for service in [3, 4] {
    tab.click("Next service")
    serve(tab, service, 5)
    expect figure(tab, "Score") == 69 and figure(tab, "Best") == 69
    expect tab.is_visible("New best!") == (service == 3)
  }

  expect tab.texts(css(".bill li")) == ["Service 1: 50", "Service 2: 10", "Service 3: 69"]
}

test "the thirtieth bill has the total and leads nowhere, and an old notebook keeps its score" {
  set_time_limit(240s)
  notebook = `{"entries":[[2,{"tries":[],"fewest_tries":7}]],"open_at":2}`
  tab = open_muted()
  reopen_with(tab, "notebook", notebook)
  tab.click("Service")
  tab.set_frame_rate(1)
  for service in 1..=30 {
    if service > 1 { tab.click("Next service") }
    expect standing(tab) == "Service {service}, order 1 of 5: 24 shoves left"
    lose(tab, times: 24)
    wait(5s)
    expect tab.is_visible("Total of all 30") == (service == 30)
  }

  expect figure(tab, "Total of all 30") == 0 and tab.count(css(".bill li")) == 29
  expect not tab.is_visible("Next service") and not tab.is_visible("New best!")
  expect pats(tab, 2) == 2
  expect tab.stored(:unsent, "notebook") == notebook
}

test "a screen reader finds the bill's orders in a named table, with a header for each column" {
  tab = open_service()
  serve(tab, 1, 1)
  lose(tab, times: 23)
  wait(5s)
  expect tab.count(role(:region, "Orders")) == 1 and tab.count(role(:table, "Orders")) == 1
  expect tab.texts(role(:columnheader)) == ["Order", "Tries", "Result"]
  expect tab.count(css(".bill th[scope=col]")) == 3 and tab.count(role(:cell)) == 15
  expect rows(tab)
    == ["1 1 Served", "2 23 Not served", "3 0 Not tried", "4 0 Not tried", "5 0 Not tried"]
}
