import test_tabs { BoundingBox, BrowserTab, css, wait }
import ./course
import ./notebook { Entry, Notebook }
import ./player {
  Phone, choose_round, losing_time, notebook_at, open_muted, open_service, outcome, run_out,
  save_ledger, serve, shove, spring, standing, winning_time,
}

with test_tabs

fn Phone.screen(self) -> BoundingBox {
  BoundingBox { x: 0.0, y: 0.0, width: F64(@width), height: F64(@height) }
}

fn boxes(tab: BrowserTab, selector: Str) -> List<BoundingBox> {
  if tab.count(css(selector)) == 0 { [] } else { tab.bounding_boxes(css(selector)) }
}

fn holds(outer: BoundingBox, inner: BoundingBox) -> Bool {
  outer.x <= inner.x
    and outer.y <= inner.y
    and inner.x + inner.width <= outer.x + outer.width
    and inner.y + inner.height <= outer.y + outer.height
}

// All that a player needs in order to watch and aim is on the screen, with nothing over it.
fn expect_in_view(tab: BrowserTab, phone: Phone) {
  needed = boxes(
    tab,
    ".scene, .track, .ruler, .outcome, .wind, .victory, .method, .specials, .shoves, h2, [role=tab]"
      + ", .stiffness b",
  )

  others = boxes(tab, "h1, header > button, .briefing p, .line p, .legend, .dial, .bill")
  for i, part in needed {
    expect holds(phone.screen(), part)
    for other in needed[..i] + others { expect not part.overlaps(other) }
  }

  scene = tab.bounding_box(css(".scene"))
  for part in boxes(tab, ".steel, .painted, .slice, .stamp") { expect holds(scene, part) }
  chart = tab.bounding_box(css(".chart"))
  for part in boxes(tab, ".needle, .pin") { expect holds(chart, part) }
  expect holds(phone.screen(), chart)
  expect not tab.overflows_horizontally(css("html, h2, .label, .line p, .outcome, .victory"))
}

// The sizes are in pixels. A line of text is a little taller than its font's size.
fn expect_legible(tab: BrowserTab) {
  for text in boxes(tab, ".name, .result, .pin, .time, .outcome strong, .practice") {
    expect text.height >= 12.0
  }

  for part in boxes(tab, ".track, .height, .stamp") { expect part.height >= 8.0 }
  for slice in boxes(tab, ".slice") { expect slice.width >= 8.0 }
  expect tab.bounding_box("Hold to wind").height >= 44.0
}

test "a phone shows a loss and a win in round 8 without scrolling" {
  set_time_limit(120s)
  phone = each(Phone.all)
  tab = open_muted()
  tab.set_frame_rate(2)
  tab.resize(phone.width, phone.height)
  choose_round(tab, 8)
  shove(tab, 1500ms)
  expect outcome(tab) == "1 of 5 slices saved. You held for 1.50 s."
  expect_in_view(tab, phone)
  shove(tab, 1980ms)
  expect_in_view(tab, phone)
  for words in ["Saved in 2 tries", "Play again", "Next round"] {
    expect holds(
      tab.bounding_box(css(".victory")),
      tab.bounding_box(css("h3, button", text: words)),
    )
  }
}

// A practice win leaves the least room, and these tries put a pin at each end of the strip.
test "a phone shows all of every round, even beside the largest victory panel" {
  set_time_limit(180s)
  first = each(0..10) * 10 + 1
  var notebook = Notebook { open_at: first }
  for number in first..first + 10 {
    notebook.entries[number] = Entry { tries: List.filled(10, 0) + [120], score: 100 }
  }

  tab = open_muted(notebook: notebook)
  tab.set_frame_rate(1)
  for number in first..first + 10 {
    if number > first { tab.click("Next round") }
    shove(tab, 20ms * course.open(number).window.first)
    for phone in Phone.all {
      tab.resize(phone.width, phone.height)
      expect tab.is_visible("Replays are practice. Your score stays at 100.")
      expect_in_view(tab, phone)
      expect_legible(tab)
    }
  }
}

test "a phone shows each step's spring and the panel's three buttons, with all the rest" {
  set_time_limit(120s)
  (phone, (number, time)) = (each(Phone.all), each((1, 1200ms), (9, 1040ms)))
  tab = open_muted(notebook: Notebook { open_at: number })
  tab.set_frame_rate(2)
  tab.resize(phone.width, phone.height)
  places = boxes(tab, ".wind, .track")
  shove(tab, time)
  for steps in 1..=2 {
    tab.click("Stiffer spring")
    expect_in_view(tab, phone)
    shove(tab, time - 200ms * steps)
    expect spring(tab) == "Spring +0.{steps * 20} s" and boxes(tab, ".wind, .track") == places
    expect tab.texts(css(".victory button")) == ["Play again", "Stiffer spring", "Next round"]
    expect_in_view(tab, phone)
    expect_legible(tab)
    parts = boxes(tab, ".victory :is(h3, p, button)")
    for i, part in parts {
      expect holds(tab.bounding_box(css(".victory")), part)
      expect not parts[..i].any(other => other.overlaps(part))
    }
  }
}

// The picture is at its widest with a round's stiffest spring.
test "a phone shows all of every round with its stiffest spring" {
  set_time_limit(180s)
  first = each(0..10) * 10 + 1
  var notebook = Notebook { open_at: first }, times = List<Duration>()
  for number in first..first + 10 {
    var stiffest = course.open(number)
    var entry = Entry { tries: List.filled(10, 0), score: 100 }
    while stiffest.stiffened(1) is some(stiffer) {
      stiffest = stiffer
      entry.spring_steps += 1
    }

    notebook.entries[number] = entry
    times.push(20ms * stiffest.window.first)
  }

  tab = open_muted(notebook: notebook)
  tab.set_frame_rate(1)
  for i, time in times {
    if i > 0 { tab.click("Next round") }
    shove(tab, time)
    expect (spring(tab) != "") == (notebook.entry(first + i).spring_steps > 0)
    expect tab.is_visible("Replays are practice. Your score stays at 100.")
    for phone in Phone.all {
      tab.resize(phone.width, phone.height)
      expect_in_view(tab, phone)
      expect_legible(tab)
    }
  }
}

// Round 1 has instructions, 8 has the most tables, and 9 is a special with four and its arrows.
test "on a phone, the button and the tracks stay put through a wind, a fall and a win" {
  set_time_limit(120s)
  (phone, number) = (each(Phone.all), each(1, 8, 9))
  tab = open_muted(notebook: Notebook { open_at: number }, has_touch_screen: true)
  tab.set_frame_rate(2)
  tab.resize(phone.width, phone.height)
  expect_in_view(tab, phone)
  places = boxes(tab, ".wind, .track")
  for time in [100ms, 20ms * course.open(number).window.first, 3s] {
    tab.key_down("space")
    wait(time)
    expect boxes(tab, ".wind, .track") == places
    tab.key_up("space")
    for pause in [500ms, 5s] {
      wait(pause)
      expect boxes(tab, ".wind, .track") == places
    }

    expect_in_view(tab, phone)
  }
}

test "a phone can scroll to all the rest" {
  set_time_limit(120s)
  phone = each(Phone.all)
  tab = open_muted(notebook: notebook_at(9, Entry { tries: [50], score: 1 }))
  tab.resize(phone.width, phone.height)
  tab.click(css("summary"))

  // Pointing at something scrolls to it, and fails if it's hidden or covered.
  for part in [
    "h1", "h2", ".briefing p", ".legend", ".victory p", ".dial input", ".dial button",
    "header > button", "[role=tab]:first-child", "[role=tab]:last-child",
  ] {
    expect tab.hover(css(part)) succeeds
  }
}

// A browser may scroll to follow the picture, which grows as the victory panel goes.
test "on a phone that's been scrolled, a wind after a win moves nothing" {
  set_time_limit(120s)
  phone = each(Phone.all)
  tab = open_muted(notebook: notebook_at(1, Entry { tries: [60], score: 7 }))
  tab.set_frame_rate(2)
  tab.resize(phone.width, phone.height)
  tab.click(css("summary"))
  for pixels in [80.0, 80.0] {
    tab.scroll_by(css(".outcome"), 0.0, pixels)
    wait(1s)
    places = boxes(tab, ".wind, .track")
    tab.key_down("space")
    wait(1s)
    expect boxes(tab, ".wind, .track") == places
    tab.press("escape")
    tab.key_up("space")
  }
}

// Round 9 is tall, and 8 has the most tables. The smaller sizes are just too large for a phone's.
test "the victory panel covers no table, at any size" {
  set_time_limit(120s)
  (number, time) = each((9, 940ms), (8, 1980ms))
  tab = open_muted(notebook: Notebook { open_at: number })
  tab.set_frame_rate(2)
  tab.resize(1280, 800)
  shove(tab, time)
  for (width, height) in [(1280, 800), (1920, 1080), (1366, 650), (801, 513), (820, 1180)] {
    tab.resize(width, height)
    (panel, stage) = (tab.bounding_box(css(".victory")), tab.bounding_box(css(".stage")))
    for part in tab.bounding_boxes(css(".steel, .painted, .iron, .paddle, .slice")) {
      expect holds(stage, part) and not part.overlaps(panel)
    }
  }
}

// The page, at the start of a service, after running out in each one before it.
fn open_at_service(number: Int) -> BrowserTab {
  var ledger = run_out(number - 1)
  ledger.move_on(ledger.place())
  tab = open_service()
  save_ledger(tab, ledger)
  tab.set_frame_rate(1)
  tab
}

test "a phone shows all of order 5 without scrolling, and can reach all of the bill" {
  set_time_limit(120s)
  (phone, service) = (each(Phone.all), each(1, 29))
  tab = open_at_service(service)
  tab.resize(phone.width, phone.height)
  serve(tab, service, 4)
  places = boxes(tab, ".wind, .track")
  shove(tab, losing_time)
  expect standing(tab) == "Service {service}, order 5 of 5: 19 shoves left"
  expect [".painted", ".slice", ".pin", "[role=tab]"].map(part => tab.count(css(part)))
    == [5, 5, 1, 10]
  expect_in_view(tab, phone)
  expect_legible(tab)
  for button in boxes(tab, "[role=tab]") { expect button.width >= 24.0 }

  shove(tab, winning_time(service, 5))
  expect boxes(tab, ".wind, .track") == places
  expect_in_view(tab, phone)
  tab.click("See the bill")
  expect tab.is_focused(css(".bill")) and holds(phone.screen(), tab.bounding_box(css(".heading")))
  bill = tab.bounding_box(css(".bill"))
  for part in boxes(tab, ".bill :is(h3, strong, button, th, td, dt, dd, li)") {
    expect holds(bill, part)
  }

  expect not tab.overflows_horizontally(css(".bill, .orders, .bill li"))
  for part in ["h3", "tbody tr:last-child", "dl > :last-child", "> :last-child"] {
    expect tab.hover(css(".bill {part}")) succeeds
  }

  tab.click("Next service")
  expect_in_view(tab, phone)
}

test "a phone shows all of every order, even beside the panel that says it's served" {
  set_time_limit(180s)
  service = each(1..=30)
  tab = open_at_service(service)
  for order in 1..=5 {
    if order > 1 { tab.click("Next order") }
    shove(tab, winning_time(service, order))
    for phone in Phone.all {
      tab.resize(phone.width, phone.height)
      expect_in_view(tab, phone)
      expect_legible(tab)
    }
  }
}

test "on a larger screen, the longest bill and its panel cover no table and no track" {
  set_time_limit(120s)
  tab = open_at_service(30)
  serve(tab, 30, 5)
  expect tab.is_visible("New best!")
  for (width, height) in [(1280, 800), (1920, 1080), (1366, 650), (801, 513), (820, 1180)] {
    tab.resize(width, height)
    expect not tab.overflows_horizontally(css("html, .bill, .orders"))
    panels = boxes(tab, ".bill, .victory")
    for part in boxes(tab, ".steel, .painted, .slice, .track, .wind") {
      expect not panels.any(panel => panel.overlaps(part))
    }
  }
}
