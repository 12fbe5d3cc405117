import random
import test_tabs { BrowserTab, css, wait }
import ./notebook { Entry }
import ./player { Phone, choose_round, notebook_at, open_muted, shove }

// The numbers that show, each of which has to be inside its own pin and clear of every later one.
fn numbers_shown(tab: BrowserTab) -> List<Int> {
  heads = tab.bounding_boxes(css(".pin"))
  var shown = List<Int>()
  for i, number in tab.bounding_boxes(css(".pin b")) {
    if number.width == 0.0 { continue }
    head = heads[i]
    expect number.height >= 12.0
    expect head.x <= number.x and number.x + number.width <= head.x + head.width
    expect not heads[i + 1..].any(later => later.overlaps(number))
    shown.push(i + 1)
  }

  shown
}

// Rests the pointer on the middle of each pin, whatever is on top there.
fn expect_read_by_pointer(tab: BrowserTab, tries: [Hold]) {
  ruler = tab.bounding_box(css(".ruler"))
  for i, head in tab.bounding_boxes(css(".pin")) {
    tab.hover(css(".outcome"))
    tab.point_at(css(".ruler"), head.x + head.width / 2.0 - ruler.x, head.height / 2.0)
    wait(500ms)
    said = tab.texts(css("[role=tooltip]")).join("")
    (before, some(_)) = said.cut_text(": {as_seconds(tries[i])}") else panic("try {i + 1}: {said}")
    numbers = before.cut_last('T').1 else panic("the line names no try")
    expect numbers.replace(",", "").words().list().has("{i + 1}")
    expect tab.bounding_box(css("[role=tooltip]")).height < 375.0
  }
}

test "close tries show the latest's number whole, and every hold can be read" with test_tabs {
  set_time_limit(120s)
  tab = open_muted()
  tab.set_frame_rate(4)
  tab.resize(1280, 800)
  choose_round(tab, 8)
  for time in [1900ms, 1920ms, 1880ms, 1860ms, 1900ms, 1840ms] { shove(tab, time) }
  expect numbers_shown(tab) == [6]
  expect_read_by_pointer(tab, [95, 96, 94, 93, 95, 92])
  tab.hover(css(".outcome"))
  tab.focus("Hold to wind")
  for i, time in reverse ["1.90", "1.92", "1.88", "1.86", "1.90", "1.84"] {
    tab.press(if i == 5 { "shift+tab" } else { "left" })
    wait(500ms)
    expect tab.texts(css("[role=tooltip]")) == ["Try {i + 1}: {time} s"]
      and numbers_shown(tab) == [6]
  }
}

test "a number is hidden only where the strip is too narrow for it" with test_tabs {
  tab = open_muted(notebook: notebook_at(1, Entry { tries: [20, 26, 90] }))
  tab.resize(1280, 800)
  expect numbers_shown(tab) == [1, 2, 3]
  tab.resize(Phone.upright.width, Phone.upright.height)
  expect numbers_shown(tab) == [2, 3]
}

test "however many tries there are, no number is half covered, and no hold is out of reach"
    with test_tabs {
  set_time_limit(120s)
  count = each(9, 24, 110)
  var rng = random.new(count)
  tries: List<Hold> = List.filled_by(count, _ => rng.below(full_wind + 1))
  tab = open_muted(notebook: notebook_at(1, Entry { tries }))
  tab.set_frame_rate(2)
  phones = [Phone.small_on_its_side, Phone.upright].map(phone => (phone.width, phone.height))
  for (width, height) in [(1280, 800)] + phones {
    tab.resize(width, height)
    expect numbers_shown(tab).last() == count
  }

  expect_read_by_pointer(tab, tries)
}
