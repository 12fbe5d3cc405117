import test_tabs { BoundingBox, BrowserTab, css }
import ./player { choose_round, open_muted, outcome, shove }

with test_tabs

table Phone         | width: Int | height: Int {
  on_its_side       | 844        | 390
  small_on_its_side | 667        | 375
  upright           | 360        | 640
}

fn Phone.screen(self) -> BoundingBox {
  BoundingBox { x: 0.0, y: 0.0, width: F64(@width), height: F64(@height) }
}

fn boxes(tab: BrowserTab, selector: Str) -> List<BoundingBox> {
  if tab.count(css(selector)) == 0 { [] } else { tab.bounding_boxes(css(selector)) }
}

fn holds(outer: BoundingBox, inner: BoundingBox) -> Bool {
  outer.x <= inner.x
    and outer.y <= inner.y
    and inner.x + inner.width <= outer.x + outer.width
    and inner.y + inner.height <= outer.y + outer.height
}

// All that a player needs in order to watch and aim is on the screen, with nothing over it.
fn expect_in_view(tab: BrowserTab, phone: Phone) {
  needed = boxes(tab, ".scene, .track, .ruler, .outcome, .wind, .victory")
  for i, part in needed {
    expect holds(phone.screen(), part)
    for other in needed[..i] { expect not part.overlaps(other) }
  }

  scene = tab.bounding_box(css(".scene"))
  for part in boxes(tab, ".steel, .painted, .slice, .stamp") { expect holds(scene, part) }
  chart = tab.bounding_box(css(".chart"))
  for part in boxes(tab, ".needle, .pin") { expect holds(chart, part) }
}

test "a phone shows a loss and a win in round 8 without scrolling" {
  set_time_limit(120s)
  phone = each(Phone.all)
  tab = open_muted()
  tab.set_frame_rate(2)
  tab.resize(phone.width, phone.height)
  choose_round(tab, 8)
  shove(tab, 1500ms)
  expect outcome(tab) == "1 of 5 slices saved. You held for 1.50 s."
  expect_in_view(tab, phone)
  shove(tab, 1980ms)
  expect_in_view(tab, phone)
  for words in ["Saved in 2 tries", "Play again", "Next round"] {
    expect holds(
      tab.bounding_box(css(".victory")),
      tab.bounding_box(css("h3, button", text: words)),
    )
  }
}
