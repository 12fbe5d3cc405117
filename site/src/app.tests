import test_tabs { css }
import ./player { choose_round, open_muted }

with test_tabs

test "the tables, the strip and the button fit on one screen" {
  set_time_limit(120s)
  (width, height) = each((360, 760), (1366, 650), (1280, 800))
  tab = open_muted()
  tab.resize(width, height)
  choose_round(tab, 8)
  expect not tab.overflows_horizontally(css("html"))
  button = tab.bounding_box("Hold to wind")
  expect button.y + button.height <= F64(height)
  for part in [".stage", ".chart", ".outcome"] {
    expect not tab.bounding_box(css(part)).overlaps(button)
  }
}

test "the page survives random use" {
  set_time_limit(120s)
  tab = open_muted()
  tab.set_frame_rate(10)
  tab.run_random_steps(40)
}
