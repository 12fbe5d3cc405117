import test_tabs { css, wait }
import ./notebook { Entry }
import ./player { choose_round, notebook_at, open_muted }

with test_tabs

test "the tables, the strip and the button fit on one screen" {
  set_time_limit(120s)
  (width, height) = each((360, 760), (1366, 650), (1280, 800))
  tab = open_muted()
  tab.resize(width, height)
  choose_round(tab, each(8, 9))
  expect not tab.overflows_horizontally(css("html"))
  button = tab.bounding_box("Hold to wind")
  expect button.y + button.height <= F64(height)
  for part in [".stage", ".chart", ".outcome"] {
    expect not tab.bounding_box(css(part)).overlaps(button)
  }
}

test "Tab and the arrows can bring up all that any tooltip says" {
  set_time_limit(120s)
  tab = open_muted(notebook: notebook_at(1, Entry { tries: [5, 5, 90, 60], score: 4 }))
  tab.set_frame_rate(4)
  var unread = "[data-tip]"
  expect tab.count(css(unread)) > 0

  // A pile of pins only repeats what each of them says.
  for number in [1, 2] {
    expect tab.count(css(".pin[data-tip='Try {number}: 0.10 s']")) == 1
  }

  unread.add(":not([data-tip='Tries 1, 2: 0.10 s'])")
  for _ in 0..9 {
    tab.press("tab")

    // Ten steps go once round the tabs, and back to the round that has the tries.
    for _ in 0..10 {
      wait(500ms)
      titles = tab.texts(css("h2")).filter_map(heading => heading.cut_text(". ").1.map(Text))
      for said in titles + tab.texts(css("[role=tooltip]")) {
        unread.add(":not([data-tip='{said}'])")
      }

      tab.press("left")
    }
  }

  expect tab.count(css(".pin")) == 4
  expect tab.texts(css(unread)) == []
}

test "the page survives random use" {
  set_time_limit(120s)
  tab = open_muted()
  tab.set_frame_rate(10)
  tab.run_random_steps(40)
}
