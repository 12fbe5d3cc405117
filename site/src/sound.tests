import test_tabs { open_tab }
import ./player { choose_round, outcome, pins, shove }

test "muting lasts, and Space still winds while that button has the focus" with test_tabs {
  tab = open_tab("/")
  tab.click("Mute")
  shove(tab, 500ms)
  tab.reload()
  expect tab.is_visible("Unmute") and pins(tab) == ["1"]
}

test "a loss and a win on five tables play through with the sound on" with test_tabs {
  tab = open_tab("/")
  tab.set_frame_rate(10)
  choose_round(tab, 8)
  shove(tab, 210ms)
  expect outcome(tab) == "0 of 5 slices saved. You held for 0.20 s."
  shove(tab, 1990ms)
  expect outcome(tab) == "Every slice saved! You held for 1.98 s."
}
