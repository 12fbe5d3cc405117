import test_tabs { open_tab }
import ./player { pins, shove }

test "muting lasts, and Space still winds while that button has the focus" with test_tabs {
  tab = open_tab("/")
  tab.click("Mute")
  shove(tab, 500ms)
  tab.reload()
  expect tab.is_visible("Unmute") and pins(tab) == ["1"]
}
