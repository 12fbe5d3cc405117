import test_tabs { css, wait }
import ./notebook { Entry }
import ./player { bands, hold_space, notebook_at, open_muted, pins, shove }

with test_tabs

test "the strip records each try at its hold, and reveals what's around it" {
  tab = open_muted()
  expect tab.name_of(css(".track")) == "Nothing is known yet."
  for time in [210ms, 810ms, 1490ms] { shove(tab, time) }
  expect pins(tab) == ["1", "2", "3"]
  expect tab.attribute(css(".pin", text: "2"), "data-tip") == "Try 2: 0.80 s"
  expect tab.attribute(css(".pin", text: "2"), "style")?.contains("33.47%") == true
  expect tab.attribute(css(".needle"), "style")?.contains("61.57%") == true
  expect tab.attribute(css(".track path:nth-of-type(2)"), "d") == "M40.5 0v1"
  expect bands(tab, ".line") == ["down 7+37", "up 71+2", "down 73+5"]
  expect tab.name_of(css(".track")).starts_with("Butter down from 0.14 s to 0.86 s. Butter up")
  expect tab.texts(css(".result")) == ["½ turn, down"]
  expect tab.texts(css(".time")) == ["0 s", "0.5 s", "1 s", "1.5 s", "2 s"]
}

test "the keyboard can read each try's hold, and the pins take one stop of Tab" {
  tab = open_muted(notebook: notebook_at(1, Entry { tries: [40, 10, 40] }))
  tab.focus("Hold to wind")
  for (key, tip) in [
    ("shift+tab", "Try 3: 0.80 s"),
    ("left", "Try 2: 0.20 s"),
    ("left", "Try 1: 0.80 s"),
    ("right", "Try 2: 0.20 s"),
  ] {
    tab.press(key)
    wait(500ms)
    expect tab.texts(css("[role=tooltip]")) == [tip]
  }

  tab.press("tab")
  expect tab.is_focused("Hold to wind")
}

test "the strip gives nothing away until the slice has landed" {
  tab = open_muted()
  hold_space(tab, 1210ms)
  wait(500ms)
  expect pins(tab) == [] and bands(tab, ".line") == [] and tab.count(css(".result")) == 0
  wait(5s)
  expect tab.texts(css(".pin.won")) == ["1"]
  expect tab.texts(css(".result")) == ["1 turn, up"]
  expect bands(tab, ".line") == ["down 0+55", "up 55+18", "down 73+48"]
}

test "a try counts once, even if a new wind or a reload cuts its fall short" {
  tab = open_muted()
  hold_space(tab, 210ms)
  hold_space(tab, 410ms)
  expect pins(tab) == ["1"]
  tab.reload()
  wait(5s)
  expect pins(tab) == ["1", "2"]
}

test "two tabs that shove at once keep both tries" {
  tabs = [open_muted(), open_muted()]
  for tab in tabs { tab.key_down("space") }
  wait(410ms)
  for tab in tabs { tab.key_up("space") }
  wait(5s)
  for tab in tabs { expect pins(tab) == ["1", "2"] }
}

test "the strip still works if nothing can be saved" {
  tab = open_muted()
  tab.set_storage_full(true)
  shove(tab, 210ms)
  shove(tab, 410ms)
  expect pins(tab) == ["1", "2"]
}

test "a saved hold that's out of range starts a new notebook" {
  tab = open_muted()
  tab.store(:unsent, "notebook", `{"entries":[[1,{"tries":[5]}]]}`)
  expect pins(tab) == ["1"]
  tab.store(:unsent, "notebook", `{"entries":[[1,{"tries":[500]}]]}`)
  tab.reload()
  expect pins(tab) == []
}
