import test_tabs { BrowserTab, css, wait }
import ./notebook { Entry, Notebook }
import ./player {
  Shover, choose_round, hold_space, notebook_at, open_muted, outcome, pins, shove, tips,
}

with test_tabs

const prompt = "Find a hold that lands every slice butter side up."

test "holding Space winds the pusher, and letting go shoves" {
  tab = open_muted()
  expect outcome(tab) == prompt
  tab.key_down("space")
  wait(518ms)
  tab.key_repeat("space")
  expect tab.texts(css(".caption")) == ["0.50 s"]
  tab.key_up("space")
  expect outcome(tab) == "Watch the butter…"
  expect tab.count(css(".stamp")) == 0
  wait(5s)
  expect outcome(tab) == "Butter side down. You held for 0.50 s."
  for part in [".stamp-down", ".splat", ".scorch"] { expect tab.count(css(".scene {part}")) == 1 }
}

test "the pointer can be let go outside the button" {
  tab = open_muted()
  tab.hover("Hold to wind")
  tab.pointer_down()
  wait(1210ms)
  tab.point_at(css("h1"), 5.0, 5.0)
  tab.pointer_up()
  wait(5s)
  expect outcome(tab) == "Butter side up! You held for 1.20 s."
  for part in [".stamp-up", ".butter"] { expect tab.count(css(".scene {part}")) == 1 }
  expect tab.count(css(".splat")) == 0
}

test "the same hold leaves the slice in the same place, at any frame rate" {
  tab = open_muted()
  shove(tab, 710ms)
  place = tab.attribute(css(".scene .top"), "transform")
  shove(tab, 2s)
  expect tab.attribute(css(".scene .top"), "transform") != place
  tab.set_frame_rate(3)
  shove(tab, 710ms)
  expect tab.attribute(css(".scene .top"), "transform") == place
}

test "the pusher waits at full wind" {
  tab = open_muted()
  tab.focus("Hold to wind")
  tab.key_down("enter")
  wait(6s)
  expect tab.texts(css(".caption")) == ["Fully wound"]
  tab.key_up("enter")
  wait(5s)
  expect outcome(tab) == "Butter side down. You held for 2.40 s."
}

test "Escape, or leaving the tab, unwinds without a shove" {
  tab = open_muted()
  tab.key_down("space")
  wait(500ms)
  if each(true, false) {
    tab.press("escape")
  } else {
    tab.hide()
    tab.show()
  }

  tab.key_repeat("space")
  tab.key_up("space")
  expect outcome(tab) == prompt
  expect tab.texts(css(".caption")) == ["Hold to wind"]
}

test "Escape unwinds while the pointer rests on something that has a tooltip" {
  tab = open_muted()
  shove(tab, 200ms)
  tab.key_down("space")
  tab.hover(css(".pin"))
  wait(600ms)
  tab.press("escape")
  tab.key_up("space")
  wait(5s)
  expect pins(tab) == ["1"]

  // Tooltips come back once the wind is over.
  for target in [css("h1"), css(".pin")] { tab.hover(target) }
  wait(600ms)
  expect tab.texts(css("[role=tooltip]")) == ["Try 1: 0.20 s"]
}

// What the other hand may do while Space is held.
type Fidget = rest_on_pin | rest_on_round | rest_on_button | tab_on | tab_back | open_dial

fn Fidget.act(self, tab: BrowserTab) {
  match self {
    :rest_on_pin => tab.hover(css(".pin"))
    :rest_on_round => tab.hover(css("[role=tab]:first-child .label"))
    :rest_on_button => tab.hover("Hold to wind")
    :tab_on => tab.press("tab")
    :tab_back => tab.press("shift+tab")
    :open_dial => tab.click(css("summary"))
  }
}

test "whatever else goes on in a wind, Escape calls it off, and letting go shoves" {
  set_time_limit(120s)
  tab = open_muted(notebook: notebook_at(1, Entry { tries: [5] }))
  tab.set_frame_rate(4)
  first = each(Fidget.all)
  for second in Fidget.all {
    tab.key_down("space")
    for fidget in [first, second] {
      fidget.act(tab)
      wait(500ms)
    }

    tab.press("escape")
    tab.key_up("space")
    expect outcome(tab) == prompt and pins(tab) == ["1"]
  }

  tab.key_down("space")
  first.act(tab)
  wait(805ms)
  tab.key_up("space")
  wait(5s)
  expect outcome(tab) == "Butter side down. You held for 0.80 s." and pins(tab) == ["1", "2"]
}

test "an interrupted touch isn't a shove" {
  tab = open_muted()
  tab.finger_down("Hold to wind", 40.0, 30.0)
  wait(500ms)
  tab.cancel_touch()
  expect outcome(tab) == prompt
  expect tab.texts(css(".caption")) == ["Hold to wind"]
}

test "an interrupted touch leaves a wind by Space alone" {
  tab = open_muted()
  tab.key_down("space")
  tab.finger_down("Hold to wind", 40.0, 30.0)
  tab.cancel_touch()
  wait(805ms)
  tab.key_up("space")
  wait(5s)
  expect outcome(tab) == "Butter side down. You held for 0.80 s."
}

test "a right click isn't a shove" {
  tab = open_muted()
  tab.right_click("Hold to wind")
  expect outcome(tab) == prompt
  expect tab.texts(css(".caption")) == ["Hold to wind"]
}

test "only the finger that began a wind can end it" {
  tab = open_muted()
  tab.finger_down("Hold to wind", 40.0, 30.0)
  wait(400ms)
  tab.finger_down("Hold to wind", 90.0, 30.0, finger: 2)
  tab.finger_up(finger: 2)
  wait(405ms)
  tab.finger_up()
  wait(5s)
  expect outcome(tab) == "Butter side down. You held for 0.80 s."
}

test "a millisecond decides a hold at the window's edge, at any frame rate" {
  set_time_limit(120s)
  tab = open_muted()
  tab.set_frame_rate(each(1, 60, 144))
  for (time, expected) in [
    (1099ms, "Butter side down. You held for 1.08 s."),
    (1100ms, "Butter side up! You held for 1.10 s."),
    (1459ms, "Butter side up! You held for 1.44 s."),
    (1460ms, "Butter side down. You held for 1.46 s."),
  ] {
    shove(tab, time)
    expect outcome(tab) == expected
  }
}

test "a click while Space is held neither restarts the wind nor ends it" {
  tab = open_muted()
  tab.key_down("space")
  wait(400ms)
  tab.click("Hold to wind")
  wait(405ms)
  tab.key_up("space")
  wait(5s)
  expect outcome(tab) == "Butter side down. You held for 0.80 s."
}

test "Space winds with Shift down" {
  tab = open_muted()
  tab.key_down("shift")
  shove(tab, 1210ms)
  expect tips(tab) == ["Try 1: 1.20 s"]
}

test "a new wind needn't wait for the last fall" {
  tab = open_muted()
  hold_space(tab, 310ms)
  wait(900ms)
  shove(tab, 1310ms)
  expect outcome(tab) == "Butter side up! You held for 1.30 s."
}

test "the dial gives the same shove as a hold of that length" {
  tab = open_muted()
  shove(tab, 1610ms)
  place = tab.attribute(css(".scene .top"), "transform")
  tab.click(css("summary"))
  tab.type("Hold", "80")
  tab.click("Shove at 1.60 s")
  expect outcome(tab) == "Watch the butter…"
  wait(5s)
  expect tab.attribute(css(".scene .top"), "transform") == place
}

test "the dial keeps its hold in other rounds and the service, until a reload" {
  tab = open_muted()
  tab.click(css("summary"))
  tab.type("Hold", "60")
  choose_round(tab, 3)
  tab.click("Service")
  expect tab.is_visible("Shove at 1.20 s")
  tab.reload()
  tab.click(css("summary"))
  expect tab.is_visible("Shove at 0.50 s")
}

test "the dial reaches every hold" {
  tab = open_muted()
  tab.click(css("summary"))
  expect ["min", "max", "step"].map(name => tab.attribute("Hold", name) else "") == ["0", "120", ""]
}

test "a double click on the dial's button is one try" {
  tab = open_muted()
  choose_round(tab, 2)
  tab.click(css("summary"))
  tab.double_click("Shove at 0.50 s")
  wait(5s)
  expect pins(tab) == ["1"]
  expect outcome(tab) == "0 of 2 slices saved. You held for 0.50 s."

  tab.click("Shove at 0.50 s")
  wait(300ms)
  tab.type("Hold", "26")
  tab.click("Shove at 0.52 s")
  expect pins(tab) == ["1", "2"]
  wait(5s)
  expect pins(tab) == ["1", "2", "3"]
}

fn shove_at(tab: BrowserTab, shover: Shover, hold: Hold) {
  tab.type("Hold", "{hold}")
  shover.press(tab, if shover == :space { 20ms * hold } else { 0s })
}

fn poses(tab: BrowserTab) -> List<Text?> {
  List.filled_by(2, lane => tab.attribute(css(".lane-{lane} .top"), "transform"))
}

test "a shove is one try, except that the dial leaves a fall at its own hold to carry on" {
  set_time_limit(120s)
  tab = open_muted(notebook: Notebook { open_at: 2 })
  tab.set_frame_rate(10)
  tab.click(css("summary"))
  shovers: List<Shover> = [:dial_click, :dial_enter, :space]
  (first, second) = (each(shovers), each(shovers))
  var tries = 0
  fall_time = 1600ms
  for (pause, at_rest) in [(0ms, 0), (600ms, 0), (1250ms, 1), (fall_time, 2)] {
    for hold in [25, 26] {
      shove_at(tab, first, 25)
      wait(pause)
      expect tab.count(css(".stamp")) == at_rest
      before = poses(tab)
      shove_at(tab, second, hold)
      is_ignored = second != :space and hold == 25 and at_rest < 2
      if is_ignored { expect poses(tab) == before }
      wait(if is_ignored { fall_time - pause } else { fall_time })
      tries += if is_ignored { 1 } else { 2 }
      expect pins(tab).size == tries
      expect outcome(tab) == "0 of 2 slices saved. You held for {as_seconds(hold)}."
    }
  }
}

test "a shortcut isn't a try, but Ctrl doesn't spoil a wind that has begun" {
  tab = open_muted()
  choose_round(tab, 2)
  for shortcut in ["ctrl+space", "alt+space", "meta+space"] { tab.press(shortcut) }
  tab.press_in("Hold to wind", "ctrl+enter")
  wait(5s)
  expect outcome(tab) == prompt and pins(tab) == []

  tab.key_down("space")
  wait(1s)
  tab.key_down("ctrl")
  wait(1060ms)
  tab.key_up("space")
  wait(5s)
  expect outcome(tab) == "Every slice saved! You held for 2.06 s." and pins(tab) == ["1"]
}
