// Presses that aren't meant as shoves.
import json
import test_tabs { BrowserTab, css, wait }
import ./ledger { Order }
import ./player { open_service, pins, standing }

with test_tabs

// Every way to make a try. The pointer's are the ones that a double tap or click can reach.
table Shover | is_by_pointer: Bool {
  finger     | true
  mouse      | true
  dial_tap   | true
  dial_click | true
  space      | false
  enter      | false
  dial_enter | false
}

// The presses that last end well over half a second after they begin.
fn Shover.shove(self, tab: BrowserTab) {
  dial = css(".dial button")
  match self {
    :finger => {
      tab.finger_down("Hold to wind", 40.0, 30.0)
      wait(1s)
      tab.finger_up()
    }
    :mouse | :dial_click => {
      tab.hover(if self == :mouse { "Hold to wind" } else { dial })
      tab.pointer_down()
      wait(1s)
      tab.pointer_up()
    }
    :dial_tap => tab.tap(dial)
    :space => tab.press("space")
    :enter => tab.press_in("Hold to wind", "enter")
    :dial_enter => tab.press_in(dial, "enter")
  }
}

test "for half a second after \"Next service\", a key can begin a try and a pointer can't" {
  set_time_limit(120s)
  shover = each(Shover.all)
  tab = open_service()
  tab.set_frame_rate(1)
  tab.click(css("summary"))
  ended = json.encode(Order { tries: List.filled(24, 5) })
  for i, pause in [0ms, 150ms, 499ms, 500ms, 501ms, 1s] {
    tab.store(:unsent, "ledger", "\{\"services\":[\{\"orders\":[{ended}]}]}")
    match (i + Int(shover)) % 3 {
      0 => tab.tap("Next service")
      1 => tab.click("Next service")
      else => tab.press_in("Next service", "enter")
    }

    wait(pause)
    shover.shove(tab)
    wait(5s)
    tries = if shover.is_by_pointer and pause <= 500ms { 0 } else { 1 }
    expect standing(tab) == "Service 2, order 1 of 5: {24 - tries} shoves left"
    expect pins(tab).size == tries
  }
}
