// What the page tests do as a player.
import json
import test_tabs { BrowserTab, css, open_blank_tab, wait }
import ./course { RoundNumber }
import ./ledger { Ledger }
import ./menu { Place }
import ./notebook { Entry, Notebook }

pub table Phone     | width: Int | height: Int {
  on_its_side       | 844        | 390
  small_on_its_side | 667        | 375
  upright           | 360        | 640
}

// Sound needs a real browser, so most tests mute it and run in the quicker simulated one.
// `notebook` is what an earlier visit saved.
pub fn open_muted(notebook: Notebook? = none, has_touch_screen: Bool = false) -> BrowserTab {
  tab = open_blank_tab()
  if has_touch_screen { tab.add_touch_screen() }
  tab.store(:local, "sound", "false")
  tab.visit("/")
  if notebook is some(saved) { reopen_with(tab, "notebook", json.encode(saved)) }
  tab
}

// A test of the saved form gives its own text. It can only reach this area once the page is open.
pub fn reopen_with(tab: BrowserTab, key: Str, text: Str) {
  tab.store(:unsent, key, text, is_heard: false)
  tab.reload()
}

// A notebook that's open at the one round that has been played.
pub fn notebook_at(number: RoundNumber, entry: Entry) -> Notebook {
  var notebook = Notebook { open_at: number }
  notebook.entries[number] = entry
  notebook
}

// These two save as another tab would. This one may not have heard of that yet.
pub fn save_notebook(tab: BrowserTab, notebook: Notebook, is_heard: Bool = true) {
  tab.store(:unsent, "notebook", json.encode(notebook), is_heard: is_heard)
}

pub fn save_ledger(tab: BrowserTab, ledger: Ledger, is_heard: Bool = true) {
  tab.store(:unsent, "ledger", json.encode(ledger), is_heard: is_heard)
}

// This many services have each run out of shoves in their first order.
pub fn run_out(services: Int) -> Ledger {
  var ledger = Ledger()
  for _ in 0..services {
    ledger.move_on(ledger.place())
    for _ in 0..24 { _ = ledger.record(ledger.place(), 5, false) }
  }

  ledger
}

pub fn choose_round(tab: BrowserTab, number: Int) {
  tab.click(css("[role=tab]:nth-child({number})"))
}

pub fn hold_space(tab: BrowserTab, time: Duration) {
  tab.key_down("space")
  wait(time)
  tab.key_up("space")
}

// Holds, lets go and waits for the slices to land.
pub fn shove(tab: BrowserTab, time: Duration) {
  hold_space(tab, time)
  wait(5s)
}

// Every way to make a try. The pointer's are the ones that a double tap or click can reach.
pub table Shover | is_by_pointer: Bool {
  finger         | true
  mouse          | true
  dial_tap       | true
  dial_click     | true
  space          | false
  enter          | false
  dial_enter     | false
}

// The press lasts for `time`, except that a tap or Enter on the dial's button is over at once.
pub fn Shover.press(self, tab: BrowserTab, time: Duration) {
  dial = css(".dial button")
  match self {
    :finger => {
      tab.finger_down("Hold to wind", 40.0, 30.0)
      wait(time)
      tab.finger_up()
    }
    :mouse | :dial_click => {
      tab.hover(if self == :mouse { "Hold to wind" } else { dial })
      tab.pointer_down()
      wait(time)
      tab.pointer_up()
    }
    :space => hold_space(tab, time)
    :enter => {
      tab.focus("Hold to wind")
      tab.key_down("enter")
      wait(time)
      tab.key_up("enter")
    }
    :dial_tap => tab.tap(dial)
    :dial_enter => tab.press_in(dial, "enter")
  }
}

pub fn outcome(tab: BrowserTab) -> Text { tab.texts(css(".outcome")).join("") }

pub fn pins(tab: BrowserTab) -> List<Text> { tab.texts(css(".pin")) }

// What each pin says of its try, such as "Try 1: 1.20 s".
pub fn tips(tab: BrowserTab) -> List<Text> {
  pins(tab).map(number => tab.name_of(css(".pin", text: number)))
}

// The pats of butter on a set round's tab.
pub fn pats(tab: BrowserTab, number: Int) -> Int {
  tab.count(css(".rounds button:nth-child({number}) .earned"))
}

// The pats on all of the tabs.
pub fn total_pats(tab: BrowserTab) -> Int { tab.count(css(".rounds .earned")) }

// The spring's words, which a round's own spring doesn't have.
pub fn spring(tab: BrowserTab) -> Text { tab.texts(css(".stiffness b")).join("") }

// What's drawn on one track, as each band's face, first notch and width.
pub fn bands(tab: BrowserTab, line: Str) -> List<Text> {
  List.filled_by(tab.count(css("{line} .track rect")), i => {
    band = css("{line} .track rect:nth-of-type({i + 1})")
    face = if tab.count(css("{line} .track rect.up:nth-of-type({i + 1})")) == 1 {
      "up"
    } else {
      "down"
    }

    "{face} {tab.attribute(band, "x") else "?"}+{tab.attribute(band, "width") else "?"}"
  })
}

pub fn open_service() -> BrowserTab {
  tab = open_muted()
  tab.set_frame_rate(4)
  tab.click("Service")
  tab
}

// A hold this short loses every order, and every round with its own spring.
pub const losing_time = 100ms

// Each try cuts short the fall before it, and the last is left falling.
pub fn lose(tab: BrowserTab, times: Int = 1) {
  for _ in 0..times { hold_space(tab, losing_time) }
}

pub fn winning_time(service: Int, order: Int) -> Duration {
  20ms * menu.open(Place { service, order }).window.first + 50ms
}

// Wins this many of a service's orders at the first try, from its first on.
pub fn serve(tab: BrowserTab, service: Int, orders: Int) {
  for order in 1..=orders {
    shove(tab, winning_time(service, order))
    if order < 5 { tab.click("Next order") }
  }
}

// Which order is open, and how many shoves are left.
pub fn standing(tab: BrowserTab) -> Text { tab.texts(css(".briefing h2, .shoves")).join(": ") }
