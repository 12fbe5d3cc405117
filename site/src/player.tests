// What the page tests do as a player.
import test_tabs { BrowserTab, css, open_blank_tab, wait }
import ./menu { Place }

// Sound needs a real browser, so most tests mute it and run in the quicker simulated one.
// `notebook` is what an earlier visit saved.
pub fn open_muted(notebook: Str? = none, has_touch_screen: Bool = false) -> BrowserTab {
  tab = open_blank_tab()
  if has_touch_screen { tab.add_touch_screen() }
  tab.store(:local, "sound", "false")
  tab.visit("/")
  if notebook is not none {
    // A test can only reach this area once the page is open.
    tab.store(:unsent, "notebook", notebook, is_heard: false)
    tab.reload()
  }

  tab
}

pub fn choose_round(tab: BrowserTab, number: Int) {
  tab.click(css("[role=tab]:nth-child({number})"))
}

pub fn hold_space(tab: BrowserTab, time: Duration) {
  tab.key_down("space")
  wait(time)
  tab.key_up("space")
}

// Holds, lets go and waits for the slices to land.
pub fn shove(tab: BrowserTab, time: Duration) {
  hold_space(tab, time)
  wait(5s)
}

pub fn outcome(tab: BrowserTab) -> Text { tab.texts(css(".outcome")).join("") }

pub fn pins(tab: BrowserTab) -> List<Text> { tab.texts(css(".pin")) }

// The spring's words, which a round's own spring doesn't have.
pub fn spring(tab: BrowserTab) -> Text { tab.texts(css(".stiffness b")).join("") }

// What's drawn on one track, as each band's face, first notch and width.
pub fn bands(tab: BrowserTab, line: Str) -> List<Text> {
  List.filled_by(tab.count(css("{line} .track rect")), i => {
    band = css("{line} .track rect:nth-of-type({i + 1})")
    face = if tab.count(css("{line} .track rect.up:nth-of-type({i + 1})")) == 1 {
      "up"
    } else {
      "down"
    }

    "{face} {tab.attribute(band, "x") else "?"}+{tab.attribute(band, "width") else "?"}"
  })
}

pub fn open_service(notebook: Str? = none) -> BrowserTab {
  tab = open_muted(notebook: notebook)
  tab.set_frame_rate(4)
  tab.click("Service")
  tab
}

// This loses every order.
pub const tap = 100ms

pub fn winning_time(service: Int, order: Int) -> Duration {
  20ms * menu.open(Place { service, order }).window.first + 50ms
}

// Wins this many of a service's orders at the first try, from its first on.
pub fn serve(tab: BrowserTab, service: Int, orders: Int) {
  for order in 1..=orders {
    shove(tab, winning_time(service, order))
    if order < 5 { tab.click("Next order") }
  }
}

// Which order is open, and how many shoves are left.
pub fn standing(tab: BrowserTab) -> Text { tab.texts(css(".briefing h2, .shoves")).join(": ") }
