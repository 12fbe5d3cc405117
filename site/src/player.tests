// What the page tests do as a player.
import test_tabs { BrowserTab, css, wait }

pub fn hold_space(tab: BrowserTab, time: Duration) {
  tab.key_down("space")
  wait(time)
  tab.key_up("space")
}

// Holds, lets go and waits for the slices to land.
pub fn shove(tab: BrowserTab, time: Duration) {
  hold_space(tab, time)
  wait(5s)
}

pub fn outcome(tab: BrowserTab) -> Text { tab.texts(css(".outcome")).join("") }
