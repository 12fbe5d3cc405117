import test_tabs { css, wait }
import ./player { choose_round, open_muted, shove }

with test_tabs

test "each slice is drawn at its own size, on top of its own table" {
  tab = open_muted()
  choose_round(tab, 2)

  // The first is 12 cm long and 1.4 cm thick, on a 25 cm table. The second is 7, 0.8 and 65.
  expect tab.attribute(css(".lane-0 .top"), "transform")
    == "matrix(12.00,0.00,-7.20,5.76,-10.00,-26.40)"
  expect tab.attribute(css(".lane-1 .top"), "transform")
    == "matrix(7.00,0.00,-4.20,3.36,-10.00,-65.80)"
}

test "half a wind draws the paddle back 7 cm, and takes the needle halfway" {
  tab = open_muted()
  before = tab.attribute(css(".paddle .front"), "x")?.to_float() else panic("there's no paddle")
  tab.key_down("space")
  wait(1218ms)
  after = tab.attribute(css(".paddle .front"), "x")?.to_float() else panic("there's no paddle")
  expect (before - after).is_near(7.0, 0.001)
  expect tab.attribute(css(".needle"), "style")?.contains("50%") == true
}

test "the portrait shows the face that's on top, and only a win is celebrated" {
  tab = open_muted()
  parts = [".portrait .scorch", ".portrait .butter", ".confetti"]
  shove(tab, 210ms)
  expect parts.map(part => tab.count(css(part)) > 0) == [true, false, false]
  shove(tab, 1210ms)
  expect parts.map(part => tab.count(css(part)) > 0) == [false, true, true]
}

test "each lane draws its own slice with the face that it's counted by" {
  tab = open_muted()
  choose_round(tab, 5)
  shove(tab, 1250ms)
  for lane, is_saved in [true, false, true] {
    for part in [".top .butter", ".portrait .butter", ".stamp-up", ".result-up"] {
      expect tab.count(css(".lane-{lane} {part}")) == if is_saved { 1 } else { 0 }
    }

    for part in [".top .scorch", ".portrait .scorch", ".stamp-down", ".result-down", ".splat"] {
      expect tab.count(css(".lane-{lane} {part}")) == if is_saved { 0 } else { 1 }
    }
  }
}
