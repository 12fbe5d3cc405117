// Winning rounds, their scores, and moving between them.
import test_tabs { BrowserTab, css, wait }
import ./course
import ./notebook { Entry, Notebook }
import ./player {
  bands, choose_round, hold_space, lose, notebook_at, open_muted, outcome, pats, pins, reopen_with,
  shove, total_pats,
}

with test_tabs

// The victory panel's heading, its pats and its words.
fn victory(tab: BrowserTab) -> (Text, Int, Text) {
  words = tab.texts(css(".victory p")).join("")
  (tab.texts(css(".victory h3")).join(""), tab.count(css(".victory .earned")), words)
}

test "a win is scored, leads to the next round, and outlasts a reload" {
  tab = open_muted()
  lose(tab, times: 5)
  wait(5s)
  expect not tab.is_visible("Next round")
  shove(tab, 1210ms)
  expect tab.texts(css(".victory h3, .victory p"))
    == ["Saved in 6 tries", "The widest window is 0.36 s."]
  expect tab.count(css(".victory .earned")) == 2
  tab.click("Next round")
  tab.reload()
  expect tab.texts(css("h2")) == ["Round 2. Table for two"] and pins(tab) == []
  expect total_pats(tab) == 2
  expect pats(tab, 1) == 2
  choose_round(tab, 1)
  expect pins(tab).size == 6
}

test "the victory panel gets out of the way of a wind and a fall" {
  tab = open_muted()
  shove(tab, 1210ms)
  tab.focus("Next round")
  tab.key_down("space")
  expect tab.count(css(".victory")) == 0
  tab.key_up("space")
  expect tab.count(css(".victory")) == 0
  wait(5s)
  expect tab.count(css(".victory")) == 1 and pins(tab) == ["1", "2"]
}

test "playing again wipes the strip, and keeps the score" {
  tab = open_muted()
  shove(tab, 1210ms)
  shove(tab, 100ms)
  expect tab.texts(css(".victory h3")) == ["Saved in 1 try"]
  tab.click("Play again")
  expect pins(tab) == [] and bands(tab, ".line") == []
  shove(tab, 100ms)
  shove(tab, 1210ms)
  expect tab.texts(css(".victory p"))
    == ["The widest window is 0.36 s. Replays are practice. Your score stays at 1."]
}

test "playing again wipes the open round's strip, and no other" {
  tab = open_muted()
  for (round, time) in [(1, 1250ms), (3, 790ms), (2, 2070ms)] {
    choose_round(tab, round)
    shove(tab, time)
  }

  tab.click("Play again")
  tab.reload()
  for (round, count) in [(1, 1), (2, 0), (3, 1)] {
    choose_round(tab, round)
    expect pins(tab).size == count
  }

  expect total_pats(tab) == 9
}

test "a better replay is only practice" {
  tab = open_muted()
  tab.set_frame_rate(4)
  choose_round(tab, 2)
  for _ in 0..11 { shove(tab, 100ms) }
  shove(tab, 2060ms)
  expect victory(tab) == ("Saved in 12 tries", 1, "The widest window is 0.34 s.")
  tab.click("Play again")
  shove(tab, 2060ms)
  expect victory(tab)
    == (
      "Saved in 1 try",
      1,
      "The widest window is 0.34 s. Replays are practice. Your score stays at 12.",
    )
  tab.reload()
  expect pats(tab, 2) == 1
}

test "a worse replay is only practice, and one that equals the score doesn't say so" {
  tab = open_muted()
  tab.set_frame_rate(4)
  choose_round(tab, 3)
  shove(tab, 780ms)
  first_win = victory(tab)
  expect first_win == ("Saved in 1 try", 3, "The widest window is 0.26 s.")
  tab.click("Play again")
  for time in [100ms, 780ms] { shove(tab, time) }
  expect victory(tab)
    == (
      "Saved in 2 tries",
      3,
      "The widest window is 0.26 s. Replays are practice. Your score stays at 1.",
    )
  tab.click("Play again")
  shove(tab, 780ms)
  expect victory(tab) == first_win
}

test "a best score from an earlier version of the page stands" {
  tab = open_muted()
  reopen_with(tab, "notebook", `{"entries":[[2,{"tries":[],"fewest_tries":7}]],"open_at":2}`)
  expect total_pats(tab) == 2
  shove(tab, 2060ms)
  expect victory(tab)
    == (
      "Saved in 1 try",
      2,
      "The widest window is 0.34 s. Replays are practice. Your score stays at 7.",
    )
  tab.reload()
  expect total_pats(tab) == 2 and tab.count(css(".victory .earned")) == 2
}

test "with several tables, each slice is counted once, on its own track" {
  tab = open_muted()
  choose_round(tab, 5)
  expect tab.texts(css(".height")) == ["135 cm", "115 cm", "70 cm"]
  expect tab.texts(css(".lane-1 .name")) == ["115 cm table · 18 cm doorstop"]
  shove(tab, 1250ms)
  expect tab.texts(css(".result")) == ["1 turn, up", "½ turn, down", "1 turn, up"]
  expect outcome(tab) == "2 of 3 slices saved. You held for 1.24 s."
  expect tab.count(css(".lane-1 .stamp-down")) == 1 and tab.count(css(".stamp-up")) == 2
  expect bands(tab, ".lane-0") == ["up 59+7"]
  expect bands(tab, ".together") == ["down 59+6", "up 65+1"]
  expect not tab.is_visible("Next round")
  shove(tab, 1310ms)
  expect outcome(tab) == "Every slice saved! You held for 1.30 s."
}

test "changing rounds drops a wind, and leaves a falling try with its own round" {
  tab = open_muted()
  choose_round(tab, 8)
  hold_space(tab, 500ms)
  wait(400ms)
  choose_round(tab, 2)
  expect tab.count(css(".slice")) == 2
  tab.key_down("space")
  choose_round(tab, 1)
  tab.key_up("space")
  wait(5s)
  for (round, count) in [(1, 0), (2, 0), (8, 1)] {
    choose_round(tab, round)
    expect pins(tab).size == count
  }
}

test "each set round can be won on the page" {
  tab = open_muted()
  tab.set_frame_rate(4)
  for i, time in [1250ms, 2070ms, 790ms, 1910ms, 1370ms, 2270ms, 830ms, 1990ms] {
    choose_round(tab, i + 1)
    shove(tab, time)
  }

  expect total_pats(tab) == 24
}

test "the chef's hat opens the first special that hasn't been won" {
  tab = open_muted()
  tab.click("Chef’s specials")
  expect tab.texts(css("h2")) == ["Round 9. Chef’s special"]
  shove(tab, 20ms * course.open(9).window.first + 10ms)
  expect tab.texts(css(".victory h3")) == ["Saved in 1 try"]
  choose_round(tab, 1)
  tab.click("Chef’s specials")
  expect tab.texts(css("h2")) == ["Round 10. Chef’s special"]
}

test "while a special is open, the chef's hat keeps that one" {
  tab = open_muted()
  tab.set_frame_rate(4)
  tab.click("Chef’s specials")
  for time in [940ms, 700ms] {
    shove(tab, time)
    tab.click("Next round")
  }

  for _ in 0..2 { tab.click("Previous special") }
  tab.click("Chef’s specials")
  expect tab.texts(css("h2 span")) == ["Round 9."]
  choose_round(tab, 1)
  tab.click("Chef’s specials")
  expect tab.texts(css("h2 span")) == ["Round 11."]
}

test "a special that's been won can be opened again" {
  tab = open_muted()
  tab.click("Chef’s specials")
  shove(tab, 1000ms)
  tab.click("Next round")
  tab.click("Previous special")
  expect tab.texts(css("h2 span")) == ["Round 9."] and pins(tab) == ["1"]
}

test "every special that's been played can be reached with its tries and score, and no later one" {
  set_time_limit(120s)
  (wins, is_replaying) = (each(0, 1, 3), each(false, true))
  var notebook = Notebook {}
  for number in 9..9 + wins {
    for _ in 0..(number - 9) * 5 { notebook.record(number, 0, false) }
    notebook.record(number, course.open(number).window.first, true)
    if is_replaying {
      notebook.wipe_strip(number)
      for _ in 9..number { notebook.record(number, 0, false) }
    }
  }

  notebook.record(9 + wins, 0, false)
  tab = open_muted(notebook: notebook)
  tab.click("Chef’s specials")
  var number = 9 + wins

  // The last press each way is one too many, and goes nowhere.
  for (button, step) in [("Previous special", -1), ("Next special", 1)] {
    for _ in 0..=wins {
      tab.press_in(button, "enter")
      number = (number + step).clamp(9, 9 + wins)
      expect tab.texts(css("h2 span")) == ["Round {number}."]
      expect pins(tab).size == notebook.entry(number).tries.size
      expect tab.count(css(".briefing .earned")) == notebook.entry(number).pats()
    }
  }
}

test "the last special leads nowhere, even once it's won" {
  tab = open_muted(notebook: Notebook { open_at: 100 })
  shove(tab, 20ms * course.open(100).window.first)
  expect tab.texts(css(".victory button")) == ["Play again", "Stiffer spring"]
  tab.press_in("Next special", "enter")
  expect tab.texts(css("h2 span")) == ["Round 100."]
}

test "a special's saved tries show what they did on the visit that made them" {
  tab = open_muted(notebook: notebook_at(10, Entry { tries: [20, 45], score: 2 }))
  expect tab.texts(css(".name"))
    == ["135 cm table · 7 cm melba", "100 cm table · 15 cm rye", "60 cm table · 9 cm brioche"]
  expect tab.texts(css(".pin.won")) == ["2"]
  expect tab.texts(css(".victory h3")) == ["Saved in 2 tries"]
  expect bands(tab, ".together") == ["down 0+35", "up 35+2", "down 37+4", "up 41+12", "down 53+68"]
}
