// Practice with a stiffer spring.
import test_tabs { BrowserTab, css, wait }
import ./notebook { Entry }
import ./player {
  bands, choose_round, hold_space, lose, notebook_at, open_muted, outcome, pats, pins, reopen_with,
  save_notebook, shove, spring, standing,
}

with test_tabs

fn open_round(number: Int) -> BrowserTab {
  tab = open_muted()
  tab.set_frame_rate(4)
  choose_round(tab, number)
  tab
}

fn buttons(tab: BrowserTab) -> List<Text> { tab.texts(css(".victory button")) }

fn is_blank(tab: BrowserTab) -> Bool { tab.count(css(".pin, .track rect, .victory, .stamp")) == 0 }

test "a stiffer spring moves the window, its steps add up, and playing again undoes them" {
  tab = open_round(1)
  shove(tab, 1200ms)
  expect spring(tab) == "" and buttons(tab) == ["Play again", "Stiffer spring", "Next round"]
  tab.click("Stiffer spring")
  expect spring(tab) == "Spring +0.20 s" and is_blank(tab)
  shove(tab, 1400ms)
  expect outcome(tab) == "Butter side down. You held for 1.40 s."
  expect tab.name_of(css(".track")) == "Butter down from 1.34 s to 1.46 s."
  shove(tab, 1000ms)
  expect tab.texts(css(".victory h3, .practice"))
    == ["Saved in 2 tries", "Replays are practice. Your score stays at 1."]
  expect bands(tab, ".line") == ["down 0+45", "up 45+18", "down 63+58"] and pats(tab, 1) == 3

  tab.click("Stiffer spring")
  expect spring(tab) == "Spring +0.40 s" and is_blank(tab) and pats(tab, 1) == 3
  shove(tab, 1200ms)
  expect outcome(tab) == "Butter side down. You held for 1.20 s."
  tab.click(css("summary"))
  tab.type("Hold", "40")
  tab.click("Shove at 0.80 s")
  wait(5s)
  expect outcome(tab) == "Butter side up! You held for 0.80 s." and pats(tab, 1) == 3

  tab.click("Play again")
  expect spring(tab) == "" and is_blank(tab)
  shove(tab, 800ms)
  expect outcome(tab) == "Butter side down. You held for 0.80 s."
  shove(tab, 1200ms)
  expect outcome(tab) == "Butter side up! You held for 1.20 s." and pats(tab, 1) == 3
}

test "a round keeps its spring and its tries across other rounds, a reload and a second tab" {
  tab = open_round(5)
  lose(tab, times: 6)
  shove(tab, 1360ms)
  tab.click("Stiffer spring")
  shove(tab, 1360ms)
  expect outcome(tab) == "2 of 3 slices saved. You held for 1.36 s."
  choose_round(tab, 1)
  expect spring(tab) == ""
  choose_round(tab, 5)
  tab.reload()
  for watcher in [tab, open_muted()] {
    expect spring(watcher) == "Spring +0.20 s" and pins(watcher) == ["1"]
    expect watcher.name_of(css(".pin")) == "Try 1: 1.36 s"
  }

  shove(tab, 1160ms)
  expect tab.texts(css(".victory h3, .practice"))
    == ["Saved in 2 tries", "Replays are practice. Your score stays at 7."]
  expect pats(tab, 5) == 2
  tab.click("Next round")
  expect tab.texts(css("h2 span")) == ["Round 6."] and spring(tab) == "" and is_blank(tab)
  choose_round(tab, 5)
  expect spring(tab) == "Spring +0.20 s" and pins(tab) == ["1", "2"]
}

test "no spring gets stiffer than round 8's, and an order's never changes" {
  tab = open_round(6)
  for (time, words) in [(2260ms, "Spring +0.20 s"), (2060ms, "Spring +0.40 s")] {
    shove(tab, time)
    tab.click("Stiffer spring")
    expect spring(tab) == words
  }

  for (number, time) in [(6, 1860ms), (4, 1900ms), (8, 1980ms)] {
    choose_round(tab, number)
    shove(tab, time)
    expect buttons(tab) == ["Play again", "Next round"]
  }

  choose_round(tab, 6)
  tab.click("Service")
  shove(tab, 600ms)
  expect buttons(tab) == ["Next order"] and spring(tab) == ""
}

// Round 3 is won from 0.66 to 0.90 s, so a third step would leave just 0.06 to 0.30 s.
test "a step isn't offered if it would leave no window that a person could hit" {
  tab = open_round(3)
  for time in [780ms, 580ms] {
    shove(tab, time)
    tab.click("Stiffer spring")
  }

  shove(tab, 380ms)
  expect spring(tab) == "Spring +0.40 s" and buttons(tab) == ["Play again", "Next round"]
}

test "holds still run up to 2.40 s, and no further" {
  tab = open_round(1)
  shove(tab, 1200ms)
  tab.click("Stiffer spring")
  shove(tab, 3s)
  expect outcome(tab) == "Butter side down. You held for 2.40 s."
}

// The page from before stiffer springs wrote these two texts.
test "an earlier notebook opens with its own springs, and practice leaves a service alone" {
  notebook = `{"entries":[[2,{"tries":[103],"fewest_tries":1}]],"open_at":2}`
  ledger = `{"services":[{"orders":[{"tries":[5],"is_served":false}]}]}`
  tab = open_muted()
  reopen_with(tab, "notebook", notebook)
  reopen_with(tab, "ledger", ledger)
  expect tab.name_of(css(".pin")) == "Try 1: 2.06 s" and pats(tab, 2) == 3 and spring(tab) == ""
  tab.click("Stiffer spring")
  shove(tab, 1860ms)
  expect outcome(tab) == "Every slice saved! You held for 1.86 s."
  tab.click("Service")
  expect standing(tab) == "Service 1, order 1 of 5: 23 shoves left" and pins(tab) == ["1"]
  expect tab.stored(:unsent, "ledger") == ledger
}

test "a saved spring that can't be offered gives way to the round's own" {
  (number, time) = each((3, 780ms), (8, 1980ms))
  tab = open_muted(notebook: notebook_at(number, Entry { score: 7, spring_steps: 5 }))
  shove(tab, time)
  expect spring(tab) == "" and buttons(tab) == ["Play again", "Next round"]
  expect pats(tab, number) == 2
}

test "a shove's picture and verdict go when another tab changes the spring, mid-fall or after" {
  (pause, button) = (each(500ms, 5s), each("Stiffer spring", "Play again"))
  (tab, other) = (open_round(1), open_round(1))
  shove(tab, 1200ms)
  tab.click("Stiffer spring")

  // Each hold wins with this spring, and would lose with the one that follows.
  hold_space(other, if button == "Play again" { 900ms } else { 1240ms })
  wait(pause)
  tab.click(button)
  for _ in 0..2 {
    expect spring(other) == if button == "Play again" { "" } else { "Spring +0.40 s" }
    expect is_blank(other) and outcome(other).starts_with("Find a hold")
    wait(5s)
  }
}

test "another tab's try, or its spring in another round, leaves a fall alone" {
  (tab, other) = (open_round(1), open_round(1))
  shove(tab, 1200ms)
  tab.click("Stiffer spring")
  choose_round(other, 2)
  shove(other, 2060ms)
  hold_space(tab, 900ms)
  other.click("Stiffer spring")
  choose_round(other, 1)
  lose(other)
  wait(5s)
  expect outcome(tab) == "Butter side up! You held for 0.90 s." and pins(tab) == ["1", "2"]
}

const stiffened_elsewhere = notebook_at(1, Entry { tries: [5], score: 1, spring_steps: 1 })

test "a shove lands by the round's newest spring, even if its tab hasn't heard of that" {
  tab = open_round(1)
  shove(tab, 1200ms)
  tab.key_down("space")
  save_notebook(tab, stiffened_elsewhere, is_heard: false)
  wait(900ms)
  tab.key_up("space")
  expect spring(tab) == "Spring +0.20 s" and pins(tab) == ["1"]
  wait(5s)
  expect outcome(tab) == "Butter side up! You held for 0.90 s."
  expect tab.texts(css(".pin.won")) == ["2"]
}

test "two tabs that both press the button take one step, and lose no try" {
  tab = open_round(1)
  shove(tab, 1200ms)
  save_notebook(tab, stiffened_elsewhere, is_heard: false)
  tab.click("Stiffer spring")
  expect spring(tab) == "Spring +0.20 s" and pins(tab) == ["1"]
}

test "a stiffer spring still works if nothing can be saved" {
  tab = open_round(1)
  shove(tab, 1200ms)
  tab.set_storage_full(true)
  tab.click("Stiffer spring")
  for time in [1400ms, 900ms] { shove(tab, time) }
  expect spring(tab) == "Spring +0.20 s" and tab.texts(css(".victory h3")) == ["Saved in 2 tries"]
}
