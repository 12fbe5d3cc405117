import random
import test_tabs { BrowserTab, css }
import ./player { choose_round, open_muted, pats, pins, spring }

with test_tabs

// With only three rounds, the two tabs often meet in one. Round 2's spring can be stiffened
// as far as round 8's, and the others' until their windows are nearly out of reach.
table Choice | winning_ms: Int | most_extra_ms: Int {
  first      | 1200            | 1000
  second     | 2060            | 800
  third      | 780             | 400
}

// This loses with every one of those springs.
const losing_ms = 60

type Move = lose | lose_five_times | win | win_and_play_again | win_and_stiffen | choose | reload

// One round, as a player would write it down. `games` has how many tries each win took.
data Sheet { tries_ms: List<Int> = [], games: List<Int> = [], extra_ms: Int = 0 }

fn Sheet.play(edit self, tab: BrowserTab, held_ms: Int) {
  player.shove(tab, Duration.from_ms(held_ms))
  if held_ms != losing_ms and not @tries_ms.has(held_ms) { @games.push(@tries_ms.size + 1) }
  @tries_ms.push(held_ms)
}

fn seconds(ms: Int) -> Text { "{(F64(ms) / 1000.0).to_fixed(2)} s" }

fn expect_shown(tab: BrowserTab, open: Choice, sheets: [Sheet]) {
  sheet = sheets[Int(open)]
  expect tab.texts(css("h2 span")) == ["Round {Int(open) + 1}."]
  expect spring(tab) == if sheet.extra_ms == 0 { "" } else { "Spring +{seconds(sheet.extra_ms)}" }
  expect pins(tab).size == sheet.tries_ms.size
  for i, held_ms in sheet.tries_ms {
    expect tab.attribute(css(".pin", text: "{i + 1}"), "data-tip")
      == "Try {i + 1}: {seconds(held_ms)}"
  }

  first_win = sheet.tries_ms.find(open.winning_ms - sheet.extra_ms)
  if first_win is some(misses) and sheet.games.first() is some(score) {
    expect tab.is_visible("Stiffer spring") == (sheet.extra_ms < open.most_extra_ms)
    expect tab.texts(css(".victory h3")) == ["Saved in {(misses + 1).with_noun("try", "tries")}"]
    expect tab.has_text(css(".victory p"), "Replays are practice. Your score stays at {score}.")
      == (score != misses + 1)
  } else {
    expect tab.count(css(".victory")) == 0
  }

  for i, scored in sheets {
    earned = [5, 10, Int.max_value()].count(
      limit => scored.games.first() is some(taken) and taken <= limit
    )
    expect pats(tab, i + 1) == earned
  }
}

// A page is slow to open, and a score needs several games. So there are a few long sessions.
test "two tabs keep the tries, the springs and the scores that a player would on paper" {
  set_time_limit(180s)
  var rng = random.new(each(1, 2, 3, 4))
  tabs = [open_muted(), open_muted()]
  for tab in tabs { tab.set_frame_rate(1) }
  var sheets = List.filled(3, Sheet {}), opened = [Choice.first; 2], last_chosen = Choice.first
  for _ in 0..30 {
    seat = rng.below(2)
    (tab, open) = (tabs[seat], opened[seat])
    edit sheet = sheets[Int(open)]
    match Move.all[rng.below(Move.all.size)] {
      :lose => sheet.play(tab, losing_ms)
      :lose_five_times => for _ in 0..5 { sheet.play(tab, losing_ms) }
      :win => sheet.play(tab, open.winning_ms - sheet.extra_ms)
      :win_and_play_again => {
        sheet.play(tab, open.winning_ms - sheet.extra_ms)
        tab.click("Play again")
        sheet.tries_ms.clear()
        sheet.extra_ms = 0
      }
      :win_and_stiffen => {
        sheet.play(tab, open.winning_ms - sheet.extra_ms)
        if sheet.extra_ms < open.most_extra_ms {
          tab.click("Stiffer spring")
          sheet.tries_ms.clear()
          sheet.extra_ms += 200
        }
      }
      :choose => {
        chosen = Choice.all[(Int(open) + 1 + rng.below(2)) % 3]
        choose_round(tab, Int(chosen) + 1)
        opened[seat] = chosen
        last_chosen = chosen
      }
      :reload => {
        tab.reload()
        opened[seat] = last_chosen
      }
    }

    for i, watcher in tabs { expect_shown(watcher, opened[i], sheets) }
  }
}

test "a notebook from an earlier version of the page is carried on, just once" {
  tab = open_muted()
  earlier = `{"entries":[[1,{"tries":[5]}],[2,{"tries":[5,100],"fewest_tries":2}]],"open_at":2}`
  tab.store(:local, "notebook", earlier, is_heard: false)
  tab.reload()
  expect tab.texts(css("h2 span")) == ["Round 2."] and pins(tab) == ["1", "2"]
  tab.click("Play again")
  tab.reload()
  expect pins(tab) == [] and pats(tab, 2) == 3
  choose_round(tab, 1)
  expect pins(tab) == ["1"]

  // It's still there if the page is rolled back.
  expect tab.stored(:local, "notebook") == earlier
}
