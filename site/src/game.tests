import random
import test_tabs { BrowserTab, css }
import ./player { choose_round, open_muted, pins }

with test_tabs

// With only three rounds, the two tabs often meet in one.
table Choice | winning_ms: Int {
  first      | 1200
  second     | 2060
  third      | 780
}

const losing_ms = 100

type Move = lose | lose_five_times | win | win_and_play_again | choose | reload

// One round, as a player would write it down. `games` has how many tries each win took.
data Sheet { tries_ms: List<Int> = [], games: List<Int> = [] }

fn Sheet.play(edit self, tab: BrowserTab, held_ms: Int) {
  player.shove(tab, Duration.from_ms(held_ms))
  if held_ms != losing_ms and not @tries_ms.has(held_ms) { @games.push(@tries_ms.size + 1) }
  @tries_ms.push(held_ms)
}

fn expect_shown(tab: BrowserTab, open: Choice, sheets: [Sheet]) {
  sheet = sheets[Int(open)]
  expect tab.texts(css("h2 span")) == ["Round {Int(open) + 1}."]
  expect pins(tab).size == sheet.tries_ms.size
  for i, held_ms in sheet.tries_ms {
    expect tab.attribute(css(".pin", text: "{i + 1}"), "data-tip")
      == "Try {i + 1}: {(F64(held_ms) / 1000.0).to_fixed(2)} s"
  }

  if sheet.tries_ms.find(open.winning_ms) is some(misses) and sheet.games.first() is some(score) {
    expect tab.texts(css(".victory h3")) == ["Saved in {(misses + 1).with_noun("try", "tries")}"]
    expect tab.has_text(css(".victory p"), "Replays are practice. Your score stays at {score}.")
      == (score != misses + 1)
  } else {
    expect tab.count(css(".victory")) == 0
  }

  for i, scored in sheets {
    pats = [5, 10, Int.max_value()].count(
      limit => scored.games.first() is some(taken) and taken <= limit
    )
    expect tab.count(css(".rounds button:nth-child({i + 1}) .earned")) == pats
  }
}

// A page is slow to open, and a score needs several games. So there are a few long sessions.
test "two tabs keep the tries and the scores that a player would on paper" {
  set_time_limit(180s)
  var rng = random.new(each(1, 2, 3, 4))
  tabs = [open_muted(), open_muted()]
  for tab in tabs { tab.set_frame_rate(1) }
  var sheets = List.filled(3, Sheet {}), opened = [Choice.first; 2], last_chosen = Choice.first
  for _ in 0..25 {
    seat = rng.below(2)
    (tab, open) = (tabs[seat], opened[seat])
    edit sheet = sheets[Int(open)]
    match Move.all[rng.below(Move.all.size)] {
      :lose => sheet.play(tab, losing_ms)
      :lose_five_times => for _ in 0..5 { sheet.play(tab, losing_ms) }
      :win => sheet.play(tab, open.winning_ms)
      :win_and_play_again => {
        sheet.play(tab, open.winning_ms)
        tab.click("Play again")
        sheet.tries_ms.clear()
      }
      :choose => {
        chosen = Choice.all[(Int(open) + 1 + rng.below(2)) % 3]
        choose_round(tab, Int(chosen) + 1)
        opened[seat] = chosen
        last_chosen = chosen
      }
      :reload => {
        tab.reload()
        opened[seat] = last_chosen
      }
    }

    for i, watcher in tabs { expect_shown(watcher, opened[i], sheets) }
  }
}

test "a notebook from an earlier version of the page is carried on, just once" {
  tab = open_muted()
  earlier = `{"entries":[[1,{"tries":[5]}],[2,{"tries":[5,100],"fewest_tries":2}]],"open_at":2}`
  tab.store(:local, "notebook", earlier, is_heard: false)
  tab.reload()
  expect tab.texts(css("h2 span")) == ["Round 2."] and pins(tab) == ["1", "2"]
  tab.click("Play again")
  tab.reload()
  expect pins(tab) == [] and tab.count(css(".rounds button:nth-child(2) .earned")) == 3
  choose_round(tab, 1)
  expect pins(tab) == ["1"]

  // It's still there if the page is rolled back.
  expect tab.stored(:local, "notebook") == earlier
}
