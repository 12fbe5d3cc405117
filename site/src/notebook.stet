// What's saved of a player's work. It has just the holds, since their landings follow from them.
import json { Json }
import ./course { RoundNumber, last_round, set_rounds }
import ./pusher { Hold, Steps }

// The score is how many tries the round's first win took. An earlier version of the page kept the
// best win's, and saved notebooks still have it under that version's name.
// The tries were all made with a spring that's `spring_steps` stiffer than the round's own.
pub data Entry { tries: List<Hold> = [], score: Int? = none, spring_steps: Steps = 0 }
pub Entry is Json { score as "fewest_tries" }

// The entries are by round number.
pub data Notebook { entries: Map<Int, Entry> = Map(), open_at: RoundNumber = 1 }
pub Notebook is Json

pub fn Notebook.entry(self, number: Int) -> Entry { @entries.get(number) else Entry {} }

pub fn Notebook.has_won(self, number: Int) -> Bool { @entry(number).score is not none }

pub fn Notebook.next_special(self) -> RoundNumber {
  // It's the first special that hasn't been won. Once they all have, it's the first of all.
  claim result > set_rounds and every number in set_rounds + 1..result { @has_won(number) }
  claim if @has_won(result) {
    result == set_rounds + 1 and every number in set_rounds + 1..=last_round { @has_won(number) }
  }

  for number in set_rounds + 1..=last_round {
    if not @has_won(number) { return number }
  }

  set_rounds + 1
}

pub fn Notebook.record(edit self, number: Int, hold: Hold, is_win: Bool) {
  claim @entry(number).tries == old @entry(number).tries + [hold]
  claim @entry(number).spring_steps == old @entry(number).spring_steps
  claim @has_won(number) == (is_win or old @has_won(number))
  claim every other: Int { other == number or @entry(other) == (old self).entry(other) }
  claim @open_at == old @open_at

  // The score changes just when a win is the round's first.
  claim if is_win and not old @has_won(number) {
    @entry(number).score == @entry(number).tries.size
  } else {
    @entry(number).score == old @entry(number).score
  }

  // No try, in any round, changes what a round that's been won is worth.
  claim every won: Int {
    if (old self).has_won(won) { @entry(won).pats() == (old self).entry(won).pats() }
  }

  edit entry = @entries.get_or_insert(number, Entry {})
  entry.tries.push(hold)
  if is_win and entry.score is none { entry.score = entry.tries.size }
}

// This also goes back to the round's own spring.
pub fn Notebook.wipe_strip(edit self, number: Int) {
  claim @entry(number).tries.is_empty() and @entry(number).spring_steps == 0
  claim every other: Int { @entry(other).score == (old self).entry(other).score }

  claim every other: Int { other == number or @entry(other) == (old self).entry(other) }
  claim @open_at == old @open_at

  if edit @entries.get(number) is some(entry) {
    entry.tries.clear()
    entry.spring_steps = 0
  }
}

// The caller names the step that it has run trials of, so two tabs that both take it take it once.
pub fn Notebook.stiffen(edit self, number: Int, steps: Steps) {
  spec before = old @entry(number)
  claim @entry(number)
    == if old @has_won(number) and steps == before.spring_steps + 1 {
      Entry { tries: [], score: before.score, spring_steps: steps }
    } else {
      before
    }

  claim every other: Int { other == number or @entry(other) == (old self).entry(other) }
  claim @open_at == old @open_at

  if not @has_won(number) or steps != @entry(number).spring_steps + 1 { return }
  edit entry = @entries.get_or_insert(number, Entry {})
  entry.tries.clear()
  entry.spring_steps = steps
}

pub const tries_for_three_pats = 5
pub const tries_for_two_pats = 10

// A win earns up to three pats of butter.
pub fn Entry.pats(self) -> Int {
  claim 0 <= result <= 3 and (result == 0) == (@score is none)
  claim if @score is some(score) {
    (result == 3) == (score <= 5) and (result >= 2) == (score <= 10)
  }

  tries = @score else return 0
  if tries <= tries_for_three_pats { 3 } else if tries <= tries_for_two_pats { 2 } else { 1 }
}

expect Entry {}.pats() == 0
expect [5, 6, 10, 11].map(tries => Entry { score: tries }.pats()) == [3, 2, 2, 1]

test "a round is scored by the try that first won it" {
  var notebook = Notebook {}
  for is_win in [false, false, true, false, true] { notebook.record(1, 40, is_win) }
  expect notebook.entry(1) == Entry { tries: [40, 40, 40, 40, 40], score: 3 }
}

test "later games leave the score alone, whether they take more tries or fewer" {
  var notebook = Notebook {}
  for taken in [7, 9, 2, 2, 3, 1] {
    for count in 1..=taken { notebook.record(3, 40, count == taken) }
    notebook.wipe_strip(3)
    expect notebook.entry(3) == Entry { score: 7 }
  }
}

test "a spring is stiffened only after a win, and each step is taken once" {
  var notebook = Notebook {}
  notebook.record(1, 5, false)
  notebook.stiffen(1, 1)
  expect notebook.entry(1) == Entry { tries: [5] }
  notebook.record(1, 60, true)
  notebook.stiffen(1, 1)
  notebook.record(1, 50, true)
  for steps in [1, 3] { notebook.stiffen(1, steps) }
  expect notebook.entry(1) == Entry { tries: [50], score: 2, spring_steps: 1 }
  notebook.wipe_strip(1)
  expect notebook.entry(1) == Entry { score: 2 }
}
