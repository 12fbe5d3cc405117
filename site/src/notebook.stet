// What's saved of a player's work. It has just the holds, since their landings follow from them.
import json { Json }
import ./course { RoundNumber, last_round, set_rounds }
import ./pusher { Hold }

pub data Entry { tries: List<Hold> = [], fewest_tries: Int? = none }
pub Entry is Json

// The entries are by round number.
pub data Notebook { entries: Map<Int, Entry> = Map(), open_at: RoundNumber = 1 }
pub Notebook is Json

pub fn Notebook.entry(self, number: Int) -> Entry { @entries.get(number) else Entry {} }

pub fn Notebook.has_won(self, number: Int) -> Bool { @entry(number).fewest_tries is not none }

pub fn Notebook.next_special(self) -> RoundNumber {
  for number in set_rounds + 1..=last_round {
    if not @has_won(number) { return number }
  }

  set_rounds + 1
}

pub fn Notebook.record(edit self, number: Int, hold: Hold, is_win: Bool) {
  claim @entry(number).tries == old @entry(number).tries + [hold]
  claim @has_won(number) == (is_win or old @has_won(number))
  claim every other: Int { other == number or @entry(other) == (old self).entry(other) }

  edit entry = @entries.get_or_insert(number, Entry {})
  entry.tries.push(hold)
  count = entry.tries.size
  if is_win {
    entry.fewest_tries = min(count, entry.fewest_tries else count)
  }
}

pub fn Notebook.wipe_strip(edit self, number: Int) {
  claim @entry(number).tries.is_empty()
  claim every other: Int {
    @entry(other).fewest_tries == (old self).entry(other).fewest_tries
  }

  if edit @entries.get(number) is some(entry) { entry.tries.clear() }
}

pub const tries_for_three_pats = 5
pub const tries_for_two_pats = 10

// A win earns up to three pats of butter.
pub fn Entry.pats(self) -> Int {
  tries = @fewest_tries else return 0
  if tries <= tries_for_three_pats { 3 } else if tries <= tries_for_two_pats { 2 } else { 1 }
}

expect Entry {}.pats() == 0
expect [5, 6, 10, 11].map(tries => Entry { fewest_tries: tries }.pats()) == [3, 2, 2, 1]

test "a round is scored by the try that first won it" {
  var notebook = Notebook {}
  for is_win in [false, false, true, false, true] { notebook.record(1, 40, is_win) }
  expect notebook.entry(1) == Entry { tries: [40, 40, 40, 40, 40], fewest_tries: 3 }
}
