// What's saved of a player's work. It has just the holds, since their landings follow from them.
import json { Json }
import ./pusher { Hold }

pub data Entry { tries: List<Hold> = [], fewest_tries: Int? = none }
pub Entry is Json

// The entries are by round number.
pub data Notebook { entries: Map<Int, Entry> = Map() }
pub Notebook is Json

pub fn Notebook.entry(self, number: Int) -> Entry { @entries.get(number) else Entry {} }

pub fn Notebook.has_won(self, number: Int) -> Bool { @entry(number).fewest_tries is not none }

pub fn Notebook.record(edit self, number: Int, hold: Hold, is_win: Bool) {
  claim @entry(number).tries == old @entry(number).tries + [hold]
  claim @has_won(number) == (is_win or old @has_won(number))
  claim every other: Int { other == number or @entry(other) == (old self).entry(other) }

  edit entry = @entries.get_or_insert(number, Entry {})
  entry.tries.push(hold)
  count = entry.tries.size
  if is_win {
    entry.fewest_tries = min(count, entry.fewest_tries else count)
  }
}

test "a round is scored by the try that first won it" {
  var notebook = Notebook {}
  for is_win in [false, false, true, false, true] { notebook.record(1, 40, is_win) }
  expect notebook.entry(1) == Entry { tries: [40, 40, 40, 40, 40], fewest_tries: 3 }
}
