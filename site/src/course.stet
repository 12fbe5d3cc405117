// The rounds in the order that they're played. These are only proposals, for `offer` to judge.
import ./round { Round, Setup, laid, offer }
import ./specials

data Plan { title: Text, remark: Text, setup: Setup }

// Tables go from the lowest to the highest.
const plans: List<Plan> = [
  Plan {
    title: "The kitchen table",
    remark: "Toast likes to make half a turn on its way down. Can you coax it into a whole one?",
    setup: laid(0, [(70, :sandwich)]),
  },
  Plan {
    title: "Table for two",
    remark: "One shove, two tables. A slice with no time to turn is safe too.",
    setup: laid(80, [(25, :sandwich), (65, :melba)]),
  },
  Plan {
    title: "Little and large",
    remark: "Small slices spin quickly, and large ones take their time. Find where they agree.",
    setup: laid(0, [(50, :melba), (105, :rye)]),
  },
  Plan {
    title: "The three bears",
    remark: "Not too soft, and not too hard. Watch for a lucky cartwheel.",
    setup: laid(120, [(35, :sandwich), (65, :rye), (110, :doorstop)]),
  },
  Plan {
    title: "High tea",
    remark: "From up here, a slice can turn too far.",
    setup: laid(0, [(70, :sandwich), (115, :doorstop), (135, :melba)]),
  },
  Plan {
    title: "Brunch",
    remark: "There are four tables to please, and one lost slice spoils it for everyone.",
    setup: laid(100, [(35, :sandwich), (50, :doorstop), (65, :rye), (100, :brioche)]),
  },
  Plan {
    title: "The buffet",
    remark: "Space your first tries well apart, and let the strip fill in the gaps.",
    setup: laid(0, [(50, :melba), (85, :sandwich), (105, :brioche), (130, :doorstop)]),
  },
  Plan {
    title: "The full breakfast",
    remark: "Five tables, five loaves, and about an eighth of a second to spare.",
    setup: laid(120, [
      (30, :brioche), (50, :rye), (70, :doorstop), (110, :sandwich), (135, :melba),
    ]),
  },
]

pub const set_rounds = 8

// The specials stop here, so that a test can open every one.
pub const last_round = 100

pub type RoundNumber = Int where 1 <= it <= last_round

pub fn title(number: RoundNumber) -> Text { plans.get(number - 1)?.title else "Chef’s special" }

pub fn remark(number: RoundNumber) -> Text {
  plans.get(number - 1)?.remark else "The chef made this one up, and trial runs say it can be done."
}

pub fn open(number: RoundNumber) -> Round {
  found = if number <= set_rounds {
    offer(plans[number - 1].setup)
  } else {
    specials.invent(number)
  }

  found else panic("a round failed its trial runs")
}
