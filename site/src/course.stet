// The rounds in the order that they're played. These are only proposals, for `offer` to judge.
import ./round { Round, Setup, offer }
import ./pusher { Preload }
import ./station { Bread, Height, Station }

data Plan { title: Text, setup: Setup }

fn plan(title: Str, preload: Preload, tables: [(Height, Bread)]) -> Plan {
  stations = tables.map(((height_cm, bread)) => Station { height_cm, bread })
  Plan { title, setup: Setup { preload, stations } }
}

// Tables go from the lowest to the highest.
const plans: List<Plan> = [
  plan("The kitchen table", 0, [(70, :sandwich)]),
  plan("Table for two", 80, [(25, :sandwich), (65, :melba)]),
  plan("Little and large", 0, [(50, :melba), (105, :rye)]),
  plan("The three bears", 120, [(35, :sandwich), (65, :rye), (110, :doorstop)]),
  plan("High tea", 0, [(70, :sandwich), (115, :doorstop), (135, :melba)]),
  plan("Brunch", 100, [(35, :sandwich), (50, :doorstop), (65, :rye), (100, :brioche)]),
  plan("The buffet", 0, [(50, :melba), (85, :sandwich), (105, :brioche), (130, :doorstop)]),
  plan("The full breakfast", 120, [
    (30, :brioche), (50, :rye), (70, :doorstop), (110, :sandwich), (135, :melba),
  ]),
]

pub const set_rounds = 8

pub type RoundNumber = Int where 1 <= it <= set_rounds

pub fn title(number: RoundNumber) -> Text { plans[number - 1].title }

pub fn open(number: RoundNumber) -> Round {
  offer(plans[number - 1].setup) else panic("a set round failed its trial runs")
}
