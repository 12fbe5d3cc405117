// How the files in golden/ write down a round or an order.
import ./pusher { full_wind }
import ./round { Round }

// A round's spring, and then for each table, each hold at which its slice's half turns change.
pub fn line(name: Str, round: Round) -> Text {
  var written = "{name}, spring {round.setup.preload}"
  for lane, station in round.setup.stations {
    written.add(" | {station.height_cm} cm {station.bread.name}")
    turns = List.filled_by(full_wind + 1, hold => round.landings(hold)[lane].half_turns)
    for hold, half_turns in turns {
      if hold == 0 or turns[hold - 1] != half_turns { written.add(" {hold}:{half_turns}") }
    }
  }

  written
}
