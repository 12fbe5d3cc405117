// How the page puts results into words.
import ./fall { Landing }
import ./pusher { as_seconds }
import ./round { Tally }
import ./station { Bread }
import ./strip { Row }

pub fn slice(bread: Bread) -> Text { "{bread.length_cm} cm {bread.name}" }

// What a screen reader says for one track of the strip.
pub fn findings(row: Row) -> Text {
  sentences = row.bands().map(band => {
    last = band.first + band.notches - 1
    "{band.face.label} from {as_seconds(band.first)} to {as_seconds(last)}."
  })

  if sentences.is_empty() { "Nothing is known yet." } else { sentences.join(" ") }
}

pub fn turns(landing: Landing) -> Text {
  halves = landing.half_turns.abs()
  match halves {
    0 => "no turn"
    1 => "½ turn"
    2 => "1 turn"
    else => "{halves / 2}{if halves % 2 == 1 { "½" } else { "" }} turns"
  }
}

pub fn outcome(tally: Tally) -> Text {
  match (tally.up, tally.down) {
    (1, 0) => "Butter side up!"
    (_, 0) => "Every slice saved!"
    (0, 1) => "Butter side down."
    else => "{tally.up} of {tally.up + tally.down} slices saved."
  }
}

test "half turns are written as turns" {
  words = [0, 1, 2, 3, 4].map(half_turns => turns(Landing { half_turns }))
  expect words == ["no turn", "½ turn", "1 turn", "1½ turns", "2 turns"]
}

expect outcome(Tally { up: 1, down: 2 }) == "1 of 3 slices saved."
expect outcome(Tally { up: 3, down: 0 }) == "Every slice saved!"
