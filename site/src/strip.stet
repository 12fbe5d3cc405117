// What the strip reveals of a round. A try shows the holds just around it, and the whole gap to
// another try if the slice lands the same way all along it. A win shows everything.
import ./fall { Face, Landing }
import ./pusher { Hold, full_wind }
import ./round { Round }

// How many notches a try reveals on each side.
const halo = 3

// For each hold, the face that's shown there, if any is.
pub data Row { cells: List<Face?> }

// A run of cells that show the same face.
pub data Band { first: Int, notches: Int, face: Face }

// There's a row for each table, in the tables' order.
pub fn rows(round: Round, tries: [Hold]) -> List<Row> {
  claim result.size == round.setup.stations.size
  claim every row in result { row.cells.size == full_wind + 1 }

  // Every try is recorded, and nothing that's shown is false.
  claim every i, row in result {
    every hold in 0..=full_wind {
      if tries.has(hold) or row.cells[hold] is not none {
        row.cells[hold] == round.landings(hold)[i].face()
      }
    }
  }

  is_won = tries.any(hold => round.is_won_by(hold))
  List.filled_by(round.setup.stations.size, i => {
    develop(List.filled_by(full_wind + 1, hold => round.landings(hold)[i]), tries, is_won)
  })
}

fn develop(landings: [Landing], tries: [Hold], is_won: Bool) -> Row {
  cells: List<Face?> = List.filled_by(landings.size, hold => {
    is_near = tries.any(tried => (tried - hold).abs() <= halo)
    if is_won or is_near or is_bridged(landings, tries, hold) {
      some(landings[hold].face())
    } else {
      none
    }
  })

  Row { cells }
}

fn is_bridged(landings: [Landing], tries: [Hold], hold: Int) -> Bool {
  before = tries.filter(tried => tried <= hold).max() else return false
  after = tries.filter(tried => tried >= hold).min() else return false
  landings[before..=after].all(landing => landing == landings[hold])
}

// The row for all the tables together. One lost slice rules a hold out.
pub fn combined(table_rows: [Row]) -> Row {
  require table_rows.all(row => row.cells.size == full_wind + 1)
  claim result.cells.size == full_wind + 1
  claim every hold, cell in result.cells {
    (cell == :down) == (any row in table_rows { row.cells[hold] == :down })
      and (cell == :up) == (every row in table_rows { row.cells[hold] == :up })
  }

  Row { cells: List.filled_by(full_wind + 1, hold => verdict(table_rows, hold)) }
}

fn verdict(table_rows: [Row], hold: Int) -> Face? {
  if table_rows.any(row => row.cells[hold] == :down) { return :down }
  if table_rows.all(row => row.cells[hold] == :up) { return :up }
  none
}

pub fn Row.bands(self) -> List<Band> {
  var bands = List<Band>()
  for hold, cell in @cells {
    face = cell else continue
    if hold > 0 and @cells[hold - 1] == face {
      bands[bands.size - 1].notches += 1
    } else {
      bands.push(Band { first: hold, notches: 1, face })
    }
  }

  bands
}
