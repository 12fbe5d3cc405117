// What the strip reveals of a round. A try shows the holds just around it, and the whole gap to
// another try if the slice lands the same way all along it. A win shows everything, and so does
// running out of shoves.
import ./fall { Face, Landing }
import ./pusher { Hold, full_wind, notch_ms }
import ./round { Round }

// How many notches a try reveals on each side.
const halo = 3

// For each hold, the face that's shown there, if any is.
pub data Row { cells: List<Face?> }

// A run of cells that show the same face.
pub data Band { first: Int, notches: Int, face: Face }

// There's a row for each table, in the tables' order.
pub fn rows(round: Round, tries: [Hold], has_run_out: Bool = false) -> List<Row> {
  claim result.size == round.setup.stations.size
  claim every row in result { row.cells.size == full_wind + 1 }

  // Every try is recorded, and nothing that's shown is false.
  claim every i, row in result {
    every hold in 0..=full_wind {
      if tries.has(hold) or row.cells[hold] is not none {
        row.cells[hold] == round.landings(hold)[i].face()
      }
    }
  }

  // It shows all that the tries have earned, and no more.
  claim every i, row in result {
    every hold in 0..=full_wind {
      (row.cells[hold] is not none) == (has_run_out or is_earned(round, tries, i, hold))
    }
  }

  is_whole = has_run_out or tries.any(hold => round.is_won_by(hold))
  List.filled_by(round.setup.stations.size, i => {
    develop(List.filled_by(full_wind + 1, hold => round.landings(hold)[i]), tries, is_whole)
  })
}

// A hold is earned by a win, by a try within 60 ms of it, or by a try on each side of it, if that
// lane's slice turns the same amount all the way from one to the other.
spec fn is_earned(round: Round, tries: [Hold], lane: Int, hold: Hold) -> Bool {
  require 0 <= lane < round.setup.stations.size

  (any tried in tries { round.is_won_by(tried) })
    or (any tried in tries { (tried - hold).abs() * notch_ms <= 60 })
    or any shorter in tries {
      any longer in tries {
        shorter <= hold <= longer and every between in shorter..=longer {
          round.landings(between)[lane] == round.landings(hold)[lane]
        }
      }
    }
}

pub proof fn another_try_hides_nothing(round: Round, tries: [Hold], more: [Hold]) {
  require every tried in tries { more.has(tried) }
  claim every i, row in rows(round, tries) {
    every hold, cell in row.cells { cell is none or rows(round, more)[i].cells[hold] == cell }
  }
}

fn develop(landings: [Landing], tries: [Hold], is_whole: Bool) -> Row {
  proved require landings.size == full_wind + 1

  cells: List<Face?> = List.filled_by(landings.size, hold => {
    is_near = tries.any(tried => (tried - hold).abs() <= halo)
    if is_whole or is_near or is_bridged(landings, tries, hold) {
      some(landings[hold].face())
    } else {
      none
    }
  })

  Row { cells }
}

fn is_bridged(landings: [Landing], tries: [Hold], hold: Int) -> Bool {
  proved require landings.size == full_wind + 1

  // If any two tries bridge the hold, the nearest two do.
  claim result == any shorter in tries {
    any longer in tries {
      shorter <= hold <= longer
        and every between in shorter..=longer { landings[between] == landings[hold] }
    }
  }

  before = tries.filter(tried => tried <= hold).max() else return false
  after = tries.filter(tried => tried >= hold).min() else return false
  landings[before..=after].all(landing => landing == landings[hold])
}

// The row for all the tables together. One lost slice rules a hold out.
pub fn combined(table_rows: [Row]) -> Row {
  require table_rows.all(row => row.cells.size == full_wind + 1)
  claim result.cells.size == full_wind + 1
  claim every hold, cell in result.cells {
    (cell == :down) == (any row in table_rows { row.cells[hold] == :down })
      and (cell == :up) == (every row in table_rows { row.cells[hold] == :up })
  }

  Row { cells: List.filled_by(full_wind + 1, hold => verdict(table_rows, hold)) }
}

fn verdict(table_rows: [Row], hold: Int) -> Face? {
  if table_rows.any(row => row.cells[hold] == :down) { return :down }
  if table_rows.all(row => row.cells[hold] == :up) { return :up }
  none
}

pub fn Row.bands(self) -> List<Band> {
  // A band lies only on cells of its own face, and every cell that has a face is under one.
  claim every band in result { @bears_out(band) }
  claim every hold, cell in @cells {
    cell is none or any band in result { band.covers(hold) }
  }

  var bands = List<Band>()
  for hold, cell in @cells {
    invariant if hold > 0 and @cells[hold - 1] is some(previous) {
      bands.last() is some(band) and band.face == previous and band.first + band.notches == hold
    }

    face = cell else continue
    if hold > 0 and @cells[hold - 1] == face {
      bands[bands.size - 1].notches += 1
    } else {
      bands.push(Band { first: hold, notches: 1, face })
    }
  }

  bands
}

spec fn Band.covers(self, hold: Int) -> Bool { @first <= hold < @first + @notches }

spec fn Row.bears_out(self, band: Band) -> Bool {
  0 <= band.first < band.first + band.notches <= @cells.size
    and every hold in band.first..band.first + band.notches { @cells[hold] == band.face }
}
