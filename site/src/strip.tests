import ./course

fn written(row: Row) -> Text {
  row.bands()
    .map(band => "{band.face.name} {band.first}-{band.first + band.notches - 1}")
    .join(", ")
}

// The first round's slice is saved from 55 to 72, and makes half a turn on either side of that.
fn first_round(tries: [Hold]) -> Text { written(rows(course.open(1), tries)[0]) }

expect first_round([]) == ""
expect first_round([20, 20]) == "down 17-23"
expect first_round([0]) == "down 0-3"

test "the gap between two tries is filled only if nothing changes in it" {
  expect first_round([40, 10]) == "down 7-43"
  expect first_round([40, 120]) == "down 37-43, down 117-120"
}

test "a near miss shows the edge of the window, and a win shows all of it" {
  expect first_round([53]) == "down 50-54, up 55-56"
  expect first_round([60]) == "down 0-54, up 55-72, down 73-120"
}

test "running out of shoves shows all of it too" {
  expect written(rows(course.open(1), [5], has_run_out: true)[0])
    == "down 0-54, up 55-72, down 73-120"
}

test "one table can rule a hold out, but it takes them all to rule it in" {
  table_rows = rows(course.open(3), [5, 25])
  expect table_rows.map(written) == ["up 2-28", "down 2-28"]
  expect written(combined(table_rows)) == "down 2-28"
  expect written(combined(rows(course.open(3), [31]))) == "down 28-32, up 33-34"
}

test "another try never hides what was shown" (tries: List<Hold>, next: Hold) {
  round = course.open(3)
  after = rows(round, tries + [next])
  for i, row in rows(round, tries) {
    for hold, cell in row.cells { expect cell is none or after[i].cells[hold] == cell }
  }
}
