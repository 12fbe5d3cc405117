// Each try has a pin under the strip, and a later pin is drawn over an earlier one.
import ./pusher { Hold, as_seconds, full_wind }

// On a phone, a pin is about this many notches wide.
const reach = 8

pub fn label(tries: [Hold], index: Int) -> Text { "Try {index + 1}: {as_seconds(tries[index])}" }

// How many notches there are to the nearest later pin. With none, it's the strip's whole length.
pub fn clearance(tries: [Hold], index: Size) -> Int {
  require index < tries.size
  claim every later in index + 1..tries.size { result <= (tries[later] - tries[index]).abs() }
  claim if index == tries.size - 1 { result > full_wind }

  tries[index + 1..].map(later => (later - tries[index]).abs()).min() else full_wind + 1
}

// A pointer can't reach a pin that's covered, so the one on top speaks for it, with a line for each
// hold. This is none for a pin that's alone, or wholly covered itself.
pub fn label_of_pile(tries: [Hold], index: Size) -> Text? {
  if clearance(tries, index) == 0 { return none }
  var lines = List<Text>()
  for hold in tries[index] - reach..=tries[index] + reach {
    var numbers = List<Text>()
    for earlier, tried in tries[..=index] {
      if tried == hold { numbers.push("{earlier + 1}") }
    }

    if numbers.is_empty() { continue }
    noun = if numbers.size == 1 { "Try" } else { "Tries" }
    lines.push("{noun} {numbers.join(", ")}: {as_seconds(hold)}")
  }

  if lines == [label(tries, index)] { none } else { some(lines.join("\n")) }
}

test "a pin is crowded by later tries, and speaks for earlier ones" {
  tries: List<Hold> = [40, 49, 40, 48]
  expect [0, 1, 2, 3].map(index => clearance(tries, index)) == [0, 1, 8, 121]
  expect [0, 1, 2, 3].map(index => label_of_pile(tries, index) else "")
    == ["", "", "Tries 1, 3: 0.80 s", "Tries 1, 3: 0.80 s\nTry 4: 0.96 s\nTry 2: 0.98 s"]
}
