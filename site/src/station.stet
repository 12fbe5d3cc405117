pub table Bread | length_cm: Int | thickness_mm: Int {
  melba         | 7              | 8
  brioche       | 9              | 12
  sandwich      | 12             | 14
  rye           | 15             | 16
  doorstop      | 18             | 24
}

const lowest_cm = 25
const highest_cm = 160

pub type Height = Int where lowest_cm <= it <= highest_cm and it % 5 == 0

// A station is a table with one slice on it.
pub data Station { height_cm: Height, bread: Bread }

// These three are in meters.
pub fn Station.height(self) -> F64 { F64(@height_cm) / 100.0 }
pub fn Bread.length(self) -> F64 { F64(@length_cm) / 100.0 }
pub fn Bread.thickness(self) -> F64 { F64(@thickness_mm) / 1000.0 }

pub fn every_station() -> List<Station> {
  var stations = List<Station>()
  for height_cm in lowest_cm..=highest_cm by 5 {
    for bread in Bread.all { stations.push(Station { height_cm, bread }) }
  }

  stations
}

expect every_station().size == 28 * 5
