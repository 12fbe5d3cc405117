import math { pi }
import ./course
import ./fall
import ./menu { Place }
import ./round { Round }

const level = Pose { center: Vector { x: 0.5, y: -0.2 } }

expect shows_butter(level) and not shows_butter(Pose { ..level, angle: pi })
expect slice_transform(level, 10.0, 1.0) == "matrix(10.00,0.00,-6.00,4.80,50.00,-21.00)"

fn expect_rest_in_view(round: Round) {
  seen = frame(round.setup)
  for lane, station in round.setup.stations {
    margin = F64(station.bread.length_cm) * 0.8
    for hold in 0..=full_wind {
      rest = fall.film(station, round.setup.preload + hold).last() else panic("the film is empty")
      expect seen.left + margin < lane_origin(lane).x + rest.center.x * 100.0 < seen.right - margin
      expect shows_butter(rest) == (round.landings(hold)[lane].face() == :up)
    }
  }
}

test "every slice comes to rest in view, showing the face that it's counted by" {
  set_time_limit(120s)
  expect_rest_in_view(course.open(each(1..=course.last_round)))
}

test "so does every slice of an order" {
  set_time_limit(120s)
  expect_rest_in_view(menu.open(Place { service: each(1..=30), order: each(1..=5) }))
}

test "so does every slice with each stiffer spring" {
  set_time_limit(120s)
  own = course.open(each(1..=course.last_round))
  for steps in 1..=12 { expect_rest_in_view(own.stiffened(steps) else break) }
}
