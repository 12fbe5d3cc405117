import ./pusher { most_power }
import ./physics { step_seconds }
import ./station { Bread, every_station }

const kitchen = Station { height_cm: 75, bread: :sandwich }

// The height of the slice's lowest point above the floor.
fn clearance(pose: Pose, bread: Bread) -> F64 {
  radius = bread.thickness() / 2.0
  -pose.center.y - (bread.length() / 2.0 - radius) * pose.angle.sin().abs() - radius
}

fn first_touch(poses: [Pose], bread: Bread) -> Int {
  poses.find_where(pose => clearance(pose, bread) < 0.012) else panic("it never landed")
}

test "every possible fall ends flat on the floor, and is counted by its top face" {
  set_time_limit(120s)
  bread = each(Bread.all)
  for station in every_station().filter(candidate => candidate.bread == bread) {
    for power in 0..=most_power {
      poses = film(station, power)
      rest = poses[poses.size - 1]
      expect poses.size < most_steps / 2
      expect rest.angle.sin().abs() < 0.03
      expect clearance(rest, station.bread).abs() < 0.001
      expect poses.all(pose => clearance(pose, station.bread) > -0.001)
      expect (landing(station, power).face() == :up) == (rest.angle.cos() > 0.0)
    }
  }
}

// The claims take the physics' word that a slice is at rest, so this doesn't.
test "every slice that's counted would stay as it lies, if the physics went on" {
  set_time_limit(120s)
  bread = each(Bread.all)
  for station in every_station().filter(candidate => candidate.bread == bread) {
    for power in 0..=most_power {
      var slice = Slice(station, speed(power))
      while not slice.is_at_rest() { slice.step() }
      counted = slice.pose
      for _ in 0..250 { slice.step() }
      expect slice.pose.angle.is_near(counted.angle, 0.03)
      expect slice.pose.center.x.is_near(counted.center.x, 0.001)
    }
  }
}

test "off a kitchen table, most shoves give half a turn" {
  halves = List.filled_by(most_power + 1, power => landing(kitchen, power).half_turns)
  expect halves.count(turns => turns == 1) > most_power / 2
}

test "a slice takes as long to fall, and flies as far, as a thrown stone would" {
  poses = film(kitchen, most_power)
  touch = first_touch(poses, :sandwich)

  // It lands end first, so its center drops about 0.69 m. That takes 0.375 s, at 1.35 m/s forward.
  expect (F64(touch) * step_seconds).is_near(0.375, 0.02)
  expect poses[touch].center.x.is_near(0.51, 0.03)
}

test "a hard shove off a low table leaves no time to turn over" {
  stool = Station { height_cm: 35, bread: :sandwich }
  expect landing(stool, most_power) == Landing { half_turns: 0 }
  expect landing(stool, 0) == Landing { half_turns: 1 }
}

test "a slice that hits butter first and tumbles over is saved" {
  poses = film(kitchen, 190)
  expect poses[first_touch(poses, :sandwich)].angle.cos() < 0.0
  expect landing(kitchen, 190).face() == :up
}

test "a fall is the same whatever fell before it" (first: Power, second: Power) {
  before = film(kitchen, first)
  _ = film(kitchen, second)
  expect film(kitchen, first) == before
}
