// One slice's fall, from the edge of its table to rest. The trial runs, the score and the picture
// all come from `film`, so they can't disagree.
import math { pi }
import ./pusher { Power, speed }
import ./physics { Pose, Slice }
import ./station { Station }

// This is five seconds. A test tries every station and power, and none takes half as long.
pub const most_steps = 2500

pub table Face | label: Str {
  up           | "Butter up"
  down         | "Butter down"
}

pub data Landing { half_turns: Int }

pub fn Landing.face(self) -> Face {
  if @half_turns % 2 == 0 { :up } else { :down }
}

// The slice's pose at each step. In the last, it's at rest.
pub fn film(station: Station, power: Power) -> List<Pose> {
  claim 0 < result.size <= most_steps + 1
  claim every step, pose in result { identical(pose, slice_after(station, power, step).pose) }

  // It goes on for just as long as the slice is moving, unless that's for all of five seconds.
  claim every step in 0..result.size - 1 { not slice_after(station, power, step).is_at_rest() }
  claim slice_after(station, power, result.size - 1).is_at_rest() or result.size > 2500

  var slice = Slice(station, speed(power))
  var poses: List<Pose> = [slice.pose]
  for step in 0..most_steps {
    invariant poses.size == step + 1 and identical(slice, slice_after(station, power, step))

    if slice.is_at_rest() { break }
    slice.step()
    poses.push(slice.pose)
  }

  poses
}

spec fn slice_after(station: Station, power: Power, steps: Int) -> Slice {
  if steps <= 0 { return Slice(station, speed(power)) }
  var slice = slice_after(station, power, steps - 1)
  slice.step()
  slice
}

// Only the last pose counts, whichever face met the floor first.
pub fn landing(station: Station, power: Power) -> Landing {
  claim film(station, power).last() is some(rest) and result == lying(rest)

  poses = film(station, power)
  lying(poses[poses.size - 1])
}

// What a slice counts as if it rests in this pose.
pub fn lying(pose: Pose) -> Landing {
  // It's the nearest whole number of half turns. No fall comes close to 1,000 radians.
  claim if pose.angle.abs() <= 1000.0 {
    (pose.angle - F64(result.half_turns) * pi).abs() <= pi / 2.0 + 1e-9
  }

  Landing { half_turns: (pose.angle / pi).round().to_int_clamped() }
}
