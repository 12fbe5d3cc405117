// One slice's fall, from the edge of its table to rest. The trial runs, the score and the picture
// all come from `film`, so they can't disagree.
import math { pi }
import ./pusher { Power, speed }
import ./physics { Pose, Slice }
import ./station { Station }

// This is five seconds. A test tries every station and power, and none takes half as long.
const most_steps = 2500

pub table Face | label: Str {
  up           | "Butter up"
  down         | "Butter down"
}

pub data Landing { half_turns: Int }

pub fn Landing.face(self) -> Face {
  if @half_turns % 2 == 0 { :up } else { :down }
}

// The slice's pose at each step. In the last, it's at rest.
pub fn film(station: Station, power: Power) -> List<Pose> {
  claim result.size > 0

  var slice = Slice(station, speed(power))
  var poses: List<Pose> = [slice.pose]
  for _ in 0..most_steps {
    if slice.is_at_rest() { break }
    slice.step()
    poses.push(slice.pose)
  }

  poses
}

// Only the last pose counts, whichever face met the floor first.
pub fn landing(station: Station, power: Power) -> Landing {
  poses = film(station, power)
  Landing { half_turns: (poses[poses.size - 1].angle / pi).round().to_int_clamped() }
}
