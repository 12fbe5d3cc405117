// A shove is worked out in full when the button is let go. This plays it back: the paddles spring
// forward, the slices slide to the edge, and then they fall in slow motion.
import ./fall
import ./physics { Pose, overhang, step_seconds }
import ./pusher { Hold, full_wind, speed }
import ./round { Round, Setup }
import ./station { Station }
import ./vector { Vector }

// In meters, how far a slice's center starts from the edge, and how far a paddle can draw back.
const run_up = 0.1
const full_draw = 0.14

const strike_ms = 60.0
const slow_motion = 0.45
const ms_per_step = step_seconds * 1000.0 / slow_motion

// One lane at one moment. The trail has the earlier poses that a strobe light has caught.
pub data Still { pose: Pose, paddle_x: F64, trail: List<Pose> = [], is_at_rest: Bool = false }

pub fn waiting(station: Station, wound: Hold) -> Still {
  on_table(station, -full_draw * F64(wound) / F64(full_wind))
}

// `travel` is how far the paddle is from where it first meets the slice.
fn on_table(station: Station, travel: F64) -> Still {
  y = -station.height() - station.bread.thickness() / 2.0
  Still {
    pose: Pose { center: Vector { x: max(travel, 0.0) - run_up, y } },
    paddle_x: travel - run_up - station.bread.length() / 2.0,
  }
}

type Reel { station: Station, poses: List<Pose> }
  claim 0 < @poses.size <= fall.most_steps + 1

pub type Replay { pub readonly hold: Hold, slide_ms: F64, reels: List<Reel> }

pub fn Replay.new(setup: Setup, hold: Hold) -> Replay {
  power = setup.preload + hold
  Replay {
    hold,
    slide_ms: 1000.0 * (run_up + overhang) / speed(power),
    reels: setup.stations.map(station => Reel { station, poses: fall.film(station, power) }),
  }
}

pub fn Replay.duration_ms(self) -> F64 {
  steps = @reels.map(reel => reel.poses.size).max() else 0
  strike_ms + @slide_ms + F64(steps) * ms_per_step
}

pub fn Replay.stills(self, elapsed_ms: F64) -> List<Still> {
  sliding_ms = elapsed_ms - strike_ms
  if sliding_ms >= @slide_ms {
    return @reels.map(reel => falling(reel, sliding_ms - @slide_ms))
  }

  travel = if sliding_ms < 0.0 {
    full_draw * F64(@hold) / F64(full_wind) * sliding_ms / strike_ms
  } else {
    (run_up + overhang) * sliding_ms / @slide_ms
  }

  @reels.map(reel => on_table(reel.station, travel))
}

// At any moment, there's a still for each slice, and one that's at rest lies as it's counted.
pub proof fn rests_as_counted(round: Round, hold: Hold, elapsed_ms: F64) {
  spec stills = Replay(round.setup, hold).stills(elapsed_ms)
  claim stills.size == round.landings(hold).size
  claim every lane, still in stills {
    if still.is_at_rest { fall.lying(still.pose) == round.landings(hold)[lane] }
  }

  // None is called at rest before its fall's last pose, even if it's already the right way up.
  claim every lane, still in stills {
    if still.is_at_rest {
      fall.film(round.setup.stations[lane], round.setup.preload + hold).last() is some(rest)
        and identical(still.pose, rest)
    }
  }
}

// Once a replay is over, every slice is at rest. A test checks each power's time for the slide.
pub proof fn ends_at_rest(replay: Replay, elapsed_ms: F64) {
  require 0.0 <= replay.slide_ms <= 1000.0
  require replay.duration_ms() <= elapsed_ms <= 1e15
  claim every still in replay.stills(elapsed_ms) { still.is_at_rest }
}

fn falling(reel: Reel, falling_ms: F64) -> Still {
  last_step = reel.poses.size - 1
  step = (falling_ms / ms_per_step).to_int_clamped(0, last_step)
  Still {
    ..on_table(reel.station, run_up + overhang),
    pose: reel.poses[step],
    trail: spaced_out(reel.poses[..=step], reel.station.bread.length() * 0.85),
    is_at_rest: step == last_step,
  }
}

fn spaced_out(poses: [Pose], gap: F64) -> List<Pose> {
  var kept = List<Pose>()
  var latest = poses[0].center
  for pose in poses {
    moved = pose.center - latest
    if moved.dot(moved) < gap * gap { continue }
    kept.push(pose)
    latest = pose.center
  }

  kept
}
