// A slice is a rigid slab with rounded ends, seen from the side. Units are meters, seconds and
// radians, and the slice's mass is 1. The origin is on the floor, under the table's edge.
import ./station { Station }
import ./vector { Vector, heading }

// The step never follows the screen's frames, so a fall is the same on every device.
pub const step_seconds = 0.002

// The pusher stops when the slice's center is this far past the edge.
pub const overhang = 0.004

const gravity = 9.81
const edge_friction = 0.5
const floor_friction = 0.6
const floor_bounce = 0.25

// A knock that's slower than this doesn't bounce, which lets a slice settle.
const least_bouncing_speed = 0.4

// When both ends touch the floor, each push disturbs the other, so they're repeated.
const solver_passes = 4

const upward = Vector { y: -1.0 }

// At an angle of 0, the slice is level with its butter on top.
pub data Pose { center: Vector, angle: F64 = 0.0 }

pub type Slice {
  pub readonly pose: Pose,
  velocity: Vector,
  spin: F64 = 0.0,
  reach: F64,
  radius: F64,
  inertia: F64,
  edge: Vector,
}

// The slice at the moment when the pusher lets it go.
pub fn Slice.new(station: Station, speed: F64) -> Slice {
  (length, radius) = (station.bread.length(), station.bread.thickness() / 2.0)
  Slice {
    pose: Pose { center: Vector { x: overhang, y: -station.height() - radius } },
    velocity: Vector { x: speed },
    reach: length / 2.0 - radius,
    radius,
    inertia: length * length / 12.0,
    edge: Vector { y: -station.height() },
  }
}

pub fn Slice.step(edit self) {
  @velocity.y += gravity * step_seconds
  along = heading(@pose.angle)
  @meet_edge(along)
  if @pose.center.y > -2.0 * @reach {
    for _ in 0..solver_passes {
      @meet_floor(along * @reach)
      @meet_floor(along * -@reach)
    }
  }

  @pose.center += @velocity * step_seconds
  @pose.angle += @spin * step_seconds
}

// Whether it's lying still, with both ends on the floor.
pub fn Slice.is_at_rest(self) -> Bool {
  is_still = @velocity.dot(@velocity) < 0.0001 and @spin.abs() < 0.1
  is_still and -@pose.center.y + @reach * @pose.angle.sin().abs() < @radius + 0.0005
}

fn Slice.meet_edge(edit self, along: Vector) {
  arm = @edge - @pose.center
  away = along * arm.dot(along).clamp(-@reach, @reach) - arm
  distance = away.dot(away).sqrt()
  if distance > 2.0 * @radius { return }
  @meet(arm, away / distance, distance - @radius, edge_friction, 0.0)
}

fn Slice.meet_floor(edit self, end: Vector) {
  arm = end - upward * @radius
  @meet(arm, upward, -(@pose.center.y + arm.y), floor_friction, floor_bounce)
}

// Keeps the point at `arm` from passing through a surface that's `gap` away.
fn Slice.meet(edit self, arm: Vector, normal: Vector, gap: F64, friction: F64, bounce: F64) {
  approach = -@velocity_at(arm).dot(normal)
  excess = approach - max(gap, 0.0) / step_seconds
  if excess <= 0.0 { return }

  change = if bounce > 0.0 and approach > least_bouncing_speed {
    approach * (1.0 + bounce)
  } else {
    excess
  }

  push = change * @mass_at(arm, normal)
  @strike(arm, normal * push)

  tangent = normal.quarter_turn()
  grip = -@velocity_at(arm).dot(tangent) * @mass_at(arm, tangent)
  @strike(arm, tangent * grip.clamp(-friction * push, friction * push))
}

fn Slice.velocity_at(self, arm: Vector) -> Vector { @velocity + arm.quarter_turn() * @spin }

// How heavy the slice feels to a push at `arm`, given that it's free to turn.
fn Slice.mass_at(self, arm: Vector, direction: Vector) -> F64 {
  leverage = arm.cross(direction)
  1.0 / (1.0 + leverage * leverage / @inertia)
}

fn Slice.strike(edit self, arm: Vector, impulse: Vector) {
  @velocity += impulse
  @spin += arm.cross(impulse) / @inertia
}
