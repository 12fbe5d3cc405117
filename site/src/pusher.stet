// The pusher winds on a ratchet, so a hold is a whole number of notches. That leaves few enough
// holds for the trial runs to try every one.

pub const notch_ms = 20
pub const full_wind = 120
pub const most_preload = 120
pub const most_power = most_preload + full_wind

pub type Hold = Int where 0 <= it <= full_wind

// Each round has its own spring, which is this many notches tight before it's wound.
pub type Preload = Int where 0 <= it <= most_preload

// For practice, a spring can be stiffened in steps of 0.20 s.
pub const notches_per_step = 200 / notch_ms
pub type Steps = Int where 0 <= it <= most_preload / notches_per_step

// A shove's power is the spring's preload plus the hold.
pub type Power = Int where 0 <= it <= most_power

const gentlest_speed = 0.16
const hardest_speed = 1.35

// The speed of a shove, in meters a second. Each notch adds the same fraction, since a small
// change matters more to a gentle shove than to a hard one.
pub fn speed(power: Power) -> F64 {
  gentlest_speed * (hardest_speed / gentlest_speed).pow(F64(power) / F64(most_power))
}

// The notch that the pusher has reached. It stays at the last one, however long it's held.
pub fn hold_after(held_ms: Int) -> Hold {
  claim if held_ms < 0 { result == 0 } else { result * notch_ms <= held_ms }
  claim result == full_wind or held_ms < (result + 1) * notch_ms

  (held_ms / notch_ms).clamp(0, full_wind)
}

// A number of notches as a time, such as "1.24 s".
pub fn as_seconds(notches: Int) -> Text { "{(F64(notches * notch_ms) / 1000.0).to_fixed(2)} s" }

expect [-5, 19, 20, 2399, 2400, 60_000].map(hold_after) == [0, 0, 1, 119, 120, 120]
expect as_seconds(62) == "1.24 s"
expect speed(0) == 0.16 and speed(most_power).is_near(1.35, 1e-9)

test "a longer hold is always a harder shove" {
  for power in 1..=most_power { expect speed(power - 1) < speed(power) }
}
