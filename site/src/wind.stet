// The wind that's under way, from a press until it's let go or called off.
import ./pusher { Hold, hold_after }

// What's holding the button down. Nothing else can let it go.
pub type Grip = keyboard(Text) | pointer(Int)

var held_by: Grip? = none
var began_ms = 0.0
var reached: Hold = 0

pub live is_winding = @held_by is not none

// How far the pusher had been wound by the latest frame.
pub live hold: Hold? = if @is_winding { some(@reached) } else { none }

pub fn is_held_by(grip: Grip) -> Bool { @held_by == grip }

pub fn begin(grip: Grip, now_ms: F64) {
  @held_by = grip
  @began_ms = now_ms
  @reached = 0
}

pub fn hold_at(now_ms: F64) -> Hold { hold_after((now_ms - @began_ms).round().to_int_clamped()) }

pub fn unwind() { @held_by = none }

task follow_frames {
  run while @is_winding

  loop {
    now_ms = await Window.next_frame()
    @reached = hold_at(now_ms)
  }
}
