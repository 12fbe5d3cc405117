// Plays the latest shove's replay, whose slices then stay on the floor until it's cleared.
import ./pusher { Hold }
import ./replay { Replay, Still }

var playing: Replay? = none
var elapsed_ms = 0.0

pub live hold: Hold? = @playing?.hold
pub live is_falling = @elapsed_ms < (@playing?.duration_ms() else 0.0)
pub live stills: List<Still>? = @playing?.stills(@elapsed_ms)

// The hold, once all of its slices are at rest.
pub live finished: Hold? = if @is_falling { none } else { @hold }

pub fn start(take latest: Replay) {
  @playing = latest
  @elapsed_ms = 0.0
  follow_frames()
}

// Leaves the slices where they come to rest.
pub fn skip_to_end() {
  follow_frames.stop()
  if @playing is some(playing) { @elapsed_ms = playing.duration_ms() }
}

pub fn clear() {
  follow_frames.stop()
  @playing = none
  @elapsed_ms = 0.0
}

action follow_frames() {
  restart if running

  began_ms = await Window.next_frame()
  while @is_falling {
    now_ms = await Window.next_frame()
    @elapsed_ms = now_ms - began_ms
  }
}
