import ./course
import ./pusher { most_preload }

test "a replay runs from the wound pusher to the landings that are counted" (hold: Hold) {
  round = course.open(4)
  replay = Replay(round.setup, hold)
  for lane, still in replay.stills(0.0) {
    wound = waiting(round.setup.stations[lane], hold)
    expect still.pose == wound.pose and still.paddle_x.is_near(wound.paddle_x, 1e-9)
  }

  for lane, still in replay.stills(replay.duration_ms()) {
    expect still.is_at_rest
    half_turns = F64(round.landings(hold)[lane].half_turns)
    expect still.pose.angle.to_degrees().is_near(180.0 * half_turns, 2.0)
  }
}

test "every slide takes under a second, as the proof that a replay ends at rest assumes" {
  for preload in 0..=most_preload {
    for hold in 0..=full_wind {
      expect 0.0 < Replay(Setup { preload, stations: [] }, hold).slide_ms < 1000.0
    }
  }
}
