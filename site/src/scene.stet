// The picture of the laboratory.
import ./camera
import ./fall { Face }
import ./furniture { Pusher, Table }
import ./game
import ./playback
import ./replay { Still }
import ./room { Gauge, Room }
import ./station { Station }
import ./toast { Ghost, Splat, Toast }

pub view Scene() {
  live stations = game.round.setup.stations
  live frame = camera.frame(game.round.setup)

  <svg
    class="scene"
    viewBox={@frame.view_box()}
    preserveAspectRatio="xMidYMax meet"
    role="img"
    aria-label="A laboratory with {@stations.size.with_noun("table", "tables")} of toast"
  >
    <Room frame={@frame} lanes={@stations.size}/>
    <Gauge frame={@frame} stations={@stations} hold={game.needle else 0}/>
    for lane, still in reverse game.stills key lane {
      <g class="lane-{lane}" transform="translate({camera.written(camera.lane_origin(lane))})">
        <Lane station={@stations[lane]} still={still} resting={game.landed[lane]?.face()}/>
      </g>
    }
  </svg>
  if playback.finished is some(hold) and game.round.is_won_by(hold) { <Confetti/> }
}

// The multipliers only scatter the pats.
view Confetti() {
  for pat in 0..36 {
    <i
      class="confetti"
      style.left="{pat * 37 % 100}%"
      style.animation-delay="{pat * 173 % 900}ms"
    ></i>
  }
}

view Lane(station: Station, still: Still, resting: Face?) {
  center = still.pose.center * 100.0
  length = F64(station.bread.length_cm)
  nearness = 1.0 + center.y / F64(station.height_cm)

  <ellipse cx={center.x} rx={length * 0.75} ry={length * 0.3} opacity={max(nearness, 0.0) * 0.3}/>
  <Table height_cm={station.height_cm}/>
  <Pusher height_cm={station.height_cm} x={still.paddle_x * 100.0}/>
  for i, pose in still.trail key i { <Ghost bread={station.bread} pose={pose}/> }
  if resting == :down { <Splat bread={station.bread} pose={still.pose}/> }
  <Toast bread={station.bread} pose={still.pose}/>
  if resting is some(face) {
    <g transform="translate({center.x + length * 0.75 + 7.0} -2)"><Stamp face={face}/></g>
  }
}

view Stamp(face: Face) {
  <g class="stamp stamp-{face.name}">
    <circle r="4"/>
    <path
      d={if face == :up { "M-1.8 .1l1.3 1.4 2.3-2.9" } else { "M-1.4-1.4l2.8 2.8m0-2.8l-2.8 2.8" }}
    />
  </g>
}
