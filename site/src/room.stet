// The wall and the floor run far past the frame, so that they fill a box of any shape.
import ./camera { Frame, lane_cm, lane_origin, receding, written }
import ./furniture { table_back }
import ./pusher { Hold, full_wind }
import ./station { Station }
import ./vector { Vector }

pub view Room(frame: Frame, lanes: Int) {
  wall_foot = receding.y * lane_cm * (F64(lanes) + 0.5)

  <defs>
    <pattern id="wall-tiles" width="20" height="20" patternUnits="userSpaceOnUse">
      <rect width="20" height="20" fill="#cfe7df"/>
      <path d="M0 5h20M0 15h20M5 5v10M15 0v5M15 15v5" stroke="#e3f3ed" stroke-width=".5"/>
    </pattern>
    <pattern
      id="floor-tiles"
      width="2"
      height="2"
      y=".5"
      patternUnits="userSpaceOnUse"
      patternTransform="scale({lane_cm}) matrix(1 0 {receding.x} {receding.y} 0 0)"
    >
      <rect width="2" height="2" fill="#2f5559"/>
      <path d="M0 0h1v2h1v-1h-2z" fill="#396367"/>
    </pattern>
  </defs>
  <rect x="-900" y="-900" width="1800" height="1000" fill="url(#wall-tiles)"/>
  <rect x="-900" y={wall_foot} width="1800" height="400" fill="url(#floor-tiles)"/>
  <rect x="-900" y={wall_foot - 5.0} width="1800" height="5" fill="#f7f3e6"/>
  <g transform="translate({frame.right - 6.0} {frame.top + 8.0}) scale({-frame.top / 115.0})">
    <MorningWindow/>
  </g>
  <g transform="translate({(frame.left + frame.right) / 2.0} {frame.top - 9.0})"><Lamp/></g>
}

// This hangs above the frame, where a tall box would otherwise show bare wall.
view Lamp() {
  <path d="M0-400V-10" stroke="#3d4c52" stroke-width=".7"/>
  <circle r="3.4" fill="#fff6c4"/>
  <path d="M-13 0a13 11 0 0 1 26 0z" fill="#c8372d"/>
}

// The origin is its top right corner. The sun is a fried egg.
view MorningWindow() {
  <rect x="-32" width="32" height="34" rx="1" fill="#aadcf0"/>
  <path d="M-14 3c4-2 6 1 8 2s2 5 0 7-4 3-7 2-5-2-4-5 0-4 3-6z" fill="white"/>
  <circle cx="-11" cy="8.5" r="3" fill="#ffb92e"/>
  <path d="M-32 34v-7q8-6 16-1t16-2v10z" fill="#9ccf9b"/>
  <path d="M-32 0h32v34h-32zM-32 18h32" fill="none" stroke="#f7f3e6" stroke-width="2"/>
  <rect x="-35" y="34" width="38" height="2.4" rx="1" fill="#fffdf5"/>
}

// One winder drives every pusher, through a cable to each.
pub view Gauge(frame: Frame, stations: [Station], hold: Hold) {
  size = -frame.top / 125.0
  center = Vector { x: frame.left + 14.0 * size, y: frame.top + 13.0 * size }

  for lane, station in stations key lane {
    socket = lane_origin(lane) + Vector { x: table_back, y: -F64(station.height_cm) - 3.0 }
    sag = Vector { x: center.x - 4.0, y: socket.y + 8.0 }
    <path
      d="M{written(center)}Q{written(sag)} {written(socket)}"
      fill="none"
      stroke="#c99a4b"
      stroke-width="1.1"
    />
  }
  <g transform="translate({written(center)}) scale({size})">
    <circle r="9" fill="#fffdf5" stroke="#c99a4b" stroke-width="1.8"/>
    <path
      d="M-5.2 3A6 6 0 1 1 5.2 3"
      fill="none"
      stroke="#3d4c52"
      stroke-width="1.4"
      stroke-dasharray=".4 1.66"
    />
    <path
      d="M-.8 1.6L0-6.4L.8 1.6z"
      fill="#c8372d"
      transform="rotate({hold * 240 / full_wind - 120})"
    />
    <circle r="1.1" fill="#3d4c52"/>
  </g>
}
