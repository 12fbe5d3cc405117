// The laboratory is drawn in centimeters, in an oblique projection. Each table has its own lane,
// with the lowest in front, so that no slice can hit another.
import ./physics { Pose }
import ./pusher { full_wind, speed }
import ./round { Setup }
import ./vector { Vector, heading }

// Where a centimeter of depth goes in the picture.
pub const receding = Vector { x: 0.6, y: -0.48 }

pub const lane_cm = 27.0

// Where the floor under a table's edge is.
pub fn lane_origin(lane: Int) -> Vector { receding * (F64(lane) * lane_cm) }

pub data Frame { left: F64, top: F64, right: F64, bottom: F64 }

pub fn Frame.view_box(self) -> Text { "{@left} {@top} {@right - @left} {@bottom - @top}" }

// The part of the room that holds every table, wherever its slice could land, and the window.
pub fn frame(setup: Setup) -> Frame {
  var top = -100.0, right = 60.0
  for lane, station in setup.stations {
    origin = lane_origin(lane)
    throw_cm = 75.0 * speed(setup.preload + full_wind) * station.height().sqrt()
    top = min(top, origin.y - F64(station.height_cm) - 24.0)
    right = max(right, origin.x + max(throw_cm + 24.0, -top * 0.42))
  }

  Frame { left: -76.0, top: top.floor(), right: right.ceil(), bottom: 18.0 }
}

// The corners of a level rectangle that's centered on its lane, for a polygon.
pub fn level_plate(left: F64, right: F64, y: F64, depth: F64) -> Text {
  swept(Vector { x: left, y }, Vector { x: right, y }, depth)
}

// The same for one that stands across its lane.
pub fn upright_plate(x: F64, top: F64, bottom: F64, depth: F64) -> Text {
  swept(Vector { x, y: top }, Vector { x, y: bottom }, depth)
}

fn swept(from: Vector, to: Vector, depth: F64) -> Text {
  half = receding * (depth / 2.0)
  [from - half, to - half, to + half, from + half].map(written).join(" ")
}

pub fn written(point: Vector) -> Text { "{point.x.to_fixed(2)},{point.y.to_fixed(2)}" }

pub fn shows_butter(pose: Pose) -> Bool { receding.cross(heading(pose.angle)) > 0.0 }

// The transform that lays a unit square on a slice, `lift_cm` from its middle toward its butter.
pub fn slice_transform(pose: Pose, length_cm: F64, lift_cm: F64) -> Text {
  along = heading(pose.angle)
  center = pose.center * 100.0 - along.quarter_turn() * lift_cm
  "matrix({[along * length_cm, receding * -length_cm, center].map(written).join(",")})"
}
