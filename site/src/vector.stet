// A point or a direction in the plane. As in SVG, y grows downward and angles run clockwise.
pub data Vector { x: F64 = 0.0, y: F64 = 0.0 }
pub Vector is vector

pub fn Vector.dot(self, other: Vector) -> F64 { @x * other.x + @y * other.y }

pub fn Vector.cross(self, other: Vector) -> F64 { @x * other.y - @y * other.x }

pub fn Vector.quarter_turn(self) -> Vector { Vector { x: -@y, y: @x } }

pub fn heading(angle: F64) -> Vector { Vector { x: angle.cos(), y: angle.sin() } }
