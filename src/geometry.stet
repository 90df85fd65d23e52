// Plane geometry, in SVG's directions: x runs right and y runs down.
import math { tau }

pub data Point { x: F64, y: F64 }

// Returns the point at distance 1 in this direction, which is in turns clockwise from the top.
pub fn toward(direction: F64) -> Point {
  Point { x: (tau * direction).sin(), y: -(tau * direction).cos() }
}

pub fn Point.plus(self, other: Point) -> Point { Point { x: @x + other.x, y: @y + other.y } }
pub fn Point.minus(self, other: Point) -> Point { Point { x: @x - other.x, y: @y - other.y } }
pub fn Point.times(self, factor: F64) -> Point { Point { x: @x * factor, y: @y * factor } }
pub fn Point.dot(self, other: Point) -> F64 { @x * other.x + @y * other.y }
pub fn Point.length(self) -> F64 { @dot(self).sqrt() }
pub fn Point.distance(self, other: Point) -> F64 { @minus(other).length() }
