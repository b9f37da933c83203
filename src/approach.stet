// The direction in which shots travel to a green.
//
// It isn't scaled to a length of 1, which would take a square root. So measurements along it and
// across it are exact, and come in millimetres times its length.
import ./geometry { Point }

// In thousandths.
pub type Component = Int where -1_000_000 <= it <= 1_000_000

pub data Approach { x: Component, y: Component } where x != 0 or y != 0

// The ranges of a Component and a Coordinate keep a measurement within this.
pub type Offset = Int where -200_000_000_000_000 <= it <= 200_000_000_000_000

// How far the point is beyond the origin, along the direction of play.
pub fn Approach.ahead(self, point: Point) -> Offset { @x * point.x + @y * point.y }

// How far the point is to the golfer's right of the origin.
pub fn Approach.to_right(self, point: Point) -> Offset { @y * point.x - @x * point.y }
