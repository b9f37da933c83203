// The direction in which shots travel to a green.
//
// It isn't scaled to a length of 1, which would take a square root. So measurements along it and
// across it are exact, and come in millimetres times its length.

// In thousandths.
pub type Component = Int where -1_000_000 <= it <= 1_000_000

pub data Approach { x: Component, y: Component } where x != 0 or y != 0
