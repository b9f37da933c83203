// Why the nearest place on a side is one of its ends, or the foot of the perpendicular, and which
// points lie on it.
part of geometry

spec fn side_squared(side: Side) -> Int {
  length_squared(side.start.x - side.end.x, side.start.y - side.end.y)
}

spec fn dot(side: Side, point: Point) -> Int {
  (side.end.x - side.start.x) * (point.x - side.start.x)
    + (side.end.y - side.start.y) * (point.y - side.start.y)
}

spec fn cross(side: Side, point: Point) -> Int {
  (side.end.x - side.start.x) * (point.y - side.start.y)
    - (side.end.y - side.start.y) * (point.x - side.start.x)
}

proof fn try_place(side: Side, along: Fraction, point: Point, limit: Int) {
  claim if is_nearer_at(side, along, point, limit) { comes_within(side, point, limit) }
}

proof fn start_is_nearest(side: Side, point: Point, limit: Int) {
  require dot(side, point) <= 0
  claim comes_within(side, point, limit)
    == (length_squared(point.x - side.start.x, point.y - side.start.y) < limit * limit)

  try_place(side, Fraction { part: 0, whole: 1 }, point, limit)
  x = point.x - side.start.x
  y = point.y - side.start.y
  prove every along: Fraction {
    if is_nearer_at(side, along, point, limit) { length_squared(x, y) < limit * limit }
  } by {
    moving_away(
      x,
      y,
      side.end.x - side.start.x,
      side.end.y - side.start.y,
      along.part,
      along.whole,
      limit,
    )
  }
}

proof fn end_is_nearest(side: Side, point: Point, limit: Int) {
  require dot(side, point) >= side_squared(side)
  claim comes_within(side, point, limit)
    == (length_squared(point.x - side.end.x, point.y - side.end.y) < limit * limit)

  try_place(side, Fraction { part: 1, whole: 1 }, point, limit)
  x = point.x - side.end.x
  y = point.y - side.end.y
  prove every along: Fraction {
    if is_nearer_at(side, along, point, limit) { length_squared(x, y) < limit * limit }
  } by {
    moving_away(
      x,
      y,
      side.start.x - side.end.x,
      side.start.y - side.end.y,
      along.whole - along.part,
      along.whole,
      limit,
    )
  }
}

proof fn foot_is_nearest(side: Side, point: Point, limit: Int) {
  require 0 < dot(side, point) < side_squared(side)
  claim comes_within(side, point, limit)
    == (cross(side, point) * cross(side, point) < limit * limit * side_squared(side))

  try_place(side, Fraction { part: dot(side, point), whole: side_squared(side) }, point, limit)
  x = point.x - side.start.x
  y = point.y - side.start.y
  dx = side.end.x - side.start.x
  dy = side.end.y - side.start.y
  reaching_the_foot(x, y, dx, dy, dot(side, point), side_squared(side), limit)
  prove every along: Fraction {
    if is_nearer_at(side, along, point, limit) {
      cross(side, point) * cross(side, point) < limit * limit * side_squared(side)
    }
  } by {
    moving_past(x, y, dx, dy, along.part, along.whole, limit)
  }
}

// From a place that's (x, y) short of a point, heading away by (dx, dy) gets no nearer to it.
proof fn moving_away(x: Int, y: Int, dx: Int, dy: Int, part: Int, whole: Int, limit: Int) {
  require 0 <= part <= whole, dx * x + dy * y <= 0
  require length_squared(x * whole - dx * part, y * whole - dy * part)
    < limit * limit * whole * whole
  claim length_squared(x, y) < limit * limit
}

// No heading gets nearer to the point than its line does.
proof fn moving_past(x: Int, y: Int, dx: Int, dy: Int, part: Int, whole: Int, limit: Int) {
  require length_squared(dx, dy) > 0
  require length_squared(x * whole - dx * part, y * whole - dy * part)
    < limit * limit * whole * whole
  claim (dx * y - dy * x) * (dx * y - dy * x) < limit * limit * length_squared(dx, dy)

  length = length_squared(dx, dy)
  gap = length_squared(x * whole - dx * part, y * whole - dy * part)
  across = dx * y - dy * x
  ahead = (dx * x + dy * y) * whole - length * part

  // The gap splits into a part across the line, which is fixed, and a part along it.
  prove gap * length == across * across * (whole * whole) + ahead * ahead
  square_is_nonnegative(ahead)
  mul_monotonic(gap + 1, limit * limit * whole * whole, length)
}

// At the foot of the perpendicular, the heading is as near to the point as its line is.
proof fn reaching_the_foot(x: Int, y: Int, dx: Int, dy: Int, part: Int, whole: Int, limit: Int) {
  require part == dx * x + dy * y, whole == length_squared(dx, dy), whole > 0
  claim if (dx * y - dy * x) * (dx * y - dy * x) < limit * limit * whole {
    length_squared(x * whole - dx * part, y * whole - dy * part) < limit * limit * whole * whole
  }

  across = dx * y - dy * x
  scaling(x * whole - dx * part, y * whole - dy * part, dx, dy, across, whole)
}

proof fn scaling(x: Int, y: Int, dx: Int, dy: Int, factor: Int, length: Int) {
  require x == -dy * factor, y == dx * factor, length == length_squared(dx, dy)
  claim length_squared(x, y) == factor * factor * length
}

proof fn square_is_nonnegative(n: Int) { claim n * n >= 0 }

pub proof fn square_grows(small: Int, large: Int) {
  require small.abs() <= large.abs()
  claim small * small <= large * large
}

pub spec fn is_between(a: Int, middle: Int, b: Int) -> Bool { min(a, b) <= middle <= max(a, b) }

proof fn try_place_on(side: Side, along: Fraction, point: Point) {
  claim if is_at(side, along, point) { lies_on(side, point) }
}

pub proof fn in_line_and_between(side: Side, point: Point) {
  claim lies_on(side, point)
    == (cross(side, point) == 0
      and is_between(side.start.x, point.x, side.end.x)
      and is_between(side.start.y, point.y, side.end.y))

  x = point.x - side.start.x
  y = point.y - side.start.y
  dx = side.end.x - side.start.x
  dy = side.end.y - side.start.y
  try_place_on(side, Fraction { part: 0, whole: 1 }, point)
  try_place_on(side, Fraction { part: x.abs(), whole: dx.abs() }, point)
  try_place_on(side, Fraction { part: y.abs(), whole: dy.abs() }, point)
  prove every along: Fraction {
    if is_at(side, along, point) {
      dx * y == dy * x and is_between(0, x, dx) and is_between(0, y, dy)
    }
  } by {
    part_of_the_way(x, y, dx, dy, along.part, along.whole)
  }
}

proof fn part_of_the_way(x: Int, y: Int, dx: Int, dy: Int, part: Int, whole: Int) {
  require 0 <= part <= whole, whole > 0, x * whole == dx * part, y * whole == dy * part
  claim dx * y == dy * x, is_between(0, x, dx), is_between(0, y, dy)
}
