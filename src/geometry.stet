// Points and distances on the ground. They're whole millimetres, and distances are compared by
// their squares, so no rounding can let a position slip past a limit.
part proofs/geometry

// Within 100 km of the origin, every square of a distance fits in an Int.
pub const max_coordinate = 100_000_000

pub type Coordinate = Int where -max_coordinate <= it <= max_coordinate
pub type Distance = Int where 0 <= it <= max_coordinate
pub data Point { x: Coordinate, y: Coordinate }

pub spec fn length_squared(x: Int, y: Int) -> Int { x * x + y * y }

pub fn distance_squared(a: Point, b: Point) -> Int {
  claim result == length_squared(a.x - b.x, a.y - b.y)

  (a.x - b.x) * (a.x - b.x) + (a.y - b.y) * (a.y - b.y)
}

// A straight piece of an outline.
pub data Side { start: Point, end: Point }

// Positive if `point` is left of the side, negative if it's right of it, and 0 if it's in line.
pub fn Side.turn_to(self, point: Point) -> Int {
  (@end.x - @start.x) * (point.y - @start.y) - (@end.y - @start.y) * (point.x - @start.x)
}

// Whether the two sides cross or touch.
pub fn Side.meets(self, other: Side) -> Bool {
  ranges_overlap(@start.x, @end.x, other.start.x, other.end.x)
    and ranges_overlap(@start.y, @end.y, other.start.y, other.end.y)
    and @turn_to(other.start).sign() * @turn_to(other.end).sign() <= 0
    and other.turn_to(@start).sign() * other.turn_to(@end).sign() <= 0
}

fn ranges_overlap(a: Int, b: Int, c: Int, d: Int) -> Bool {
  min(a, b) <= max(c, d) and min(c, d) <= max(a, b)
}

// The place that's part / whole of the way along a side.
pub spec data Fraction { part: Int, whole: Int }

pub spec fn is_at(side: Side, along: Fraction, point: Point) -> Bool {
  0 <= along.part <= along.whole
    and along.whole > 0
    and (point.x - side.start.x) * along.whole == (side.end.x - side.start.x) * along.part
    and (point.y - side.start.y) * along.whole == (side.end.y - side.start.y) * along.part
}

pub spec fn lies_on(side: Side, point: Point) -> Bool {
  any along: Fraction { is_at(side, along, point) }
}

pub fn Side.holds(self, point: Point) -> Bool {
  claim result == lies_on(self, point)

  proof in_line_and_between(self, point)
  @meets(Side { start: point, end: point })
}

// Whether the side crosses the ray from `point` toward greater x. An end that's level with the ray
// counts as below it, so that a corner there isn't counted twice. The sum is a mean of the two
// ends' offsets in x, each weighted by how far the other is from the ray's line.
pub spec fn crosses_ray(side: Side, point: Point) -> Bool {
  (side.start.y <= point.y) != (side.end.y <= point.y)
    and (side.start.x - point.x) * (side.end.y - point.y).abs()
        + (side.end.x - point.x) * (side.start.y - point.y).abs()
      > 0
}

pub fn Side.crosses_ray_from(self, point: Point) -> Bool {
  claim result == crosses_ray(self, point)

  turn = @turn_to(point)
  rises_past = @start.y <= point.y < @end.y and turn > 0
  falls_past = @end.y <= point.y < @start.y and turn < 0
  rises_past or falls_past
}

// Whether the place is nearer than `limit` to `point`. Both distances are scaled by `whole`.
pub spec fn is_nearer_at(side: Side, along: Fraction, point: Point, limit: Int) -> Bool {
  x = (point.x - side.start.x) * along.whole - (side.end.x - side.start.x) * along.part
  y = (point.y - side.start.y) * along.whole - (side.end.y - side.start.y) * along.part
  0 <= along.part <= along.whole
    and length_squared(x, y) < limit * limit * along.whole * along.whole
}

pub spec fn comes_within(side: Side, point: Point, limit: Int) -> Bool {
  any along: Fraction { is_nearer_at(side, along, point, limit) }
}

// Whether every place on the side is at least `clearance` from `point`.
pub fn Side.is_clear_of(self, point: Point, clearance: Distance) -> Bool {
  claim result == not comes_within(self, point, clearance)

  length = distance_squared(@start, @end)
  along = (@end.x - @start.x) * (point.x - @start.x) + (@end.y - @start.y) * (point.y - @start.y)
  if along <= 0 {
    proof start_is_nearest(self, point, clearance)
    return distance_squared(point, @start) >= clearance * clearance
  }

  if along >= length {
    proof end_is_nearest(self, point, clearance)
    return distance_squared(point, @end) >= clearance * clearance
  }

  proof foot_is_nearest(self, point, clearance)
  across = i128(@turn_to(point))
  across * across >= i128(clearance * clearance) * length
}
