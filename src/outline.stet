// A green's outline, and the rule that a cup keeps clear of it.
import ./geometry { Distance, Point, Side, comes_within }

// No real green is half this wide. A wider outline is in the wrong unit, and would take too long to
// search.
const max_width = 250_000

pub type Outline {
  pub readonly sides: List<Side>,
  pub readonly low: Point,  // `low` and `high` are the corners of the box around it.
  pub readonly high: Point,
}

pub table BadOutline | message: Str {
  no_area            | "the outline needs three corners that aren't in a line"
  crosses_itself     | "the outline crosses or touches itself; list its corners in order"
  too_wide           | "the outline is over 250 m across; give its corners in metres"
}

// The corners may run either way around, and the first may be repeated at the end.
pub fn Outline.new(corners: [Point]) -> Outline {
  var sides = List<Side>()
  for index, start in corners {
    end = corners[(index + 1) % corners.size]
    if start != end { sides.push(Side { start, end }) }
  }

  first = sides.first() else fail BadOutline.no_area
  if corners.all(corner => first.turn_to(corner) == 0) { fail BadOutline.no_area }

  var low = first.start, high = first.start
  for corner in corners {
    low = Point { x: min(low.x, corner.x), y: min(low.y, corner.y) }
    high = Point { x: max(high.x, corner.x), y: max(high.y, corner.y) }
  }

  if max(high.x - low.x, high.y - low.y) > max_width { fail BadOutline.too_wide }
  if crosses_itself(sides) { fail BadOutline.crosses_itself }
  Outline { sides, low, high }
}

// Neighbouring sides share a corner, so only the others are compared.
fn crosses_itself(sides: [Side]) -> Bool {
  for later in 2..sides.size {
    first = if later == sides.size - 1 { 1 } else { 0 }
    if sides[first..later - 1].any(side => side.meets(sides[later])) { return true }
  }

  false
}

// Whether the point is inside the outline, and not on it.
pub fn Outline.contains(self, point: Point) -> Bool {
  claim if result { @low.x < point.x < @high.x and @low.y < point.y < @high.y }

  if not (@low.x < point.x < @high.x and @low.y < point.y < @high.y) { return false }

  // A ray from a point inside, toward greater x, crosses the outline an odd number of times.
  var is_inside = false
  for side in @sides {
    if not min(side.start.y, side.end.y) <= point.y <= max(side.start.y, side.end.y) { continue }
    if side.meets(Side { start: point, end: point }) { return false }

    turn = side.turn_to(point)
    rises_past = side.start.y <= point.y < side.end.y and turn > 0
    falls_past = side.end.y <= point.y < side.start.y and turn < 0
    if rises_past or falls_past { is_inside = not is_inside }
  }

  is_inside
}

pub spec fn keeps_clear(outline: Outline, point: Point, clearance: Int) -> Bool {
  every side in outline.sides { not comes_within(side, point, clearance) }
}

pub fn Outline.is_clear_of(self, point: Point, clearance: Distance) -> Bool {
  claim result == keeps_clear(self, point, clearance)

  @sides.all(side => side.is_clear_of(point, clearance))
}
