// A green's outline, and the rule that a cup keeps clear of it.
import ./geometry {
  Distance, Fraction, Point, Side, comes_within, crosses_ray, in_line_and_between, is_at,
  is_between, is_nearer_at, length_squared, lies_on, square_grows,
}

part proofs/outline

// No real green is half this wide. A wider outline is in the wrong unit, and would take too long to
// search.
const max_width = 250_000

pub type Outline {
  pub readonly sides: List<Side>,
  pub readonly low: Point,  // `low` and `high` are the corners of the box around it.
  pub readonly high: Point,
}
  claim is_closed(@sides)
  claim every side in @sides {
    is_in_box(side.start, @low, @high) and is_in_box(side.end, @low, @high)
  }

// Whether each side starts where the one before it ends.
spec fn is_chain(sides: [Side]) -> Bool {
  every index in 1..sides.size { sides[index - 1].end == sides[index].start }
}

spec fn is_closed(sides: [Side]) -> Bool {
  sides.size > 0 and is_chain(sides) and sides[sides.size - 1].end == sides[0].start
}

spec fn is_in_box(point: Point, low: Point, high: Point) -> Bool {
  low.x <= point.x <= high.x and low.y <= point.y <= high.y
}

pub table BadOutline | message: Str {
  no_area            | "the outline needs three corners that aren't in a line"
  crosses_itself     | "the outline crosses or touches itself; list its corners in order"
  too_wide           | "the outline is over 250 m across; give its corners in metres"
}

// The sides from each of the first `count` corners to the next, apart from those of no length.
spec fn sides_between(corners: [Point], count: Int) -> [Side] {
  if count <= 0 or count > corners.size { return [] }
  side = Side {
    start: corners[count - 1],
    end: corners[if count == corners.size { 0 } else { count }],
  }

  sides_between(corners, count - 1) + if side.start == side.end { [] } else { [side] }
}

// The corners may run either way around, and the first may be repeated at the end.
pub fn Outline.new(corners: [Point]) -> Outline {
  claim if succeeds { result.sides == sides_between(corners, corners.size) }
  claim if succeeds { not any_sides_meet(result.sides) }

  var sides = List<Side>()
  for index, start in corners {
    // So far, no corner has been dropped or moved.
    invariant sides == sides_between(corners, index)
    invariant every side in sides { corners.has(side.start) and corners.has(side.end) }
    invariant if corners.size > 0 {
      reached = corners[if index == corners.size { 0 } else { index }]
      if sides.size == 0 {
        reached == corners[0]
      } else {
        sides[0].start == corners[0] and sides[sides.size - 1].end == reached
      }
    }

    end = corners[(index + 1) % corners.size]
    if start != end { sides.push(Side { start, end }) }
  }

  first = sides.first() else fail BadOutline.no_area
  if corners.all(corner => first.turn_to(corner) == 0) { fail BadOutline.no_area }

  var low = first.start, high = first.start
  for index, corner in corners {
    invariant every earlier in corners[..index] { is_in_box(earlier, low, high) }

    low = Point { x: min(low.x, corner.x), y: min(low.y, corner.y) }
    high = Point { x: max(high.x, corner.x), y: max(high.y, corner.y) }
  }

  if max(high.x - low.x, high.y - low.y) > max_width { fail BadOutline.too_wide }
  if crosses_itself(sides) { fail BadOutline.crosses_itself }
  Outline { sides, low, high }
}

// Neighbouring sides share a corner, so only the others are compared.
spec fn any_sides_meet(sides: [Side]) -> Bool {
  any later in 0..sides.size { meets_an_earlier_side(sides, later) }
}

spec fn meets_an_earlier_side(sides: [Side], later: Int) -> Bool {
  any earlier in 0..sides.size {
    earlier + 1 < later < sides.size
      and later - earlier < sides.size - 1
      and sides[earlier].meets(sides[later])
  }
}

fn crosses_itself(sides: [Side]) -> Bool {
  claim result == any_sides_meet(sides)

  for later in 2..sides.size {
    first = if later == sides.size - 1 { 1 } else { 0 }
    if sides[first..later - 1].any(side => side.meets(sides[later])) { return true }
  }

  false
}

// Whether the point is inside the outline, and not on it. A ray from such a point crosses the
// outline an odd number of times.
pub spec fn encloses(outline: Outline, point: Point) -> Bool {
  opaque
  is_off_the_line(outline.sides, point) and crossings(outline.sides, point) % 2 == 1
}

spec fn is_off_the_line(sides: [Side], point: Point) -> Bool {
  every side in sides { not lies_on(side, point) }
}

spec fn crossings(sides: [Side], point: Point) -> Int {
  sides.count(side => crosses_ray(side, point))
}

pub fn Outline.contains(self, point: Point) -> Bool {
  claim result == encloses(self, point)
  claim if result { @low.x < point.x < @high.x and @low.y < point.y < @high.y }

  proof inside_is_in_the_box(self, point)
  if not (@low.x < point.x < @high.x and @low.y < point.y < @high.y) { return false }

  var is_inside = false
  for index, side in @sides {
    invariant is_off_the_line(@sides[..index], point)
    invariant is_inside == (crossings(@sides[..index], point) % 2 == 1)

    if not min(side.start.y, side.end.y) <= point.y <= max(side.start.y, side.end.y) { continue }
    if side.holds(point) { return false }
    if side.crosses_ray_from(point) { is_inside = not is_inside }
  }

  is_inside
}

pub spec fn keeps_clear(outline: Outline, point: Point, clearance: Int) -> Bool {
  every side in outline.sides { not comes_within(side, point, clearance) }
}

pub fn Outline.is_clear_of(self, point: Point, clearance: Distance) -> Bool {
  claim result == keeps_clear(self, point, clearance)

  @sides.all(side => side.is_clear_of(point, clearance))
}

// What the rules about the outline are for: wherever a ball lies within `clearance` of a cup that
// meets them, it's on the green. So the green ends only at its outline, and since nothing beyond
// the outline's box is on it, no ground outside the outline can pass for green.
pub proof fn ball_lies_on_the_green(outline: Outline, cup: Point, ball: Point, clearance: Int) {
  require encloses(outline, cup), keeps_clear(outline, cup, clearance)
  require length_squared(ball.x - cup.x, ball.y - cup.y) < clearance * clearance
  claim encloses(outline, ball)

  // The way from the cup to the ball goes along y and then along x, and meets no side.
  bend = Point { x: cup.x, y: ball.y }
  prove every side in outline.sides { misses_box(side, cup, ball) } by {
    clear_side_misses_box(side, cup, ball, clearance)
  }

  prove every side in outline.sides {
    not lies_on(side, ball) and crosses_ray(side, ball) == crosses_ray(side, bend)
  } by {
    step_along_x(side, cup, ball)
  }

  walk_along_y(outline.sides, cup, ball)
}
