// Why counting a ray's crossings tells the inside of an outline from the outside.
part of outline

// A chain that ends on the side of a border where it started has crossed it an even number of
// times.
proof fn chain_crossings(sides: [Side], is_beyond: fn(Point) -> Bool, crosses: fn(Side) -> Bool) {
  require sides.size > 0, is_chain(sides)
  require every side in sides {
    crosses(side) == (is_beyond(side.start) != is_beyond(side.end))
  }

  claim (sides.count(crosses) % 2 == 0)
    == (is_beyond(sides[0].start) == is_beyond(sides[sides.size - 1].end))

  if sides.size > 1 { chain_crossings(sides[..sides.size - 1], is_beyond, crosses) }
}

// For a point that isn't inside the box, the sides that cross its ray are those with one end here.
spec fn is_under_ray(corner: Point, point: Point, low: Point) -> Bool {
  corner.y <= point.y and if point.y <= low.y { corner.x > point.x } else { point.x <= low.x }
}

proof fn ray_from_outside(side: Side, point: Point, low: Point, high: Point) {
  require is_in_box(side.start, low, high), is_in_box(side.end, low, high), not lies_on(side, point)
  require not (low.x < point.x < high.x and low.y < point.y < high.y)
  claim crosses_ray(side, point)
    == (is_under_ray(side.start, point, low) != is_under_ray(side.end, point, low))

  in_line_and_between(side, point)
}

pub proof fn inside_is_in_the_box(outline: Outline, point: Point) {
  spec low = outline.low
  spec high = outline.high
  claim if encloses(outline, point) { low.x < point.x < high.x and low.y < point.y < high.y }

  if is_off_the_line(outline.sides, point)
      and not (low.x < point.x < high.x and low.y < point.y < high.y) {
    prove every side in outline.sides {
      crosses_ray(side, point)
        == (is_under_ray(side.start, point, low) != is_under_ray(side.end, point, low))
    } by {
      ray_from_outside(side, point, low, high)
    }

    chain_crossings(
      outline.sides,
      corner => is_under_ray(corner, point, low),
      side => crosses_ray(side, point),
    )
  }
}

// Whether a place on the side is in the box that has `a` and `b` at opposite corners.
spec fn is_boxed_at(side: Side, along: Fraction, a: Point, b: Point) -> Bool {
  x = (side.start.x - a.x) * along.whole + (side.end.x - side.start.x) * along.part
  y = (side.start.y - a.y) * along.whole + (side.end.y - side.start.y) * along.part
  0 <= along.part <= along.whole
    and along.whole > 0
    and is_between(0, x, (b.x - a.x) * along.whole)
    and is_between(0, y, (b.y - a.y) * along.whole)
}

spec fn misses_box(side: Side, a: Point, b: Point) -> Bool {
  every along: Fraction { not is_boxed_at(side, along, a, b) }
}

proof fn try_place(side: Side, along: Fraction, a: Point, b: Point) {
  require misses_box(side, a, b)
  claim not is_boxed_at(side, along, a, b)
}

proof fn clear_side_misses_box(side: Side, cup: Point, ball: Point, clearance: Int) {
  require not comes_within(side, cup, clearance)
  require length_squared(ball.x - cup.x, ball.y - cup.y) < clearance * clearance
  claim misses_box(side, cup, ball)

  prove every along: Fraction {
    if is_boxed_at(side, along, cup, ball) { is_nearer_at(side, along, cup, clearance) }
  } by {
    box_is_in_circle(
      (cup.x - side.start.x) * along.whole - (side.end.x - side.start.x) * along.part,
      (cup.y - side.start.y) * along.whole - (side.end.y - side.start.y) * along.part,
      ball.x - cup.x,
      ball.y - cup.y,
      along.whole,
      clearance,
    )
  }
}

proof fn box_is_in_circle(x: Int, y: Int, width: Int, depth: Int, scale: Int, radius: Int) {
  require scale > 0, x.abs() <= (width * scale).abs(), y.abs() <= (depth * scale).abs()
  require length_squared(width, depth) < radius * radius
  claim length_squared(x, y) < radius * radius * scale * scale

  square_grows(x, width * scale)
  square_grows(y, depth * scale)
  mul_monotonic(length_squared(width, depth) + 1, radius * radius, scale * scale)
}

// Moving along x only changes whether a side crosses the ray by stepping over that side.
proof fn step_along_x(side: Side, cup: Point, ball: Point) {
  require misses_box(side, cup, ball)
  claim not lies_on(side, ball)
  claim crosses_ray(side, ball) == crosses_ray(side, Point { x: cup.x, y: ball.y })

  prove every along: Fraction {
    if is_at(side, along, ball) { is_boxed_at(side, along, cup, ball) }
  }

  level = Fraction { part: (ball.y - side.start.y).abs(), whole: (side.end.y - side.start.y).abs() }
  try_place(side, level, cup, ball)
}

// Whether a ray passes over the corner as it moves along y, from the cup until it's level with the
// ball.
spec fn is_swept(corner: Point, cup: Point, ball: Point) -> Bool {
  corner.x > cup.x and (corner.y <= cup.y) != (corner.y <= ball.y)
}

// Moving along y changes whether a side crosses the ray each time that it sweeps over one of its
// ends.
proof fn step_along_y(side: Side, cup: Point, ball: Point) {
  require misses_box(side, cup, ball)
  claim (crosses_ray(side, cup) != crosses_ray(side, Point { x: cup.x, y: ball.y }))
    == (is_swept(side.start, cup, ball) != is_swept(side.end, cup, ball))

  in_line = Fraction {
    part: (cup.x - side.start.x).abs(),
    whole: (side.end.x - side.start.x).abs(),
  }

  try_place(side, in_line, cup, ball)
}

// Every corner is the end of two sides, so those changes come in pairs.
proof fn walk_along_y(sides: [Side], cup: Point, ball: Point) {
  spec bend = Point { x: cup.x, y: ball.y }

  require is_closed(sides), every side in sides { misses_box(side, cup, ball) }

  claim crossings(sides, cup) % 2 == crossings(sides, bend) % 2

  prove every side in sides {
    (crosses_ray(side, cup) != crosses_ray(side, bend))
      == (is_swept(side.start, cup, ball) != is_swept(side.end, cup, ball))
  } by {
    step_along_y(side, cup, ball)
  }

  chain_crossings(
    sides,
    corner => is_swept(corner, cup, ball),
    side => crosses_ray(side, cup) != crosses_ray(side, bend),
  )
  changes_give_parity(sides, cup, bend)
}

proof fn changes_give_parity(sides: [Side], a: Point, b: Point) {
  claim (crossings(sides, a) + crossings(sides, b)) % 2
    == sides.count(side => crosses_ray(side, a) != crosses_ray(side, b)) % 2

  if sides.size > 0 { changes_give_parity(sides[..sides.size - 1], a, b) }
}
