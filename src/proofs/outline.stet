// Why counting a ray's crossings tells the inside of an outline from the outside.
part of outline

// A chain that ends on the side of a border where it started has crossed it an even number of
// times.
proof fn chain_crossings(sides: [Side], is_beyond: fn(Point) -> Bool, crosses: fn(Side) -> Bool) {
  require sides.size > 0, is_chain(sides)
  require every side in sides {
    crosses(side) == (is_beyond(side.start) != is_beyond(side.end))
  }

  claim (sides.count(crosses) % 2 == 0)
    == (is_beyond(sides[0].start) == is_beyond(sides[sides.size - 1].end))

  if sides.size > 1 { chain_crossings(sides[..sides.size - 1], is_beyond, crosses) }
}

// For a point that isn't inside the box, the sides that cross its ray are those with one end here.
spec fn is_under_ray(corner: Point, point: Point, low: Point) -> Bool {
  corner.y <= point.y and if point.y <= low.y { corner.x > point.x } else { point.x <= low.x }
}

proof fn ray_from_outside(side: Side, point: Point, low: Point, high: Point) {
  require is_in_box(side.start, low, high), is_in_box(side.end, low, high), not lies_on(side, point)
  require not (low.x < point.x < high.x and low.y < point.y < high.y)
  claim crosses_ray(side, point)
    == (is_under_ray(side.start, point, low) != is_under_ray(side.end, point, low))

  in_line_and_between(side, point)
}

pub proof fn inside_is_in_the_box(outline: Outline, point: Point) {
  spec low = outline.low
  spec high = outline.high
  claim if encloses(outline, point) { low.x < point.x < high.x and low.y < point.y < high.y }

  if is_off_the_line(outline.sides, point)
      and not (low.x < point.x < high.x and low.y < point.y < high.y) {
    prove every side in outline.sides {
      crosses_ray(side, point)
        == (is_under_ray(side.start, point, low) != is_under_ray(side.end, point, low))
    } by {
      ray_from_outside(side, point, low, high)
    }

    chain_crossings(
      outline.sides,
      corner => is_under_ray(corner, point, low),
      side => crosses_ray(side, point),
    )
  }
}
