part of survey

// The square that holds a ball is at least as near to the cup as the ball is.
proof fn holds_the_ball(
  survey: Survey,
  cup: Point,
  ball: Point,
  radius: Int,
  column: Int,
  row: Int,
) {
  require length_squared(ball.x - cup.x, ball.y - cup.y) < radius * radius
  require gap_to_strip(ball.x - survey.origin.x, column, survey.spacing) == 0
  require gap_to_strip(ball.y - survey.origin.y, row, survey.spacing) == 0
  claim is_near(survey, column, row, cup, radius)

  square_grows(gap_to_strip(cup.x - survey.origin.x, column, survey.spacing), ball.x - cup.x)
  square_grows(gap_to_strip(cup.y - survey.origin.y, row, survey.spacing), ball.y - cup.y)
}

proof fn corners_are_steepest(square: Square, spacing: Int, x: Int, y: Int, limit: Int) {
  require 0 <= x <= spacing, 0 <= y <= spacing
  require square.rise_squared() * 1_000_000 <= (limit * spacing) * (limit * spacing)
  claim is_gentle_at(square, spacing, x, y, limit)

  south = square.south_east - square.south_west
  north = square.north_east - square.north_west
  west = square.north_west - square.south_west
  east = square.north_east - square.south_east
  step_x = surface(square, spacing, x + 1, y) - surface(square, spacing, x, y)
  step_y = surface(square, spacing, x, y + 1) - surface(square, spacing, x, y)
  along_x = max(south.abs(), north.abs())
  along_y = max(west.abs(), east.abs())
  blend_is_bounded(step_x, south, north, y, spacing, along_x)
  blend_is_bounded(step_y, west, east, x, spacing, along_y)
  steps_are_bounded(
    step_x,
    step_y,
    along_x,
    along_y,
    spacing,
    (limit * spacing) * (limit * spacing),
  )
}

// At a corner, the surface rises as the two sides that meet there do.
proof fn judge_corner(
  square: Square,
  spacing: Int,
  x: Int,
  y: Int,
  along_x: Int,
  along_y: Int,
  limit: Int,
) {
  require spacing > 0
  require surface(square, spacing, x + 1, y) - surface(square, spacing, x, y) == along_x * spacing
  require surface(square, spacing, x, y + 1) - surface(square, spacing, x, y) == along_y * spacing
  claim if is_gentle_at(square, spacing, x, y, limit) {
    length_squared(along_x, along_y) * 1_000_000 <= (limit * spacing) * (limit * spacing)
  }
}

proof fn blend_is_bounded(blend: Int, a: Int, b: Int, part: Int, whole: Int, most: Int) {
  require blend == a * (whole - part) + b * part
  require 0 <= part <= whole, a.abs() <= most, b.abs() <= most
  claim blend.abs() <= most * whole
}

proof fn steps_are_bounded(x: Int, y: Int, most_x: Int, most_y: Int, scale: Int, allowed: Int) {
  require x.abs() <= most_x * scale, y.abs() <= most_y * scale
  require length_squared(most_x, most_y) * 1_000_000 <= allowed
  claim length_squared(x, y) * 1_000_000 <= allowed * (scale * scale)

  square_grows(x, most_x * scale)
  square_grows(y, most_y * scale)
}
