// A grid of surveyed heights, and the slopes that follow from it.
//
// Inside each square of the grid, the ground is the bilinear surface through its four corners. If a
// corner wasn't surveyed, or the square is outside the grid, nothing is known about it.
import ./geometry { Distance, Point, length_squared, square_grows }

part proofs/survey

// In tenths of a millimetre, from -1,000 m to 9,000 m. That refuses the -9999 and 9999 that other
// programs write for "no data", which would otherwise look like level ground.
pub type Height = Int where -10_000_000 <= it <= 90_000_000

// In hundredths of a percent.
pub type Slope = Int where 0 <= it <= 10_000
pub type PositiveDistance = Distance where it > 0

// `heights[row][column]` is at `origin` plus (column, row) times `spacing`.
pub data Survey { origin: Point, spacing: PositiveDistance, heights: List<List<Height?>> }

// The heights at a square's corners, named as on a map where x grows to the east and y to the
// north.
pub data Square { south_west: Height, south_east: Height, north_west: Height, north_east: Height }

// The height that was measured at a point of the grid, if any was.
pub spec fn measured(survey: Survey, column: Int, row: Int) -> Height? {
  if not (0 <= row < survey.heights.size and 0 <= column < survey.heights[row].size) { return none }
  survey.heights[row][column]
}

fn Survey.height(self, column: Int, row: Int) -> Height? {
  claim result == measured(self, column, row)

  heights = try @heights.get(row)
  try heights.get(column)
}

// Neighbouring heights may differ by this many millimetres more than the spacing.
const jump_allowance = 2000

// Whether both heights were measured, and they differ by more than 2 m plus the spacing.
spec fn is_jump(a: Height?, b: Height?, spacing: Int) -> Bool {
  a is some(one) and b is some(other) and (one - other).abs() > (2000 + spacing) * 10
}

// Whether there's a jump to this point from the one before it, in its row or in its column.
pub spec fn jumps_at(survey: Survey, column: Int, row: Int) -> Bool {
  here = measured(survey, column, row)
  is_jump(measured(survey, column - 1, row), here, survey.spacing)
    or is_jump(measured(survey, column, row - 1), here, survey.spacing)
}

pub data GridPoint { column: Size, row: Size }

// Two neighbours whose heights are so far apart that one is probably a filler for "no data".
pub data Jump { start: GridPoint, end: GridPoint }

// Returns a jump that ends in the earliest row, if there's any.
pub fn Survey.first_jump(self) -> Jump? {
  claim match result {
    some(jump) => jumps_at(self, jump.end.column, jump.end.row) and every column: Int, row: Int {
      if jumps_at(self, column, row) { row >= jump.end.row }
    }
    none => every column: Int, row: Int { not jumps_at(self, column, row) }
  }

  limit = (jump_allowance + @spacing) * 10
  for row, heights in @heights {
    for column, cell in heights {
      height = cell else continue
      end = GridPoint { column, row }
      if @height(column - 1, row) is some(west) and (height - west).abs() > limit {
        return Jump { start: GridPoint { column: column - 1, row }, end }
      }

      if @height(column, row - 1) is some(south) and (height - south).abs() > limit {
        return Jump { start: GridPoint { column, row: row - 1 }, end }
      }
    }
  }

  none
}

// Whether all four corners of a square were measured.
pub spec fn is_measured(survey: Survey, column: Int, row: Int) -> Bool {
  measured(survey, column, row) is not none
    and measured(survey, column + 1, row) is not none
    and measured(survey, column, row + 1) is not none
    and measured(survey, column + 1, row + 1) is not none
}

pub fn Survey.square(self, column: Int, row: Int) -> Square? {
  claim (result is not none) == is_measured(self, column, row)
  claim if result is some(square) {
    measured(self, column, row) == square.south_west
      and measured(self, column + 1, row) == square.south_east
      and measured(self, column, row + 1) == square.north_west
      and measured(self, column + 1, row + 1) == square.north_east
  }

  if row < 0 or row >= @heights.size - 1 { return none }
  south = @heights[row]
  north = @heights[row + 1]
  if column < 0 or column >= min(south.size, north.size) - 1 { return none }

  Square {
    south_west: try south[column],
    south_east: try south[column + 1],
    north_west: try north[column],
    north_east: try north[column + 1],
  }
}

// The square of the most that the ground rises over one spacing, anywhere in the square. A bilinear
// surface is steepest at a corner, where its steepest side along x meets its steepest along y.
pub fn Square.rise_squared(self) -> Size {
  along_x = max((@south_east - @south_west).abs(), (@north_east - @north_west).abs())
  along_y = max((@north_west - @south_west).abs(), (@north_east - @south_east).abs())
  along_x * along_x + along_y * along_y
}

// How far `offset` is outside the strip of squares with this index.
pub spec fn gap_to_strip(offset: Int, index: Int, spacing: Int) -> Int {
  max(max(index * spacing - offset, offset - (index + 1) * spacing), 0)
}

// Whether any part of a square is nearer than `radius` to the point.
pub spec fn is_near(survey: Survey, column: Int, row: Int, point: Point, radius: Int) -> Bool {
  x = gap_to_strip(point.x - survey.origin.x, column, survey.spacing)
  y = gap_to_strip(point.y - survey.origin.y, row, survey.spacing)
  length_squared(x, y) < radius * radius
}

pub fn Survey.reaches(self, column: Int, row: Int, point: Point, radius: Distance) -> Bool {
  claim result == is_near(self, column, row, point, radius)

  west = @origin.x + column * @spacing - point.x
  south = @origin.y + row * @spacing - point.y
  x = max(max(west, -west - @spacing), 0)
  y = max(max(south, -south - @spacing), 0)
  x < radius and y < radius and x * x + y * y < radius * radius  // A far square's would overflow.
}

// The columns or rows, from `first` up to but not including `end`, that may be near a point.
pub data Strips { first: Int, end: Int }

pub fn strips_near(offset: Int, radius: Distance, spacing: PositiveDistance) -> Strips {
  claim every index: Int {
    if gap_to_strip(offset, index, spacing) < radius { result.first <= index < result.end }
  }

  Strips {
    first: (offset - radius).floor_div(spacing),
    end: (offset + radius).floor_div(spacing) + 1,
  }
}

pub spec fn is_surveyed(survey: Survey, point: Point, radius: Int) -> Bool {
  every column: Int, row: Int {
    if is_near(survey, column, row, point, radius) { is_measured(survey, column, row) }
  }
}

// A square's `rise_squared` if it's surveyed and near the point, and otherwise 0.
spec fn rise_near(survey: Survey, column: Int, row: Int, point: Point, radius: Int) -> Int {
  square = survey.square(column, row) else return 0
  if is_near(survey, column, row, point, radius) { square.rise_squared() } else { 0 }
}

// The greatest `rise_squared` of the surveyed squares within `radius` of the point.
fn Survey.steepest_near(self, point: Point, radius: Distance) -> Size {
  claim every column: Int, row: Int { rise_near(self, column, row, point, radius) <= result }

  claim result == 0
    or any column: Int, row: Int { rise_near(self, column, row, point, radius) == result }

  columns = strips_near(point.x - @origin.x, radius, @spacing)
  rows = strips_near(point.y - @origin.y, radius, @spacing)
  var steepest: Size = 0
  for row in max(rows.first, 0)..min(rows.end, @heights.size) {
    invariant every c: Int, r: Int {
      if r < row { rise_near(self, c, r, point, radius) <= steepest }
    }

    for column in max(columns.first, 0)..min(columns.end, @heights[row].size) {
      invariant every c: Int, r: Int {
        if r < row or (r == row and c < column) { rise_near(self, c, r, point, radius) <= steepest }
      }

      invariant steepest == 0
        or any c: Int, r: Int { rise_near(self, c, r, point, radius) == steepest }

      square = @square(column, row) else continue
      rise = square.rise_squared()
      if rise > steepest and @reaches(column, row, point, radius) { steepest = rise }
    }
  }

  steepest
}

// The slope is rise / (10 * spacing), and the limit is `limit` / 10,000.
pub spec fn is_gentle(survey: Survey, point: Point, radius: Int, limit: Int) -> Bool {
  every column: Int, row: Int {
    if is_near(survey, column, row, point, radius) and survey.square(column, row) is some(square) {
      square.rise_squared() * 1_000_000 <= (limit * survey.spacing) * (limit * survey.spacing)
    }
  }
}

// The steepest slope near the point, for showing to people.
pub fn Survey.percent_near(self, point: Point, radius: Distance) -> F64 {
  F64(@steepest_near(point, radius)).sqrt() * 10.0 / F64(@spacing)
}

// The estimated height at (x, y) from a square's south-west corner, times the spacing squared.
pub spec fn surface(square: Square, spacing: Int, x: Int, y: Int) -> Int {
  (square.south_west * (spacing - x) + square.south_east * x) * (spacing - y)
    + (square.north_west * (spacing - x) + square.north_east * x) * y
}

// Whether the surface is within the limit at (x, y), going by a millimetre's step along each axis.
pub spec fn is_gentle_at(square: Square, spacing: Int, x: Int, y: Int, limit: Int) -> Bool {
  step_x = surface(square, spacing, x + 1, y) - surface(square, spacing, x, y)
  step_y = surface(square, spacing, x, y + 1) - surface(square, spacing, x, y)
  length_squared(step_x, step_y) * 1_000_000
    <= (limit * spacing) * (limit * spacing) * (spacing * spacing)
}

// What the rules about squares are for: wherever a ball lies within `radius` of a cup that meets
// them, it's on surveyed ground that's no steeper than the limit.
pub proof fn ball_lies_on_gentle_ground(
  survey: Survey,
  cup: Point,
  ball: Point,
  radius: Int,
  limit: Int,
) {
  require is_surveyed(survey, cup, radius), is_gentle(survey, cup, radius, limit)
  require length_squared(ball.x - cup.x, ball.y - cup.y) < radius * radius

  spec x = ball.x - survey.origin.x
  spec y = ball.y - survey.origin.y
  spec spacing = survey.spacing
  claim is_measured(survey, x.floor_div(spacing), y.floor_div(spacing))
  claim survey.square(x.floor_div(spacing), y.floor_div(spacing)) is some(square)
    and is_gentle_at(square, spacing, x.floor_mod(spacing), y.floor_mod(spacing), limit)

  holds_the_ball(survey, cup, ball, radius, x.floor_div(spacing), y.floor_div(spacing))
  if survey.square(x.floor_div(spacing), y.floor_div(spacing)) is some(square) {
    corners_are_steepest(square, spacing, x.floor_mod(spacing), y.floor_mod(spacing), limit)
  }
}

// The estimate passes through every height that was measured.
pub proof fn surface_meets_the_corners(square: Square, spacing: Int) {
  claim surface(square, spacing, 0, 0) == square.south_west * spacing * spacing
  claim surface(square, spacing, spacing, 0) == square.south_east * spacing * spacing
  claim surface(square, spacing, 0, spacing) == square.north_west * spacing * spacing
  claim surface(square, spacing, spacing, spacing) == square.north_east * spacing * spacing
}

// No slope is overstated: a square that's judged too steep is over the limit at one of its corners.
pub proof fn steep_square_has_a_steep_corner(
  square: Square,
  spacing: PositiveDistance,
  limit: Int,
) {
  require square.rise_squared() * 1_000_000 > (limit * spacing) * (limit * spacing)
  claim any x: Int, y: Int {
    (x == 0 or x == spacing)
      and (y == 0 or y == spacing)
      and not is_gentle_at(square, spacing, x, y, limit)
  }

  south = square.south_east - square.south_west
  north = square.north_east - square.north_west
  west = square.north_west - square.south_west
  east = square.north_east - square.south_east
  (y, along_x) = if south.abs() >= north.abs() { (0, south) } else { (spacing, north) }
  (x, along_y) = if west.abs() >= east.abs() { (0, west) } else { (spacing, east) }

  // The steepest corner is where the steepest side along x meets the steepest along y.
  prove square.rise_squared() == length_squared(along_x, along_y)
  judge_corner(square, spacing, x, y, along_x, along_y, limit)
}
