// Finds whether steep or unsurveyed ground is near a point, without visiting every square.
//
// A fine survey has tens of thousands of squares within the slope radius of each spot. So the bad
// squares of each row are listed once, and only the nearest on either side of a spot are looked at.
import ./geometry { Distance, Point, is_between }
import ./survey { Slope, Survey, is_gentle, is_measured, is_near, is_surveyed, strips_near }

pub type Terrain {
  pub readonly survey: read Survey,
  pub readonly limit: Slope,
  steep: List<List<Int>>,  // These two have a list of columns for each row of the survey.
  unmeasured: List<List<Int>>,
}
  claim @steep.size == @survey.heights.size and @unmeasured.size == @survey.heights.size
  claim every row, columns in @steep { are_the_steep(columns, @survey, row, @limit) }
  claim every row, columns in @unmeasured { are_the_unmeasured(columns, @survey, row) }

spec fn is_ascending(columns: [Int]) -> Bool {
  every later in 0..columns.size {
    every earlier in 0..later { columns[earlier] < columns[later] }
  }
}

spec fn is_steep(survey: Survey, column: Int, row: Int, limit: Int) -> Bool {
  survey.square(column, row) is some(square)
    and square.rise_squared() * 1_000_000 > (limit * survey.spacing) * (limit * survey.spacing)
}

spec fn are_the_steep(columns: [Int], survey: Survey, row: Int, limit: Int) -> Bool {
  is_ascending(columns)
    and every column: Int { columns.has(column) == is_steep(survey, column, row, limit) }
}

// The squares just off each end of the row stand for all the ground beyond them.
spec fn are_the_unmeasured(columns: [Int], survey: Survey, row: Int) -> Bool {
  is_ascending(columns) and 0 <= row < survey.heights.size and every column: Int {
    columns.has(column)
      == (-1 <= column < survey.heights[row].size and not is_measured(survey, column, row))
  }
}

pub fn Terrain.new(survey: Survey, limit: Slope) -> Terrain {
  claim result.survey == survey and result.limit == limit

  Terrain {
    survey,
    limit,
    steep: List.filled_by(survey.heights.size, row => steep_in(survey, row, limit)),
    unmeasured: List.filled_by(survey.heights.size, row => unmeasured_in(survey, row)),
  }
}

fn steep_in(survey: Survey, row: Int, limit: Slope) -> List<Int> {
  require 0 <= row < survey.heights.size
  claim are_the_steep(result, survey, row, limit)

  allowed = i128(limit * survey.spacing)
  var columns = List<Int>()
  for column in 0..survey.heights[row].size {
    invariant every c: Int {
      columns.has(c) == (c < column and is_steep(survey, c, row, limit))
    }

    square = survey.square(column, row) else continue
    if i128(square.rise_squared()) * 1_000_000 > allowed * allowed { columns.push(column) }
  }

  columns
}

fn unmeasured_in(survey: Survey, row: Int) -> List<Int> {
  require 0 <= row < survey.heights.size
  claim are_the_unmeasured(result, survey, row)

  var columns = List<Int>()
  for column in -1..survey.heights[row].size {
    if survey.square(column, row) is none { columns.push(column) }
  }

  columns
}

// Whether all the ground within `radius` of the point was surveyed.
pub fn Terrain.covers(self, point: Point, radius: Distance) -> Bool {
  claim result == is_surveyed(@survey, point, radius)

  rows = strips_near(point.y - @survey.origin.y, radius, @survey.spacing)
  for row in rows.first..rows.end {
    invariant every c: Int, r: Int {
      if r < row and is_near(@survey, c, r, point, radius) { is_measured(@survey, c, r) }
    }

    if not @covers_row(row, point, radius) { return false }
  }

  true
}

fn Terrain.covers_row(self, row: Int, point: Point, radius: Distance) -> Bool {
  claim result == every column: Int {
    if is_near(@survey, column, row, point, radius) { is_measured(@survey, column, row) }
  }

  // The point's own column is the nearest of all, and may be beyond the grid.
  own = (point.x - @survey.origin.x).floor_div(@survey.spacing)
  prove every far: Int, nearer: Int {
    if is_near(@survey, far, row, point, radius) and is_between(far, nearer, own) {
      is_near(@survey, nearer, row, point, radius)
    }
  }

  if @survey.square(own, row) is none { return not @survey.reaches(own, row, point, radius) }

  prove @unmeasured[row].has(-1) and @unmeasured[row].has(@survey.heights[row].size - 1)
  not any_is_near(@survey, @unmeasured[row], row, point, radius)
}

// Whether some surveyed square within `radius` of the point is steeper than the limit. This says
// nothing about the ground that wasn't surveyed, so ask `covers` too.
pub fn Terrain.is_too_steep(self, point: Point, radius: Distance) -> Bool {
  claim result == not is_gentle(@survey, point, radius, @limit)

  rows = strips_near(point.y - @survey.origin.y, radius, @survey.spacing)
  for row in max(rows.first, 0)..min(rows.end, @steep.size) {
    invariant every c: Int, r: Int {
      if r < row and is_near(@survey, c, r, point, radius) { not is_steep(@survey, c, r, @limit) }
    }

    if any_is_near(@survey, @steep[row], row, point, radius) { return true }
  }

  false
}

fn any_is_near(survey: Survey, columns: [Int], row: Int, point: Point, radius: Distance) -> Bool {
  proved require is_ascending(columns)
  claim result == any column in columns { is_near(survey, column, row, point, radius) }

  if columns.is_empty() { return false }

  // The squares only get nearer on the way to the point's own column, from either side.
  own = (point.x - survey.origin.x).floor_div(survey.spacing)
  split = columns.partition_point(column => column < own)
  prove every index, far in columns {
    nearer = columns[if index < split { split - 1 } else { split }]
    if is_near(survey, far, row, point, radius) { is_near(survey, nearer, row, point, radius) }
  }

  (split > 0 and survey.reaches(columns[split - 1], row, point, radius))
    or (split < columns.size and survey.reaches(columns[split], row, point, radius))
}
