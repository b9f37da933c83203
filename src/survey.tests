import ./samples { at }
import ./terrain { Terrain }

// A survey of the ground from (0, 0) to (10 m, 10 m), with a height for each metre.
fn survey_of(height: fn(Int, Int) -> Height?) -> Survey {
  heights = List.filled_by(11, row => List.filled_by(11, column => height(column, row)))
  Survey { origin: at(0, 0), spacing: 1000, heights }
}

test "a slope is measured straight downhill, and may equal the limit" {
  survey = survey_of((x, y) => 300 * x - 400 * y)  // 3% one way and 4% the other make 5%.
  expect not Terrain(survey, 500).is_too_steep(at(5000, 5000), 1000)
  expect Terrain(survey, 499).is_too_steep(at(5000, 5000), 1000)
  expect survey.percent_near(at(5000, 5000), 1000) == 5.0
}

test "a bank counts once it's within the radius" {
  survey = survey_of((x, _) => if x >= 7 { 1000 } else { 0 })
  expect not Terrain(survey, 0).is_too_steep(at(5000, 5000), 1000)
  expect Terrain(survey, 999).is_too_steep(at(5001, 5000), 1000)
}

test "a ridge's two sides don't cancel out, and nor do a saddle's" {
  ridge = survey_of((x, _) => -500 * (x - 5).abs())
  expect Terrain(ridge, 499).is_too_steep(at(5000, 5000), 100)

  saddles = survey_of((x, y) => 500 * ((x + y) % 2))
  expect Terrain(saddles, 707).is_too_steep(at(5500, 5500), 100)
  expect not Terrain(saddles, 708).is_too_steep(at(5500, 5500), 100)
}

test "one missing height leaves its four squares unknown" {
  survey = survey_of((x, y) => if x == 5 and y == 5 { none } else { 0 })
  terrain = Terrain(survey, 0)
  expect not terrain.covers(at(5000, 5000), 1)
  expect terrain.covers(at(7000, 5000), 1000)
  expect not terrain.covers(at(6999, 5000), 1000)
  expect terrain.covers(at(3400, 3200), 1000)
  expect not terrain.covers(at(3400, 3200), 1001)
}

test "the ground beyond the grid is unknown" {
  survey = survey_of((_, _) => 0)
  terrain = Terrain(survey, 0)
  expect terrain.covers(at(1000, 9000), 1000) and terrain.covers(at(9000, 1000), 1000)
  for point in [at(999, 5000), at(9001, 5000), at(5000, 999), at(5000, 9001), at(-50_000, 0)] {
    expect not terrain.covers(point, 1000)
  }

  empty = Survey { ..survey, heights: [] }
  expect not Terrain(empty, 0).covers(at(0, 0), 1)
}

test "bad squares at the far end of the widest grid don't overflow" {
  row: List<Height?> = List.filled_by(100, column => if column < 99 { 0 } else { 90_000_000 })
  survey = Survey { origin: at(0, 0), spacing: 100_000_000, heights: [row, row] }
  terrain = Terrain(survey, 300)
  expect terrain.covers(at(5000, 5000), 1000) and not terrain.is_too_steep(at(5000, 5000), 1000)
}
