import time { Date }
import ./samples { at }

const oblong = [at(0, 0), at(9000, 0), at(9000, 12_000), at(0, 12_000)]

fn thirds_at(points: [Point], x: Int, y: Int, corners: [Point] = oblong) -> List<Third> {
  extent = Extent(Outline(corners), Approach { x, y })
  points.map(point => extent.third_at(point))
}

test "a position that's exactly on a dividing line is in the middle" {
  points = [3999, 4000, 8000, 8001].map(y => at(1000, y))
  expect thirds_at(points, 0, each(1, 1000, 1_000_000)) == [:front, :middle, :middle, :back]
  expect thirds_at(points, 0, -1000) == [:back, :middle, :middle, :front]
}

test "the dividing lines are square to play, at any angle" {
  // The green is 15 m deep along its diagonal, and each middle point is 5 or 10 m along that.
  points = [at(6999, 1000), at(7000, 1000), at(2000, 11_000), at(2000, 11_001)]
  expect thirds_at(points, 3000, 4000) == [:front, :middle, :middle, :back]
}

test "the thirds are of the depth, and not of the area, wherever the green lies" {
  shift = each(0, -100_000_000, 99_000_000)
  wedge = [at(shift + 300, shift + 900), at(shift, shift), at(shift + 900, shift + 100)]
  points = [299, 300, 600, 601].map(x => at(shift + x, shift + 200))
  expect thirds_at(points, 1_000_000, 0, wedge) == [:front, :middle, :middle, :back]
}

fn due_on_four_greens(date: Str) -> List<Third> {
  day = (Date.parse(date) else panic("it's a date")).day_number()
  List.filled_by(4, place => Rotation { approach: Approach { x: 0, y: 1 }, place }.due_on(day))
}

test "the greens take turns from 1 January 2027, and before it too" {
  expect due_on_four_greens("2027-01-01") == [:front, :middle, :back, :front]
  expect due_on_four_greens("2027-01-02") == [:middle, :back, :front, :middle]
  expect due_on_four_greens("2026-12-31") == [:back, :front, :middle, :back]
  expect due_on_four_greens("1969-12-31") == [:front, :middle, :back, :front]
}
