import ./geometry { max_coordinate }
import ./samples { at }

fn outline_of(metres: [(Int, Int)]) -> Outline {
  Outline(metres.map(((x, y)) => at(x * 1000, y * 1000)))
}

// A square of 10 m, less its far right quarter.
const l_shape: List<(Int, Int)> = [(0, 0), (10, 0), (10, 5), (5, 5), (5, 10), (0, 10)]

test "an L holds just the points inside it, whichever way it's listed" {
  outline = outline_of(if each(true, false) { l_shape } else { l_shape.reversed() })
  for x in -1000..=11_000 by 500 {
    for y in -1000..=11_000 by 500 {
      is_inside = 0 < x < 10_000 and 0 < y < 10_000 and (x < 5000 or y < 5000)
      expect outline.contains(at(x, y)) == is_inside
    }
  }
}

test "a diamond holds just the points inside it, even level with its corners" {
  outline = outline_of([(0, -4), (4, 0), (0, 4), (-4, 0)])
  for x in -5000..=5000 by 500 {
    for y in -5000..=5000 by 500 {
      expect outline.contains(at(x, y)) == (x.abs() + y.abs() < 4000)
    }
  }
}

test "exactly the clearance is enough, from a side, a slanted side or an inner corner" {
  outline = outline_of(l_shape)
  expect outline.is_clear_of(at(2000, 3000), 2000)
  expect not outline.is_clear_of(at(1999, 3000), 2000)
  expect outline.is_clear_of(at(4400, 4200), 1000)
  expect not outline.is_clear_of(at(4400, 4200), 1001)

  triangle = outline_of([(0, 0), (40, 0), (0, 30)])
  expect triangle.is_clear_of(at(19_400, 14_200), 1000)
  expect not triangle.is_clear_of(at(19_400, 14_200), 1001)
}

test "the farthest coordinates don't overflow" {
  side = Side {
    start: at(-max_coordinate, -max_coordinate),
    end: at(max_coordinate, max_coordinate),
  }

  expect side.is_clear_of(at(-max_coordinate, max_coordinate), max_coordinate)
}

test "repeated corners are harmless" {
  expect outline_of([(0, 0), (4, 0), (4, 0), (0, 3), (0, 0)]).sides.size == 3
}

test "an outline that can't be a green's is refused" {
  expect outline_of([]) fails :no_area
  expect outline_of([(1, 1), (1, 1), (1, 1)]) fails :no_area
  expect outline_of([(0, 0), (1, 1), (3, 3)]) fails :no_area
  expect outline_of([(0, 0), (9, 9), (9, 0), (0, 9)]) fails :crosses_itself
  expect outline_of([(0, 0), (9, 0), (0, 9), (9, 9)]) fails :crosses_itself
  expect outline_of([(0, 0), (9, 0), (5, 0), (5, 5)]) fails :crosses_itself
  expect outline_of([(0, 0), (251, 0), (0, 9)]) fails :too_wide
  expect outline_of([(0, 0), (9, 0), (0, 251)]) fails :too_wide
  expect outline_of([(0, 0), (250, 0), (0, 250)]).sides.size == 3
}

test "two sides meet just when they share a point" {
  // Between the points of this grid, sides can only meet at halves, thirds and so on to eighths.
  grid = List.filled_by(9, index => at(index % 3 * 840, index / 3 * 840))
  sides = grid.flat_map(start => grid.map(end => Side { start, end }))
  for side in sides {
    var places = List<Point>()
    for whole in 1..=8 {
      for part in 0..=whole {
        x = side.start.x + (side.end.x - side.start.x) * part / whole
        places.push(at(x, side.start.y + (side.end.y - side.start.y) * part / whole))
      }
    }

    for other in sides {
      expect side.meets(other) == places.any(place => other.holds(place))
    }
  }
}

test "a long outline is refused wherever two of its corners are swapped" {
  corners = List.filled_by(20, index => at(index * 1000, index * index * 100))
  expect Outline(corners).sides.size == 20
  for a in 0..20 {
    for b in 0..a {
      var swapped = copy corners
      swapped.swap(a, b)
      expect Outline(swapped) fails :crosses_itself
    }
  }
}
