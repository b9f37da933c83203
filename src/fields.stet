// Reads the numbers in the greenkeeper's files. One that's too fine is refused, and never rounded.
import ./approach { Approach, Component }
import ./geometry { Coordinate, Point }
import ./survey { Height, PositiveDistance }

// A mistake in a file. It has no line if it's about the whole file.
pub data Mistake { line: Int? = none, message: Text }

// Its units are the millimetres that the planner works in.
pub type Metres = Decimal(3)

// Its units are those of a Slope.
pub type Percent = Decimal(2)
type FineMetres = Decimal(4)
type Thousandths = Decimal(3)

pub fn read_point(x: Str, y: Str, line: Int) -> Point {
  Point { x: read_coordinate(x, line), y: read_coordinate(y, line) }
}

fn read_coordinate(word: Str, line: Int) -> Coordinate {
  if Metres.read(word) is some(metres) and Coordinate.of(metres.units) is some(value) {
    return value
  }

  fail not_a(word, line, "a coordinate from -100000 to 100000 m, with at most 3 decimals")
}

pub fn read_approach(x_word: Str, y_word: Str, line: Int) -> Approach {
  (x, y) = (read_component(x_word, line), read_component(y_word, line))
  if x == 0 and y == 0 {
    fail Mistake { line, message: "an approach of 0 0 has no direction" }
  }

  Approach { x, y }
}

fn read_component(word: Str, line: Int) -> Component {
  if Thousandths.read(word) is some(number) and Component.of(number.units) is some(value) {
    return value
  }

  fail not_a(word, line, "a number from -1000 to 1000, with at most 3 decimals")
}

pub fn read_spacing(word: Str, line: Int) -> PositiveDistance {
  if Metres.read(word) is some(metres) and PositiveDistance.of(metres.units) is some(value) {
    return value
  }

  fail not_a(word, line, "a spacing from 0.001 to 100000 m, with at most 3 decimals")
}

// A question mark is a point that wasn't surveyed.
pub fn read_height(word: Str, line: Int) -> Height? {
  if word == "?" { return none }
  if FineMetres.read(word) is some(metres) and Height.of(metres.units) is some(value) {
    return value
  }

  fail not_a(word, line, "a height from -1000 to 9000 m, with at most 4 decimals, or ? for none")
}

pub fn read_count(word: Str, line: Int) -> Int {
  if word.to_int() is some(count) and count > 0 { return count }
  fail not_a(word, line, "a whole number above 0")
}

pub fn not_a(word: Str, line: Int, expected: Str) -> Mistake {
  Mistake { line, message: "expected {expected}, but found \"{word}\"" }
}
