// Exact lengths along the direction of play and across it, and how they're rounded for a tape.
import big { Integer }
import ./approach { Approach }

// It's part / whole of a millimetre, divided by the approach's length.
pub data Length { part: i128, whole: Int = 1 } where whole > 0

pub spec fn is_no_longer(a: Length, b: Length) -> Bool { a.part * b.whole <= b.part * a.whole }

pub fn Length.is_at_most(self, other: Length) -> Bool {
  claim result == is_no_longer(self, other)

  @part * other.whole <= other.part * @whole
}

// Whether the length is at least this many millimetres. Squares are compared, since the approach's
// length may be irrational.
spec fn reaches(length: Length, approach: Approach, millimetres: Int) -> Bool {
  scale = length.whole * length.whole * (approach.x * approach.x + approach.y * approach.y)
  millimetres <= 0 or millimetres * millimetres * scale <= length.part * length.part
}

// Rounds to the nearest centimetre, with halves up.
pub fn Length.centimetres(self, approach: Approach) -> Int {
  require @part >= 0
  claim reaches(self, approach, 10 * result - 5) and not reaches(self, approach, 10 * result + 5)

  // A half is a whole number of millimetres, so dropping a part of one can't cross it.
  part = Integer.from_i128(@part)
  scale = Integer.from_int(approach.x * approach.x + approach.y * approach.y)
    .mul_int(@whole)
    .mul_int(@whole)
  division = part.mul(part).div_rem_floor(scale) else panic("an approach has a length")
  square = division.quotient.to_int() else panic("a green is at most 250 m across")
  rounded = (square.isqrt() + 5) / 10
  proof against_root(10 * rounded - 5, square.isqrt(), square, scale.value(), @part * @part)
  proof against_root(10 * rounded + 5, square.isqrt(), square, scale.value(), @part * @part)
  rounded
}

// A whole number compares with the root of total / scale as it does with that root rounded down.
proof fn against_root(number: Int, root: Int, square: Int, scale: Int, total: Int) {
  require square * scale <= total < (square + 1) * scale
  require 0 <= root, root * root <= square < (root + 1) * (root + 1)
  claim (number <= 0 or number * number * scale <= total) == (number <= root)

  if number > root { mul_monotonic(square + 1, number * number, scale) }
}
