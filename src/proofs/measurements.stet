// Why the outermost meeting is found, and why it tells one point on a line from another.
part of measurements

// Whether the side meets the line no farther out than `bound`, or not at all if there's none.
spec fn is_bounded(start: Sighting, end: Sighting, bound: Length?) -> Bool {
  match bound {
    some(length) => stays_within(start, end, length)
    none => every length: Length { stays_within(start, end, length) }
  }
}

proof fn within_longer(start: Sighting, end: Sighting, short: Length, long: Length) {
  require stays_within(start, end, short), is_no_longer(short, long)
  claim stays_within(start, end, long)

  prove every along: Fraction {
    if is_level(start, end, along) and beyond(start, end, along, short) <= 0 {
      beyond(start, end, along, long) <= 0
    }
  } by {
    out = start.out * (along.whole - along.part) + end.out * along.part
    fractions_in_order(out, along.whole, short.part, short.whole, long.part, long.whole)
  }
}

// If a / b is at most c / d, and that's at most e / f, then so is a / b.
proof fn fractions_in_order(a: Int, b: Int, c: Int, d: Int, e: Int, f: Int) {
  require b > 0, d > 0, f > 0, a * d <= c * b, c * f <= e * d
  claim a * f <= e * b
}

proof fn try_place(start: Sighting, end: Sighting, along: Fraction) {
  claim every length: Length {
    if is_level(start, end, along) and beyond(start, end, along, length) == 0 {
      meets_at(start, end, length)
    }
  }
}

// Of two points that are level, and have the same reach, neither is farther from that hand.
proof fn no_farther_in(
  length: Length,
  outline: Outline,
  approach: Approach,
  a: Point,
  b: Point,
  hand: Hand,
) {
  require approach.ahead(a) == approach.ahead(b)
  require is_reach(length, outline, approach, a, hand), is_reach(length, outline, approach, b, hand)

  spec shift = hand.sign * (approach.to_right(a) - approach.to_right(b))
  claim shift <= 0

  prove every side in outline.sides {
    if meets_at(sight(side.start, a, approach, hand), sight(side.end, a, approach, hand), length) {
      shift <= 0
    }
  } by {
    seen_from_farther_in(
      sight(side.start, a, approach, hand),
      sight(side.end, a, approach, hand),
      sight(side.start, b, approach, hand),
      sight(side.end, b, approach, hand),
      shift,
      length,
    )
  }
}

proof fn seen_from_farther_in(
  start: Sighting,
  end: Sighting,
  new_start: Sighting,
  new_end: Sighting,
  shift: Int,
  length: Length,
) {
  require new_start.ahead == start.ahead, new_start.out == start.out + shift
  require new_end.ahead == end.ahead, new_end.out == end.out + shift
  require meets_at(start, end, length), stays_within(new_start, new_end, length)
  claim shift <= 0
}

// A step that goes neither along a direction nor across it is no step.
proof fn same_offsets(dx: Int, dy: Int, x: Int, y: Int) {
  require dx != 0 or dy != 0, dx * x + dy * y == 0, dy * x - dx * y == 0
  claim x == 0, y == 0
}
