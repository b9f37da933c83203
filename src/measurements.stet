// Measures a cup as staff find it: from the front of the green, and then from its nearer side.
import ./approach { Approach }
import ./geometry { Fraction, Point, Side }
import ./lengths { Length, is_no_longer }
import ./outline { Outline, encloses }
import ./thirds { Extent, Third, extent_of }

part proofs/measurements

// As the golfer sees it.
pub table Hand | letter: Str | sign: Int {
  left         | "L"         | -1
  right        | "R"         | 1
}

// `side` is from the outline on the cup's `hand`.
pub data Measurements { third: Third, depth: Length, front: Length, side: Length, hand: Hand }

// A corner as it's seen from a cup: how far ahead it is, and how far out to one hand.
data Sighting { ahead: Int, out: Int }

fn sight(corner: Point, cup: Point, approach: Approach, hand: Hand) -> Sighting {
  Sighting {
    ahead: approach.ahead(corner) - approach.ahead(cup),
    out: hand.sign * (approach.to_right(corner) - approach.to_right(cup)),
  }
}

// Whether the place on a side is on the line through the cup, square to play.
spec fn is_level(start: Sighting, end: Sighting, along: Fraction) -> Bool {
  0 <= along.part <= along.whole
    and along.whole > 0
    and start.ahead * (along.whole - along.part) + end.ahead * along.part == 0
}

// Positive if the place on a side is farther out than `length`, and 0 if it's just that far.
spec fn beyond(start: Sighting, end: Sighting, along: Fraction, length: Length) -> Int {
  (start.out * (along.whole - along.part) + end.out * along.part) * length.whole
    - length.part * along.whole
}

spec fn meets_at(start: Sighting, end: Sighting, length: Length) -> Bool {
  opaque
  any along: Fraction {
    is_level(start, end, along) and beyond(start, end, along, length) == 0
  }
}

spec fn stays_within(start: Sighting, end: Sighting, length: Length) -> Bool {
  opaque
  every along: Fraction {
    if is_level(start, end, along) { beyond(start, end, along, length) <= 0 }
  }
}

// Whether the line through a point, square to play, meets the outline that far out and no farther.
spec fn is_reach(
  length: Length,
  outline: Outline,
  approach: Approach,
  point: Point,
  hand: Hand,
) -> Bool {
  is_met = any side in outline.sides {
    meets_at(
      sight(side.start, point, approach, hand),
      sight(side.end, point, approach, hand),
      length,
    )
  }

  is_met and every side in outline.sides {
    stays_within(
      sight(side.start, point, approach, hand),
      sight(side.end, point, approach, hand),
      length,
    )
  }
}

// Whether someone who tapes the two distances ends up at the point.
spec fn leads_to(found: Measurements, outline: Outline, approach: Approach, point: Point) -> Bool {
  found.front.whole == 1
    and approach.ahead(point) == extent_of(outline, approach).front + found.front.part
    and is_reach(found.side, outline, approach, point, found.hand)
}

// No other point has the measurements of a cup.
pub proof fn measurements_lead_to_one_point(
  found: Measurements,
  outline: Outline,
  approach: Approach,
  cup: Point,
  other: Point,
) {
  require leads_to(found, outline, approach, cup), leads_to(found, outline, approach, other)
  claim other == cup

  no_farther_in(found.side, outline, approach, cup, other, found.hand)
  no_farther_in(found.side, outline, approach, other, cup, found.hand)
  same_offsets(approach.x, approach.y, cup.x - other.x, cup.y - other.y)
}

// Returns none for a cup that's on or outside the outline.
pub fn measure(outline: Outline, approach: Approach, cup: Point) -> Measurements? {
  claim (result is not none) == encloses(outline, cup)
  claim if result is some(found) { leads_to(found, outline, approach, cup) }
  claim if result is some(found) {
    whole = extent_of(outline, approach)
    found.third == whole.third_at(cup)
      and found.depth.whole == 1
      and found.depth.part == whole.back - whole.front
  }

  // The other side is no nearer, and it's farther if it's the left.
  claim if result is some(found) {
    any other: Length {
      match found.hand {
        :left => is_reach(other, outline, approach, cup, :right) and is_no_longer(found.side, other)
        :right =>
          is_reach(other, outline, approach, cup, :left) and not is_no_longer(other, found.side)
      }
    }
  }

  if not outline.contains(cup) { return none }

  extent = Extent(outline, approach)
  left = reach(outline, approach, cup, :left)
  right = reach(outline, approach, cup, :right)
  (hand, side) = if left.is_at_most(right) { (Hand.left, left) } else { (Hand.right, right) }
  Measurements {
    third: extent.third_at(cup),
    depth: Length { part: extent.back - extent.front },
    front: Length { part: approach.ahead(cup) - extent.front },
    side,
    hand,
  }
}

// How far out the line through the cup, square to play, last meets the outline. An earlier meeting
// wouldn't do, since on a green with two lobes, the same distance would lead to a point in each.
fn reach(outline: Outline, approach: Approach, cup: Point, hand: Hand) -> Length {
  claim is_reach(result, outline, approach, cup, hand)

  var farthest: Length? = none
  for index, side in outline.sides {
    invariant match farthest {
      some(known) => any earlier in outline.sides[..index] {
        meets_at(
          sight(earlier.start, cup, approach, hand),
          sight(earlier.end, cup, approach, hand),
          known,
        )
      }
      none => true
    }

    invariant every earlier in outline.sides[..index] {
      is_bounded(
        sight(earlier.start, cup, approach, hand),
        sight(earlier.end, cup, approach, hand),
        farthest,
      )
    }

    (start, end) = (sight(side.start, cup, approach, hand), sight(side.end, cup, approach, hand))
    out = meeting(start, end) else continue
    prove every a: Sighting, b: Sighting, short: Length, long: Length {
      if stays_within(a, b, short) and is_no_longer(short, long) { stays_within(a, b, long) }
    } by {
      within_longer(a, b, short, long)
    }

    if farthest is not some(known) or known.is_at_most(out) { farthest = out }
  }

  farthest else panic("a line through a point inside the outline meets it")
}

// How far out a side last meets that line, if it does.
fn meeting(start: Sighting, end: Sighting) -> Length? {
  claim is_bounded(start, end, result)
  claim if result is some(length) { meets_at(start, end, length) }

  proof try_place(start, end, Fraction { part: 0, whole: 1 })
  proof try_place(start, end, Fraction { part: 1, whole: 1 })
  proof try_place(start, end, Fraction {
    part: start.ahead.abs(),
    whole: start.ahead.abs() + end.ahead.abs(),
  })

  if start.ahead == 0 and end.ahead == 0 { return Length { part: max(start.out, end.out) } }
  if min(start.ahead, end.ahead) > 0 or max(start.ahead, end.ahead) < 0 { return none }

  // This is a mean of the two ends, each weighted by how far the other is from the line.
  Length {
    part: i128(start.out) * end.ahead.abs() + i128(end.out) * start.ahead.abs(),
    whole: start.ahead.abs() + end.ahead.abs(),
  }
}
