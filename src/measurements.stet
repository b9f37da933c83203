// Measures a cup as staff find it: from the front of the green, and then from its nearer side.
import ./approach { Approach }
import ./geometry { Point }
import ./lengths { Length }
import ./outline { Outline }
import ./thirds { Extent, Third }

// As the golfer sees it.
pub table Hand | letter: Str | sign: Int {
  left         | "L"         | -1
  right        | "R"         | 1
}

// `side` is from the outline on the cup's `hand`.
pub data Measurements { third: Third, depth: Length, front: Length, side: Length, hand: Hand }

// A corner as it's seen from a cup: how far ahead it is, and how far out to one hand.
data Sighting { ahead: Int, out: Int }

fn sight(corner: Point, cup: Point, approach: Approach, hand: Hand) -> Sighting {
  Sighting {
    ahead: approach.ahead(corner) - approach.ahead(cup),
    out: hand.sign * (approach.to_right(corner) - approach.to_right(cup)),
  }
}

// Returns none for a cup that's on or outside the outline.
pub fn measure(outline: Outline, approach: Approach, cup: Point) -> Measurements? {
  if not outline.contains(cup) { return none }

  extent = Extent(outline, approach)
  left = reach(outline, approach, cup, :left)
  right = reach(outline, approach, cup, :right)
  (hand, side) = if left.is_at_most(right) { (Hand.left, left) } else { (Hand.right, right) }
  Measurements {
    third: extent.third_at(cup),
    depth: Length { part: extent.back - extent.front },
    front: Length { part: approach.ahead(cup) - extent.front },
    side,
    hand,
  }
}

// How far out the line through the cup, square to play, last meets the outline. An earlier meeting
// wouldn't do, since on a green with two lobes, the same distance would lead to a point in each.
fn reach(outline: Outline, approach: Approach, cup: Point, hand: Hand) -> Length {
  var farthest: Length? = none
  for side in outline.sides {
    (start, end) = (sight(side.start, cup, approach, hand), sight(side.end, cup, approach, hand))
    out = meeting(start, end) else continue
    if farthest is not some(known) or known.is_at_most(out) { farthest = out }
  }

  farthest else panic("a line through a point inside the outline meets it")
}

// How far out a side last meets that line, if it does.
fn meeting(start: Sighting, end: Sighting) -> Length? {
  if start.ahead == 0 and end.ahead == 0 { return Length { part: max(start.out, end.out) } }
  if min(start.ahead, end.ahead) > 0 or max(start.ahead, end.ahead) < 0 { return none }

  // This is a mean of the two ends, each weighted by how far the other is from the line.
  Length {
    part: i128(start.out) * end.ahead.abs() + i128(end.out) * start.ahead.abs(),
    whole: start.ahead.abs() + end.ahead.abs(),
  }
}
