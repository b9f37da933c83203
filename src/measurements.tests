import ./model { world_from }
import ./samples { at }

fn in_centimetres(corners: [Point], approach: Approach, cup: Point) -> Text {
  found = measure(Outline(corners), approach, cup) else return "none"
  lengths = [found.depth, found.front, found.side].map(length => "{length.centimetres(approach)}")
  "{found.third.name} {lengths.join(" ")} {found.hand.letter}"
}

const north = Approach { x: 0, y: 1000 }
const oblong = [at(0, 0), at(9000, 0), at(9000, 12_000), at(0, 12_000)]

test "left and right are the golfer's, whichever way the corners run" {
  corners = each(copy oblong[..], oblong.reversed())
  cup = at(2000, 3000)
  expect in_centimetres(corners, north, cup) == "front 1200 300 200 L"
  expect in_centimetres(corners, Approach { x: 0, y: -1 }, cup) == "back 1200 900 200 R"
  expect in_centimetres(corners, Approach { x: 7, y: 0 }, cup) == "front 900 200 300 R"
  expect in_centimetres(corners, Approach { x: -7, y: 0 }, cup) == "back 900 700 300 L"
}

test "the nearer side is judged before rounding, and an exact tie is left" {
  expect in_centimetres(oblong, north, at(4500, 6000)) == "middle 1200 600 450 L"
  expect in_centimetres(oblong, north, at(4501, 6000)) == "middle 1200 600 450 R"
  expect in_centimetres(oblong, Approach { x: -1, y: 3 }, at(4500, 6000)).ends_with("474 L")
}

// A wide lobe on the left, and a narrow one on the right that ends at y = 8 m in `tip`.
fn two_lobes(tip: [Point]) -> List<Point> {
  rest = [at(9000, 4000), at(7000, 4000), at(7000, 12_000), at(0, 12_000), at(0, 0), at(12_000, 0)]
  tip + rest
}

test "the side is the outermost meeting, even if that's just a corner or runs along the outline" {
  corners =
    two_lobes(each(copy [at(12_000, 8000)][..], copy [at(12_000, 8000), at(9000, 8000)][..]))
  expect in_centimetres(corners, north, at(6500, 8000)) == "middle 1200 800 550 R"
  expect in_centimetres(corners, north, at(6500, 8001)) == "back 1200 800 50 R"
}

test "a cup on or outside the outline has no measurements" {
  cup = each(at(0, 5000), at(12_000, 8000), at(8000, 6000), at(-100_000_000, 100_000_000))
  expect in_centimetres(two_lobes([at(12_000, 8000)]), north, cup) == "none"
}

test "the widest green is measured, however far out it lies and however long its approach is" {
  (x, y) = (each(-100_000_000, 99_750_000), each(-100_000_000, 99_750_000))
  square = [at(x, y), at(x + 250_000, y), at(x + 250_000, y + 250_000), at(x, y + 250_000)]
  longest = Approach { x: 1_000_000, y: 1_000_000 }
  expect in_centimetres(square, longest, at(x + 125_001, y + 125_000))
    == "middle 35355 17678 17678 R"

  wedge = [square[0], square[2], square[3]]
  expect in_centimetres(wedge, longest, at(x + 2, y + 249_999)) == "middle 35355 17678 0 L"
}

test "measurements agree with a slow model" {
  for seed in 0..200 {
    world = world_from(u64(seed))
    for x in -750..=750 by 125 {
      for y in -750..=750 by 125 {
        cup = at(x, y)
        expect in_centimetres(world.corners, world.approach, cup)
          == if world.holds(cup) { world.measurements(cup, cm => "{cm}") } else { "none" }
      }
    }
  }
}
