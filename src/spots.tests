import ./samples { at, level_green, spots_of, square_green, usual }

test "a level green is usable from 2 m in" {
  spots = spots_of(level_green(6), usual)
  expect spots.size == 59 * 59

  usable = spots.filter(spot => spot.is_usable())
  expect usable.size == 21 * 21
  expect usable.first()?.at == at(2000, 2000) and usable.last()?.at == at(4000, 4000)
}

test "each spot knows every rule that it breaks" {
  // The ground climbs by 10% beyond x = 7 m, and wasn't surveyed beyond y = 7 m.
  green = square_green(10, (x, y) => if y > 7 { none } else { 1000 * max(x - 7, 0) })
  for spot in spots_of(green, usual) {
    Point { x, y } = spot.at
    expect spot.is_near_edge == (min(x, y) < 2000 or max(x, y) > 8000)
    expect spot.is_unsurveyed == (y > 6000)
    if y <= 7000 { expect spot.is_steep == (x > 6000) }
    if y >= 8000 { expect not spot.is_steep }
  }
}

test "spots are at whole tenths of a metre, wherever the outline is" {
  outline = Outline([at(-250, -130), at(-20, -130), at(-20, 40), at(-250, 40)])
  expect spots_of(Green { ..level_green(1), outline }, usual).map(spot => spot.at)
    == [at(-200, -100), at(-100, -100), at(-200, 0), at(-100, 0)]
}
