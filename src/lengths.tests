// Its length is 5.
const diagonal = Approach { x: 3, y: -4 }

test "a half rounds up, and anything less rounds down" {
  expect [0, 24, 25, 74, 75].map(part => Length { part }.centimetres(diagonal)) == [0, 0, 1, 1, 2]
}

test "a length that's a hair under a half rounds down, where a float would see a half" {
  whole = 500_000_000_000
  half = i128(249_995) * 1_000_000 * whole
  longest = Approach { x: 600_000, y: 800_000 }
  expect Length { part: half, whole }.centimetres(longest) == 25_000
  expect Length { part: half - 1, whole }.centimetres(longest) == 24_999
}

test "an approach's length needn't be a whole number" {
  // 6,000 divided by the root of 2 is 4,242.6.
  expect Length { part: 6000 }.centimetres(Approach { x: -1, y: 1 }) == 424
}

test "lengths are compared exactly" {
  (third, two_sixths) = (Length { part: 1, whole: 3 }, Length { part: 2, whole: 6 })
  expect third.is_at_most(two_sixths) and two_sixths.is_at_most(third)
  expect not third.is_at_most(Length { part: 333_333_333_333, whole: 1_000_000_000_000 })
}
