import random
import ./samples { at, green_text, spots_of }
import ./spots { Limits }
import ./survey { PositiveDistance }

const sample = """
  # The practice green
  outline
  0 0
  2.5 0

  0 1.001
  origin -0.5 0
  spacing 4.5
  heights 3 2  # columns, then rows
  5.00\t5.01 5.0234
  -1 0 ?
  """

fn mistake_with(old_text: Str, new_text: Str) -> Text {
  _ = read_green(sample.replace(old_text, new_text)) catch e {
    return "{e.line else 0}: {e.message}"
  }

  "no mistake"
}

test "a green is read exactly, even as Windows saves it" {
  green = read_green(each(Text(sample), "\u{feff}" + sample.replace("\n", "\r\n")))
  expect green.outline.sides.map(side => side.start) == [at(0, 0), at(2500, 0), at(0, 1001)]
  expect green.survey.origin == at(-500, 0) and green.survey.spacing == 4500
  expect green.survey.heights == [[50_000, 50_100, 50_234], [-10_000, 0, none]]
}

type Heights = List<Height?> where it.size > 0

test "any survey reads back as it was written" (
  origin: Point,
  spacing: PositiveDistance,
  cells: Heights,
  width: u8,
) {
  columns = 1 + Int(width) % cells.size
  heights = List.filled_by(cells.size / columns, row => copy cells[row * columns..][..columns])
  check_reading(Survey { origin, spacing, heights })

  // At 10 km apart, no heights make a jump.
  wide = Survey { origin, spacing: 10_000_000, heights }
  expect read_green(green_text([at(0, 0), at(1, 0), at(0, 1)], wide)).survey == wide
}

// The rows that complete a pair of neighbours which are too far apart, found by trying every pair.
fn rows_with_jumps(survey: Survey) -> List<Int> {
  var points = List<(Int, Int, Int)>(), rows = List<Int>()
  for y, row in survey.heights {
    for x, cell in row {
      if cell is some(height) { points.push((x, y, height)) }
    }
  }

  for (x, y, height) in points {
    for (other_x, other_y, other_height) in points {
      are_neighbours = (x - other_x).abs() + (y - other_y).abs() == 1
      if are_neighbours and height > other_height + 20_000 + survey.spacing * 10 {
        rows.push(max(y, other_y))
      }
    }
  }

  rows
}

// Expects the survey to be refused at its first jump, or to read back exactly if it has none.
fn check_reading(survey: Survey) {
  text = green_text([at(0, 0), at(1, 0), at(0, 1)], survey)  // Its heights start on line 8.
  line = rows_with_jumps(survey).min().map(row => row + 8)
  green = read_green(text) catch mistake {
    expect mistake.line == line and mistake.message.ends_with("write ? for a missing height")
    return
  }

  expect line is none and green.survey == survey
}

test "a survey is refused just if neighbours are too far apart, wherever they are" {
  var rng = random.new(0), refused_count = 0
  for _ in 0..2000 {
    spacing = [1, 20, 1000, 12_345][rng.below(4)]
    ground = rng.below(1_000_000) - 100_000
    limit = 20_000 + spacing * 10
    var odd: List<Height?> = [none, none, 0, -9_990_000, 9_990_000]
    for step in [limit, limit + 1, -limit, -limit - 1] { odd.push(ground + step) }

    columns = 1 + rng.below(4)
    heights: List<List<Height?>> = List.filled_by(1 + rng.below(4), _ => {
      List.filled_by(columns, _ => if rng.below(4) == 0 {
        odd[rng.below(odd.size)]
      } else {
        ground
      })
    })

    survey = Survey { origin: at(0, 0), spacing, heights }
    check_reading(survey)
    if not rows_with_jumps(survey).is_empty() { refused_count += 1 }
  }

  // The surveys have to be varied enough to try both answers.
  expect 500 < refused_count < 1500
}

test "a long outline keeps every corner, wherever it is" {
  (west, south) = each((0, 0), (-100_000_000, 99_750_000))
  corners = List.filled_by(500, index => at(west + index * 499, south + index * index))
  expect read_green(green_text(corners, read_green(sample).survey)).outline.sides
      .map(side => side.start)
    == corners
}

test "a lost or extra height is refused" {
  expect mistake_with("0 ?", "0") == "11: expected 3 heights, but found 2"
  expect mistake_with("0 ?", "0 ? 1") == "11: expected 3 heights, but found 4"
  expect mistake_with("-1 0 ?", "") == "9: expected 2 rows of heights, but found 1"
  expect mistake_with("3 2", "3 1") == "9: expected 1 row of heights, but found 2"
}

test "a jump is reported at its own line, with both heights as they were written" {
  expect mistake_with("5.0234", "-999.0")
    .starts_with("10: the neighbouring heights 5.01 and -999.0 ")
  expect mistake_with("-1 0 ?", "# the back\n\n? ? 99.90\n# the end")
    .starts_with("13: the neighbouring heights 5.0234 and 99.90 ")
}

test "a comment can't swallow a line that an editor shows after it" {
  expect mistake_with("2.5 0\n", "2.5 0  # the front\r2.5 1\n") == "4: a CR isn't followed by an LF"
}

test "no other mark for missing data passes as a height" {
  word = each("-9999", "9999", "NaN", "inf", "-", ".", "5,01", "5.00001")
  expect mistake_with("?", word).starts_with("11: expected a height from -1000 to 9000 m")
}

test "the highest and lowest ground is read, and nothing beyond it" {
  wide = sample.replace("spacing 4.5", "spacing 10000")
  expect read_green(wide.replace("-1 0 ?", "-1000 9000 ?")).survey.heights[1]
    == [-10_000_000, 90_000_000, none]
  expect mistake_with("?", each("-1000.0001", "9000.0001")).starts_with("11: expected a height")
}

test "other mistakes are reported with their lines" {
  expect mistake_with(sample, "") == `0: the file ends before its line "outline"`
  expect mistake_with("outline", "") == `3: expected "outline", but found "0 0"`
  expect mistake_with("2.5 0", "2.5,0") == `4: expected "X Y" or "origin X Y", but found "2.5,0"`
  expect mistake_with("2.5 0", "100000.001 0").starts_with("4: expected a coordinate")
  expect mistake_with("1.001", "1.0001").starts_with("6: expected a coordinate")
  expect mistake_with("1.001", "0") == "2: the outline needs three corners that aren't in a line"
  expect mistake_with("-0.5 0", "1") == `7: expected "origin X Y", but found "origin 1"`
  expect mistake_with("4.5", "0").starts_with("8: expected a spacing")
  expect mistake_with("3 2", "3 0") == `9: expected a whole number above 0, but found "0"`
}

test "any approach reads back as it was written, and changes nothing else" (approach: Approach?) {
  plain = read_green(sample)
  corners = plain.outline.sides.map(side => side.start)
  expect read_green(green_text(corners, plain.survey, approach)) == Green { ..plain, approach }
}

fn mistake_before_origin(lines: Str) -> Text { mistake_with("origin", "{lines}\norigin") }

test "an approach may be as long or as short as its numbers allow" {
  expect mistake_before_origin(each("approach -1000 1000", "approach 0 -0.001")) == "no mistake"
}

test "an approach with no direction is reported with its line" {
  expect mistake_before_origin(each("approach 0 0", "approach -0 0.000"))
    == "7: an approach of 0 0 has no direction"
}

test "an approach that's too long or too fine is refused, and not rounded" {
  word = each("1000.001", "-1000.001", "0.0001", "north")
  expect mistake_before_origin(each("approach {word} 1", "approach 1 {word}"))
    == "7: expected a number from -1000 to 1000, with at most 3 decimals, but found \"{word}\""
}

test "an approach is one whole line, just before the origin" {
  expect mistake_before_origin("approach 1") == `7: expected "approach X Y", but found "approach 1"`
  next = each("approach 1 0", "0 1")
  expect mistake_before_origin("approach 0 1\n{next}")
    == "8: expected \"origin X Y\", but found \"{next}\""
  expect mistake_with("spacing", "approach 0 1\nspacing").starts_with(`8: expected "spacing`)
}

test "a damaged file is refused, or can be inspected" (position: u16, byte: Ascii?) {
  var damaged = copy sample.bytes
  index = Int(position) % damaged.size
  if byte is some(new_byte) { damaged[index] = new_byte } else { damaged.truncate(index) }
  green = read_green(damaged.utf8_lossy()) catch _ { return }
  limits = Limits {
    max_slope: 300,
    slope_radius: 100,
    edge: 0,
    recovery_distance: 0,
    recovery_days: 0,
  }

  _ = spots_of(green, limits)
}
