// Reads a green's outline and survey from a file such as this one:
//
//     outline
//     0 0
//     2 0
//     0 1
//     approach 0 1    # optional
//     origin 0 0
//     spacing 1
//     heights 3 2     # columns, then rows
//     5.00 5.01 5.02
//     5.00 5.01 ?
import ./approach { Approach }
import ./fields { Mistake, not_a, read_approach, read_count, read_height, read_point, read_spacing }
import ./geometry { Point }
import ./outline { Outline }
import ./spots { Green }
import ./survey { Height, Jump, Survey, jumps_at }

data Line { number: Int, words: List<Str> }

// The lines that have more than a comment, and how many of them have been read.
type Reader { lines: List<Line>, done: Size = 0 }

fn Reader.new(text: Str) -> Reader {
  var lines = List<Line>()
  for index, line in text.lines() {
    // An editor may show a new line there, and after a comment, that line would be lost.
    if line.trim_end().has('\r') {
      fail Mistake { line: index + 1, message: "a CR isn't followed by an LF" }
    }

    words = line.cut('#').0.words().list()
    if not words.is_empty() { lines.push(Line { number: index + 1, words }) }
  }

  Reader { lines }
}

// The next line, which has to have the keyword and the number of words that `form` has.
fn Reader.heading(edit self, form: Str) -> Line {
  line = @lines.get(@done) else fail Mistake { message: "the file ends before its line \"{form}\"" }
  expected = form.words().list()
  if line.words[0] != expected[0] or line.words.size != expected.size {
    fail not_a(line.words.join(" "), line.number, "\"{form}\"")
  }

  @done += 1
  copy line
}

fn Reader.outline(edit self) -> Outline {
  start = @heading("outline").number
  var corners = List<Point>()
  while @lines.get(@done) is some(line) and line.words[0] is not "approach" | "origin" {
    [x, y] = line.words else fail not_a(line.words.join(" "), line.number, `"X Y" or "origin X Y"`)
    corners.push(read_point(x, y, line.number))
    @done += 1
  }

  Outline(corners) catch bad { fail Mistake { line: start, message: bad.message } }
}

fn Reader.approach(edit self) -> Approach? {
  if @lines.get(@done)?.words[0] != "approach" { return none }

  line = @heading("approach X Y")
  read_approach(line.words[1], line.words[2], line.number)
}

// The file gives the grid's size, since a lost cell or row would move all the heights after it.
fn Reader.heights(edit self) -> List<List<Height?>> {
  size = @heading("heights COLUMNS ROWS")
  column_count = read_count(size.words[1], size.number)
  row_count = read_count(size.words[2], size.number)

  var rows = List<List<Height?>>()
  for line in @lines[@done..] {
    if line.words.size != column_count {
      message =
        "expected {column_count.with_noun("height", "heights")}, but found {line.words.size}"
      fail Mistake { line: line.number, message }
    }

    rows.push(line.words.map(word => read_height(word, line.number)))
  }

  if rows.size != row_count {
    message = "expected {row_count.with_noun("row", "rows")} of heights, but found {rows.size}"
    fail Mistake { line: size.number, message }
  }

  rows
}

fn Reader.survey(edit self) -> Survey {
  origin_line = @heading("origin X Y")
  origin = read_point(origin_line.words[1], origin_line.words[2], origin_line.number)
  spacing_line = @heading("spacing METRES")
  spacing = read_spacing(spacing_line.words[1], spacing_line.number)
  survey = Survey { origin, spacing, heights: @heights() }
  if survey.first_jump() is some(jump) {
    fail jump_mistake(jump, @lines.last_items(survey.heights.size))
  }

  survey
}

// `rows` has the line for each row of heights. They're quoted as written, to be easy to search for.
fn jump_mistake(jump: Jump, rows: [Line]) -> Mistake {
  heights = [jump.start, jump.end].map(point => rows[point.row].words[point.column]).join(" and ")
  problem = "the neighbouring heights {heights} differ by more than 2 m plus the spacing"
  Mistake { line: rows[jump.end.row].number, message: "{problem}; write ? for a missing height" }
}

pub fn read_green(text: Str) -> Green {
  claim if succeeds {
    every column: Int, row: Int { not jumps_at(result.survey, column, row) }
  }

  var reader = Reader(text)
  outline = reader.outline()
  approach = reader.approach()
  Green { outline, approach, survey: reader.survey() }
}
