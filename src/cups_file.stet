// Reads the record of a course's cups, which is a CSV file.
import csv
import time
import ./fields { Mistake, not_a, read_point }
import ./recovery { Cup }

const header = "date,green,x,y"

pub data Row { line: Int, green: Text, cup: Cup }

// A row that names none of the `greens` is a mistake. If it were skipped, a mistyped name would
// leave a hole unprotected.
pub fn read_cups(text: Str, greens: [Text]) -> List<Row> {
  claim if succeeds {
    every row in result { greens.has(row.green) }
  }

  read_rows(text, greens) catch csv.ParseError(e) {
    fail Mistake { line: e.line, message: "{e.kind.message()}" }
  }
}

fn read_rows(text: Str, greens: [Text]) -> List<Row> {
  claim if succeeds {
    every row in result { greens.has(row.green) }
  }

  var reader = csv.reader(text, ',')
  if not reader.next() or reader.row.map(name => name.trim().lower_ascii()).join(",") != header {
    fail Mistake { message: "the first line has to be \"{header}\"" }
  }

  var rows = List<Row>()
  while reader.next() {
    line = reader.line
    cells = reader.row.map(cell => cell.trim())
    if cells.all(cell => cell.is_empty()) { continue }  // Spreadsheets leave such rows behind.

    [date, green, x, y] = cells else fail not_a(cells.join(","), line, header)
    day = time.Date.parse(date) else fail not_a(date, line, "a date such as 2027-05-31")
    if not greens.any(name => name == green) {
      fail Mistake { line, message: "there's no file \"{green}.green\" for this cup's green" }
    }

    rows.push(Row { line, green, cup: Cup { day: day.day_number(), at: read_point(x, y, line) } })
  }

  rows
}
