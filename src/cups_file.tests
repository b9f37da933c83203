import ./samples { at }

const greens: List<Text> = ["1", "practice, upper"]

fn mistake_in(text: Str) -> Text {
  _ = read_cups(text, greens) catch e { return "{e.line else 0}: {e.message}" }
  "no mistake"
}

test "cups are read as a spreadsheet saves them" {
  text = "\u{feff}Date,Green,X,Y\r\n1970-01-03, 1 ,1.5,-2\r\n,,,\r\n\r\n1970-01-02,\"practice, upper\",0,0.001"
  expect read_cups(text, greens) == [
    Row { line: 2, green: "1", cup: Cup { day: 2, at: at(1500, -2000) } },
    Row { line: 5, green: "practice, upper", cup: Cup { day: 1, at: at(0, 1) } },
  ]
}

test "a new course has just the header" { expect read_cups("date,green,x,y\n", greens).is_empty() }

test "the header is needed, so that a lost record or swapped columns are noticed" {
  text = each("", "2027-01-01,1,2,3\n", "date,green,y,x\n")
  expect mistake_in(text) == `0: the first line has to be "date,green,x,y"`
}

test "a row that can't be used is never skipped" {
  expect mistake_in("{header}\n2027-01-01,01,2,3")
    == `2: there's no file "01.green" for this cup's green`
  expect mistake_in("{header}\n2027-02-29,1,2,3")
    == `2: expected a date such as 2027-05-31, but found "2027-02-29"`
  expect mistake_in("{header}\n2027-01-01,1,2")
    == `2: expected date,green,x,y, but found "2027-01-01,1,2"`
  expect mistake_in("{header}\n2027-01-01,1,2,5,3,5").starts_with("2: expected date,green,x,y")
  expect mistake_in("{header}\n2027-01-01,1,2,").starts_with("2: expected a coordinate")
  expect mistake_in("{header}\n2027-01-01,\"1,2,3").starts_with("2: ")
}
