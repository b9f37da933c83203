import ./samples { at, metres }

const greens: List<Text> = ["1", "practice, upper"]

fn mistake_in(text: Str) -> Text {
  _ = read_cups(text, greens) catch e { return "{e.line else 0}: {e.message}" }
  "no mistake"
}

test "cups are read as a spreadsheet saves them" {
  text = "\u{feff}Date,Green,X,Y\r\n1970-01-03, 1 ,1.5,-2\r\n,,,\r\n\r\n1970-01-02,\"practice, upper\",0,0.001"
  expect read_cups(text, greens) == [
    Row { line: 2, green: "1", cup: Cup { day: 2, at: at(1500, -2000) } },
    Row { line: 5, green: "practice, upper", cup: Cup { day: 1, at: at(0, 1) } },
  ]
}

test "any record reads back as it was written, repeats and all" (cups: List<(Cup, Bool)>) {
  var text = "{header}\n", rows = List<Row>()
  for (cup, is_practice) in cups + cups {
    green = greens[Int(is_practice)]
    date = time.Date.from_day_number(cup.day)
    text.add("{date},\"{green}\",{metres(cup.at.x)},{metres(cup.at.y)}\n")
    rows.push(Row { line: rows.size + 2, green, cup })
  }

  expect read_cups(text, greens) == rows
}

test "a new course has just the header" { expect read_cups("date,green,x,y\n", greens).is_empty() }

test "the header is needed, so that a lost record or swapped columns are noticed" {
  text = each("", "2027-01-01,1,2,3\n", "date,green,y,x\n")
  expect mistake_in(text) == `0: the first line has to be "date,green,x,y"`
}

test "a row that can't be used is never skipped" {
  expect mistake_in("{header}\n2027-01-01,01,2,3")
    == `2: there's no file "01.green" for this cup's green`
  expect mistake_in("{header}\n2027-02-29,1,2,3")
    == `2: expected a date such as 2027-05-31, but found "2027-02-29"`
  expect mistake_in("{header}\n2027-01-01,1,2")
    == `2: expected date,green,x,y, but found "2027-01-01,1,2"`
  expect mistake_in("{header}\n2027-01-01,1,2,5,3,5").starts_with("2: expected date,green,x,y")
  expect mistake_in("{header}\n2027-01-01,1,2,").starts_with("2: expected a coordinate")
  expect mistake_in("{header}\n2027-01-01,\"1,2,3").starts_with("2: ")
}

test "a row with any cell left blank is refused" {
  row = each(",1,2,3", "2027-01-01,,2,3", "2027-01-01,1,,3", ",,,3", "2027-01-01,,,")
  expect mistake_in("{header}\n2027-01-01,1,2,3\n{row}\n2027-01-02,1,2,3").starts_with("3: ")
}

test "a green has to be named in full" {
  name = each("10", "practice", "upper", "Practice, upper")
  expect mistake_in("{header}\n2027-01-01,\"{name}\",2,3").starts_with("2: there's no file")
}
