// A full disk or a broken copy can end a file at any byte.
import system { FakeDisk }
import time { Date }
import ./recovery { Cup }
import ./samples { at, green_text, metres }
import ./survey { Height, Survey }

with Fs, Disk, FileInfo, FileControl = FakeDisk.new()

const corners = [at(0, 0), at(4000, 0), at(0, 4000)]

// Its points are 10 km apart, so that no heights make a jump.
fn survey_of(heights: [Height?; 4]) -> Survey {
  Survey { origin: at(0, 0), spacing: 10_000_000, heights: [copy heights[..2], copy heights[2..]] }
}

fn row_for(cup: Cup) -> Text {
  "{Date.from_day_number(cup.day)},1,{metres(cup.at.x)},{metres(cup.at.y)}\n"
}

// What's read from a course of one green, or none if it's refused.
fn green_in(green_file: Str, record: Str) -> NamedGreen? {
  Fs.files["c/1.green"] = copy green_file.bytes
  Fs.files["c/cups.csv"] = copy record.bytes
  course = read_course("c", io.list_names("c")) catch Refusal(_) { return none }
  course[0]
}

fn cups_in(record: Str) -> List<Cup>? {
  named = try green_in(green_text(corners, survey_of([none; 4])), record)
  named.rows.map(row => row.cup)
}

test "wherever a green's file is cut, it's refused or nothing in it has changed" (
  heights: [Height?; 4],
) {
  survey = survey_of(heights)
  text = green_text(corners, survey).replace("\n", each("\n", "\r\n"))
  for size in 0..=text.size {
    match green_in(text.first_bytes(size), "date,green,x,y\n") {
      some(named) => { expect named.green.survey == survey }
      none => { expect size < text.size }
    }
  }
}

test "wherever the record is cut, it's refused or no cup has moved, and a row can be added" (
  cups: [Cup; 2],
  added: Cup,
) {
  text = "date,green,x,y\n{cups.map(row_for).join("")}".replace("\n", each("\n", "\r\n"))
  expect cups_in(text) == copy cups[..]

  for size in 0..=text.size {
    record = text.first_bytes(size)
    kept = cups_in(record) else continue
    expect kept == cups[..kept.size]
    expect cups_in(record + row_for(added)) == kept + [added]
  }
}
