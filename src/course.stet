// Reads a course's folder, which has NAME.green for each green, and cups.csv.
import io
import ./cups_file { Row, read_cups }
import ./fields { Mistake }
import ./green_file { read_green }
import ./spots { Green }

pub data NamedGreen { name: Text, green: Green, rows: List<Row> }

// Input that can't be used, with what to tell the greenkeeper.
pub data Refusal { message: Text }

// Whether each green has just the rows that name it, and no row is left over.
spec fn shares_out(rows: [Row], course: [NamedGreen]) -> Bool {
  (every named in course { named.rows == rows.filter(row => row.green == named.name) })
    and every row in rows {
      any named in course { named.name == row.green }
    }
}

// Returns the numbered greens in order, and then the others by name. `files` lists the folder.
pub fn read_course(folder: Path, files: [Text]) -> List<NamedGreen> {
  claim if succeeds {
    any read_cups(_, _) returned rows { shares_out(rows, result) }
  }

  claim if succeeds { result.map(named => named.name) == greens_among(files) }

  // A file that can't be read or used stops the plan.
  claim if succeeds { io.read_text never failed and read_whole never failed }

  claim if succeeds { read_cups never failed and read_green never failed }

  names = greens_among(files)
  if names.is_empty() {
    fail Refusal { message: "the course's folder has no .green files" }
  }

  // The cells of cups.csv are trimmed, so such a green's cups would go to another green, or none.
  if names.first_where(name => name.trim() != name) is some(name) {
    fail Refusal { message: "\"{name}.green\": a green's name can't begin or end with a space" }
  }

  record = read_whole(folder, "cups.csv")
  rows = read_cups(record, names) catch mistake { fail refusal("cups.csv", mistake) }
  var course = List<NamedGreen>()
  for index, name in names {
    invariant course.size == index
    invariant every earlier, named in course {
      named.name == names[earlier] and named.rows == rows.filter(row => row.green == named.name)
    }

    text = read_whole(folder, "{name}.green")
    green = read_green(text) catch mistake { fail refusal("{name}.green", mistake) }
    course.push(NamedGreen { name, green, rows: rows.filter(row => row.green == name) })
  }

  course
}

// What's left of a number that was cut short is still a number, so only the line break after it
// shows that it's whole. That also keeps the rows that are added to cups.csv off its last line.
fn read_whole(folder: Path, file: Str) -> Text {
  text = io.read_text("{folder}/{file}")
  if not text.is_empty() and not text.ends_with("\n") {
    advice = "so the file may have been cut short; check that line, and add one"
    fail Refusal { message: "{file}: the last line has no line break after it, {advice}" }
  }

  text
}

// Refuses a course in which a green lacks the approach that `option` needs.
pub fn check_approaches(course: [NamedGreen], option: Str) {
  claim succeeds == every named in course { named.green.approach is not none }

  named = course.first_where(named => named.green.approach is none) else return
  fail Refusal {
    message: "{named.name}.green: {option} needs a line \"approach X Y\" before the origin",
  }
}

spec fn is_file_of(file: Str, name: Str) -> Bool {
  file == name + ".green" and not file.starts_with(".")
}

// Numbered greens come first, by their numbers. Otherwise the names decide.
spec fn may_come_before(a: Str, b: Str) -> Bool {
  match (a.to_int(), b.to_int()) {
    (some(one), some(other)) => one < other or (one == other and a <= b)
    (some(_), none) => true
    (none, some(_)) => false
    (none, none) => a <= b
  }
}

fn greens_among(files: [Text]) -> List<Text> {
  // No green is left out of the plan, and no other file is taken for one.
  claim every name: Text {
    result.has(name) == any file in files { is_file_of(file, name) }
  }

  claim every index in 1..result.size { may_come_before(result[index - 1], result[index]) }

  var names = List<Text>()
  for file in files {
    // Hidden files are left by editors and by macOS.
    if not file.starts_with(".") and file.strip_suffix(".green") is some(name) { names.push(name) }
  }

  names.sorted_by(name => (name.to_int() is none, name.to_int() else 0, name[..]))
}

// Whether a file looks meant for a green, but isn't taken for one.
pub fn is_misnamed(file: Str) -> Bool {
  file.lower_ascii().contains(".green")
    and not file.starts_with(".")
    and not file.ends_with(".green")
}

fn refusal(file: Str, mistake: Mistake) -> Refusal {
  line = if mistake.line is some(number) { ", line {number}" } else { "" }
  Refusal { message: "{file}{line}: {mistake.message}" }
}
