// Which files are taken for greens, and the order in which those are listed.
import server/scenarios { CommandResult, write_file }
import ../main { with_course }
import ./setup {
  Flags, gentle, green, oblong, one_spot, one_spot_green, plane, refused, run_plan, uneven, usual,
  write_cups, write_green,
}

fn unread(file: Str) -> Text {
  "warning: {file} isn't read, since its name doesn't end in .green\n"
}

test "greens are planned in the order that they're played" with scenarios {
  with_course(() => {
    for name in ["1", "practice", "10", "2"] { write_green(name, one_spot_green) }
    for other in ["._1.green", "1.green.bak", "2.green~", "notes.txt"] {
      write_file("c/{other}", "junk")
    }

    stdout = """
      date        green     x (m)  y (m)  slope
      2027-05-01  1           2.0    2.0  2.00%
      2027-05-01  2           2.0    2.0  2.00%
      2027-05-01  10          2.0    2.0  2.00%
      2027-05-01  practice    2.0    2.0  2.00%

      """
    stderr = unread("1.green.bak") + unread("2.green~")
    expect run_plan(one_spot, "--days 1") == CommandResult { stdout, stderr }
  })
}

test "a name comes before a longer one that begins with it, also in the rotation" with scenarios {
  with_course(() => {
    for name in ["9", "10", "Practice", "Practice 2", "Putting", "Putting-east"] {
      write_green(name, green(uneven, gentle, approach: "0 1"))
    }

    stdout = """
      date        green         third   depth (m)  front (m)  side (m)
      2027-01-01  9             front       12.00       2.00    2.00 L
      2027-01-01  10            middle      12.00       4.00    2.00 L
      2027-01-01  Practice      back        12.00       8.10    2.00 L
      2027-01-01  Practice 2    front       12.00       2.00    2.00 L
      2027-01-01  Putting       middle      12.00       4.00    2.00 L
      2027-01-01  Putting-east  back        12.00       8.10    2.00 L

      """
    expect run_plan(Flags { ..usual, from: "2027-01-01" }, "--days 1 --rotate --sheet")
      == CommandResult { stdout }
  })
}

test "a green whose name cups.csv can't hold is refused, or its cups would move" with scenarios {
  with_course(() => {
    write_green("1", one_spot_green)
    name = each("1 ", " 1")
    write_green(name, one_spot_green)
    expect run_plan(one_spot, "--days 1 --csv")
      == refused("\"{name}.green\": a green's name can't begin or end with a space")
  })
}

test "a misnamed green gets a warning, and the others are planned" with scenarios {
  with_course(() => {
    file = each("3.green.txt", "3.GREEN")
    text = green(oblong(8, 8), plane(8, spacing: 1, x_percent: 1.0))
    for name in ["1.green", file] { write_file("c/{name}", text) }
    stdout = "date        green  x (m)  y (m)  slope\n2027-05-01  1        2.0    2.0  1.00%\n"
    expect run_plan(usual, "--days 1") == CommandResult { stdout, stderr: unread(file) }
  })
}

test "a misnamed green gets its warning even if the course is refused for lack of it"
    with scenarios {
  with_course(() => {
    write_green("1", one_spot_green)
    (folder, message) = each(
      ("b", "the course's folder has no .green files"),
      ("c", `cups.csv, line 2: there's no file "3.green" for this cup's green`),
    )
    write_file("{folder}/3.GREEN", one_spot_green)
    write_cups(["2027-04-29,3,2,2"], folder)
    expect run_plan(one_spot, "--days 1", folder)
      == CommandResult { exit_code: 2, stderr: unread("3.GREEN") + refused(message).stderr }
  })
}

test "each visible name with .green in it is either planned or warned of, and no other is"
    with scenarios {
  with_course(() => {
    write_green("1", one_spot_green)
    var spellings: List<Text> = ["."]
    for letter in ["g", "r", "e", "e", "n"] {
      spellings = spellings.map(start => start + letter)
        + spellings.map(start => start + letter.upper_ascii())
    }

    stem = each("3", "a.b", "Grün 2", "old.GREEN")
    var warnings = List<Text>()
    for spelling in spellings {
      for ending in ["", ".txt", "~", " ", "s"] {
        file = stem + spelling + ending
        for name in [file, ".{file}", "3{spelling[1..]}{ending}"] {
          write_file("c/{name}", one_spot_green)
        }

        if file != "{stem}.green" { warnings.push(unread(file)) }
      }
    }

    write_file("c/{stem}.green.old/4.green.txt", one_spot_green)  // A folder's own name counts.
    warnings.push(unread("{stem}.green.old"))

    result = run_plan(one_spot, "--days 1 --csv")
    expect result.stderr.lines().map(line => "{line}\n").sorted() == warnings.sorted()
    expect result.stdout == "2027-05-01,1,2.0,2.0\n2027-05-01,{stem},2.0,2.0\n"
    expect result.exit_code == 0
  })
}
