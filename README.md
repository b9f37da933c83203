# cupplan

cupplan plans where to cut each day's hole, or cup, on surveyed golf greens. It spreads the wear over
each green, and keeps to your limits on slope, clearance from the edge and recovery around earlier
holes. If no spot meets those limits, it says which rules are responsible, and loosens none of them.

## Planning your first week
Build the program with `stet build`, which writes tmp/main. Copy that onto your PATH as `cupplan`.

### Describe a green
A course is a folder with a file `NAME.green` for each green. That file gives the green's outline and a
grid of surveyed heights, with its parts in the order below. Everything is in metres, from an origin
that you choose for each green. Write `?` for a missing height, and never a filler such as 0 or -999.

```sh
mkdir course
cat > course/1.green <<'END'
outline              # the corners, as X Y, in order around the green
0 0
18 0
20 16
2 20
approach 0 1         # the direction in which shots travel, which may be left out
origin 0 0           # where the first height is
spacing 10           # the distance between heights
heights 3 3          # columns, then rows
41.00 41.05 41.12    # x grows along a row
41.10 41.16 41.25    # y grows with each row
41.22 41.30 ?        # the last point wasn't surveyed
END
```

The folder also needs `cups.csv`, which lists the past cups in any order. For a new course, it has just
its first line. Every file has to end with a line break, which shows that it wasn't cut short.

```sh
cat > course/cups.csv <<'END'
date,green,x,y
2027-04-30,1,9.0,7.5
END
```

### Plan the week
You always give four limits. Here the ground around a cup may slope by up to 3%, a cup's centre has to
be at least 3 m from the outline, and it has to stay 2 m from each hole for 14 days after that hole's date.

```sh
cupplan course --max-slope 3 --edge 3 --recovery-distance 2 --recovery-days 14 --from 2027-05-01
```
```text
date        green  x (m)  y (m)  slope
2027-05-01  1        4.7   16.3  1.61%
2027-05-02  1       15.3    3.0  1.58%
2027-05-03  1        3.4    3.0  1.25%
2027-05-04  1       16.1    9.0  1.58%
2027-05-05  1        4.1   10.4  1.61%
2027-05-06  1        9.0   14.2  1.61%
2027-05-07  1        9.6    3.0  1.58%
```

The planner tries spots 10 cm apart, and gives each day the least worn one that meets every rule. A cup's
wear falls to a quarter at 1 m from it, and halves every 30 days.

### Save it
The planner never changes your files. To keep a plan, run it again with `--csv`, and add its rows to
cups.csv. Give the same options and the same first day, or you'll save a different plan.

```sh
cupplan course --max-slope 3 --edge 3 --recovery-distance 2 --recovery-days 14 --from 2027-05-01 \
    --csv >> course/cups.csv
```

Later plans avoid those cups, and show their days as `already in cups.csv`. To plan a day again, delete
its row.

## The other options
| Option | What it does |
|-|-|
| `--from YYYY-MM-DD` | Starts the plan on this day, and not today. |
| `--days N` | Plans this many days, and not 7. |
| `--slope-radius METRES` | Sets how far around a cup the ground has to be surveyed and gentle. The default is 1. |
| `--leave DAYS` | Leaves the cups where they are on these weekdays, such as `sun,mon`. |
| `--rotate` | Takes the front, middle and back of each green in turn. |
| `--sheet` | Prints distances to tape, in place of x and y. It can't be given with `--csv`. |

The examples below use the two greens in [example/](example).

### Days when nobody cuts
On a day that `--leave` names, each green keeps its cup from the day before. `--csv` prints a row for
each such day, and the cup counts for wear and recovery on all of them.

```sh
cupplan example --max-slope 3 --edge 3 --recovery-distance 2 --recovery-days 14 \
    --from 2027-05-01 --days 3 --leave sun
```
```text
date        green  x (m)  y (m)  slope
2027-05-01  1       17.2    7.9  1.55%
2027-05-01  2        4.8   21.0  1.97%
2027-05-02  1       17.2    7.9  1.55%  left in play
2027-05-02  2        4.8   21.0  1.97%  left in play
2027-05-03  1        4.9   14.3  1.58%
2027-05-03  2        4.4   13.0  2.37%
```

A cup can't be left if it would break one of your limits by staying, or if the day before has no cup or
several different ones. The day is then planned like any other.

### Front, middle and back
`--rotate` and `--sheet` need an `approach` line in every green's file. For example, `approach 0 1` means
that shots travel toward greater y, with greater x on the golfer's right. A green's depth is measured in
that direction, from its frontmost point to its backmost, and is cut into equal thirds.

`--rotate` makes one third due on each green each day. Each green is a third further on than the one
listed before it, and they all move on by one each day. If the due third has no spot, the cup goes to the
least worn spot on the whole green, with a note such as `middle is due, but has no spot: slope`.

`--sheet` prints the same plan as distances to tape, with or without `--rotate`. It measures saved cups
too, so you can reprint a plan that you've kept.

```sh
cupplan example --max-slope 3 --edge 3 --recovery-distance 2 --recovery-days 14 \
    --from 2027-05-01 --days 3 --rotate --sheet
```
```text
date        green  third   depth (m)  front (m)  side (m)
2027-05-01  1      front       24.20       6.00    3.34 R
2027-05-01  2      middle      27.95      18.34    4.35 L
2027-05-02  1      middle      24.20      12.40    3.02 L
2027-05-02  2      back        27.95      24.67    3.98 L
2027-05-03  1      back        24.20      19.30    4.27 R
2027-05-03  2      front       27.95       3.45    4.41 R
```

`third` is where the cup really is. Tape `front` along the direction of play, from level with the green's
frontmost point. Then tape `side` square to play, from the nearer side, which is the golfer's left or right.

## Warnings and exit codes
The exit code is 0 if every green has a cup for every day, and they all meet your limits. It's 1 if a day
has no spot or a saved cup breaks a rule, 2 for a mistake in the options or files, and 3 if the output
couldn't be written. Warnings go to standard error, and only the first two below affect the exit code.

- **`no spot qualifies`** is said of a day that can't have a cup, and the rest is still planned. Each line
  under it names a rule, or a set of rules, that's all that stands in the way of some spots, as in
  `15,311 spots fail only on slope (over 1.5% within 1 m)`.
- **`this cup breaks edge`,** or another rule, is said of a saved cup on the planned days. Each is checked
  again, since a limit, a survey or another cup may have changed. It's still avoided, and its day gets no
  second cup.
- **`cut on a day off`** marks any cup on a `--leave` day, new or saved, that's where its green had none
  the day before. Somebody would have to come in and cut it.
- **`too near the cup of 2027-05-01, if that stayed in play`** is said of a new cup. A hole is avoided only
  for the recovery days after its last row, but it may have stayed until its green's next cup, as when no
  spot qualified. If it did, add a row for each further day, with the same green, x and y, and plan again.
- **`rounded or noisy heights may read as slope`** is said if a day has no spot, slope is blamed and the
  spacing is under 1 m. A step of 1 cm is 4% across 25 cm. Don't raise `--max-slope`, which would let in
  ground that's really too steep. Give the heights with up to 4 decimals if they were measured that well,
  or else use a spacing of 1 m or more.
- **`this cup isn't inside green 1's outline`** is said of a cup that's recovering or yet to come. It's
  still avoided, but its row probably has a slip.
- **`isn't read, since its name doesn't end in .green`** is said of a name such as `3.green.txt` or `3.GREEN`.

## Known limits
- **A filler among the heights can go unnoticed.** A survey is refused if neighbours in a row or a column
  differ by more than 2 m plus the spacing. That misses a 0 on a green that lies at 1 m, and a filler with
  only `?` between it and the real heights. A patch of them looks level, and may get a cup.
- **Slope is judged by whole squares of the grid,** each at its steepest point. So a cup can fail because of
  ground beyond the slope radius, in a square that reaches within it. That matters most in a coarse survey.
- **A cup that's saved with the wrong year is neither avoided nor warned of,** since dates are taken on trust.
- **A repeated row in cups.csv wears the turf twice,** which can move later cups. For recovery, it's one cup.
- **The planner never goes back on a day.** One day's cup may leave no spot for the next, where another
  choice would have filled both.
- **The sheet can miss a cup by metres where its line just grazes the outline,** as at the tip of a lobe,
  since distances are rounded to the centimetre. Check such a cup by its x and y.

[NOTES.md](NOTES.md) has the finer rules.

## What is proved, and what is only tested
The proofs cover the planning, for any course and limits. They take your survey on trust, and judge slope
by whole squares. These things are **proved**:

- Every `.green` file that isn't hidden gets an answer for each day, in order, from your limits and its own
  cups. No plan is printed if a file is refused, and no survey with a jump of the size above is accepted.
- A cup that's new or left in play is inside the outline and clear of it, on surveyed ground that's gentle
  enough, and far enough from every other cup within the recovery days. With exit code 0, every green has
  a cup on each planned day, and the saved ones on those days meet your limits too.
- A day gets no cup, or a new one outside its due third, only if no spot there meets every rule, given the
  saved cups and the days already planned. Each set of rules that's blamed is all that stops some spot.
- A saved cup on the planned days is found to break just the rules that it does break.
- A cup is left only on a day off, exactly where its green's only cup was the day before, and such a cup is
  left if it meets your limits there and the day isn't saved. Every cut on a day off is found, and nothing
  else is taken for one.
- The due thirds follow their cycle. Before rounding, the sheet's `front` and `side` lead to the cup and to
  no other point, and `side` is from the nearer side.

These things are **only tested**:

- The options and files are read as written, mistakes in them are noticed, and a valid course is accepted.
- The least worn spot is chosen, whatever the order of cups.csv, and the cups spread over the green.
- The right dates are taken for today, for the days off and for the rotation's start, and left and right
  are the golfer's.
- A cup is left over several days off when its position is saved again for the day after them.
- The right warnings are given, with the right reason for a cut on a day off, and all that's printed says
  what the plan holds.

The tests compare all that the command prints with a slow model, for hundreds of made-up courses. Scripts run the
examples on this page, and plan a year for 18 greens. Two things are **checked on every run**: the line
through a measured cup meets the outline, and no distance on the sheet is negative.
