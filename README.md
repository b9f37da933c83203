# cupplan

Plans each day's hole positions on surveyed golf greens. It spreads the wear, and keeps to your
limits on slope, clearance from the edge and recovery around earlier holes.

Build it with `stet build`, which writes tmp/main. Copy that onto your PATH as `cupplan`.

    $ cupplan example --max-slope 3 --edge 3 --recovery-distance 2 --recovery-days 14 \
        --from 2027-05-01 --days 2
    date        green  x (m)  y (m)  slope
    2027-05-01  1       17.2    7.9  1.55%
    2027-05-01  2        4.8   21.0  1.97%
    2027-05-02  1        4.9   14.3  1.58%
    2027-05-02  2        4.4   13.0  2.37%

| Option | Meaning |
|-|-|
| `--max-slope PERCENT` | The steepest ground allowed around a cup |
| `--edge METRES` | The least distance from a cup's centre to the outline |
| `--recovery-distance METRES` | How far a cup stays from a recovering hole |
| `--recovery-days N` | For how many days after its date a hole is recovering |
| `--slope-radius METRES` | How far around a cup the ground has to be surveyed and gentle (default 1) |
| `--from YYYY-MM-DD`, `--days N` | The days to plan (default 7, from today) |
| `--csv` | Print the new cups as rows for cups.csv, with no header |

The first four are required. The planner never changes your files, so to keep a plan, run it again
with `--csv >> example/cups.csv`.

When no spot qualifies, that green's row says so, the rest is still planned, and the reasons go to
standard error. With `--max-slope 1.5` above, they are:

    green 1, 2027-05-01 to 2027-05-02: no spot qualifies
      15,311 spots fail only on slope (over 1.5% within 1 m)
      645 spots fail only on unsurveyed (ground of unknown height within 1 m) and edge (under 3 m from the outline)

Each line is a rule, or a set of rules, that's all that stands in the way of some spots.

The exit code is 0 if every green has a cup for every day, 1 if one has no spot, 2 for a mistake in
the options or files, and 3 if the output couldn't be written.

## The files
A course is a folder such as [example/](example). Everything is in metres, from an origin of your
choice for each green. Each green has a file `NAME.green`, with its parts in this order:

    outline              # its corners, as X Y, in order around the green
    0 0
    20 0
    10 10
    origin 0 0           # where the first height is
    spacing 10           # the distance between heights
    heights 3 2          # columns, then rows
    41.00 41.05 41.12    # x grows along a row
    41.10 41.16 ?        # y grows with each row, and ? is a point that wasn't surveyed

`cups.csv` has the past cups, in any order. For a new course, it has just the first line.

    date,green,x,y
    2027-04-28,1,9.0,7.5

## How it chooses
- **Spots** are the points inside the outline whose x and y are whole tenths of a metre.
- **Heights** between survey points are bilinear in each square of the grid. A square counts if any
  part of it is within the slope radius, and it's judged by its steepest point. It's unsurveyed if
  any of its corners is, or if it's beyond the grid.
- **Wear** from a cup falls to a quarter at 1 m, and halves every 30 days. Each day gets the least
  worn spot that meets every rule. The planner doesn't go back on a day to make room for a later one.

## How far it's been checked
Proved, for any green, limits and record, once they've been read:
- Each planned cup is at least the clearance from every point of the outline.
- All the ground within the slope radius of it is surveyed, and as estimated, no steeper than the
  limit.
- It's at least the recovery distance from every cup within the recovery days, whether that was
  recorded or planned.
- Each day gets one answer, and that's "no spot qualifies" only if no spot meets all the rules.

Only tested, with examples and against a slow model: which spots are inside the outline, which
heights make up a square, that a square's slope isn't overstated, the choice by wear, and which rules
are named. Reading the files and options, and printing the plan, are only tested with examples,
including a year's plan for 18 greens.
