# cupplan

Plans each day's hole positions on surveyed golf greens. It spreads the wear, and keeps to your
limits on slope, clearance from the edge and recovery around earlier holes.

Build it with `stet build`, which writes tmp/main. Copy that onto your PATH as `cupplan`.

    $ cupplan example --max-slope 3 --edge 3 --recovery-distance 2 --recovery-days 14 \
        --from 2027-05-01 --days 2
    date        green  x (m)  y (m)  slope
    2027-05-01  1       17.2    7.9  1.55%
    2027-05-01  2        4.8   21.0  1.97%
    2027-05-02  1        4.9   14.3  1.58%
    2027-05-02  2        4.4   13.0  2.37%

| Option | Meaning |
|-|-|
| `--max-slope PERCENT` | The steepest ground allowed around a cup |
| `--edge METRES` | The least distance from a cup's centre to the outline |
| `--recovery-distance METRES` | How far a cup stays from a recovering hole |
| `--recovery-days N` | For how many days after its date a hole is recovering |
| `--slope-radius METRES` | How far around a cup the ground has to be surveyed and gentle (default 1) |
| `--from YYYY-MM-DD`, `--days N` | The days to plan (default 7, from today) |
| `--leave DAYS` | Leave the cups where they are on these weekdays, such as `sun,mon` |
| `--rotate` | Take the front, middle and back of each green in turn |
| `--sheet` | Print distances from the front and the side, in place of x and y. Not with `--csv` |
| `--csv` | Print the planned cups as rows for cups.csv, with no header |

The first four are required. The planner never changes your files, so to keep a plan, run it again
with `--csv >> example/cups.csv`. Give the same options and the same first day, or you'll save a
different plan.

A saved day is then shown as "already in cups.csv". Each saved cup on the days being planned is
checked again, at its exact position and by the rules for a new cup. If a limit, a survey or another
cup has changed, the note may become "already in cups.csv, but breaks recovery + edge", and each such
row gets a line on standard error:

    warning: cups.csv, line 2: this cup breaks edge (under 3 m from the outline)

That cup is still avoided, and its day gets no second one. To replan the day, delete its row. A cup on
or outside the outline breaks `edge`. Recovery is judged against the green's other recorded cups,
whether earlier, later or of the same day. But rows with exactly the same position, on one date or an
unbroken run of dates, are one cup left in play, and don't count against each other.

When no spot qualifies, that green's row says so, the rest is still planned, and the reasons go to
standard error. With `--max-slope 1.5` above, they are:

    green 1, 2027-05-01 to 2027-05-02: no spot qualifies
      15,311 spots fail only on slope (over 1.5% within 1 m)
      645 spots fail only on unsurveyed (ground of unknown height within 1 m) and edge (under 3 m from the outline)

Each line is a rule, or a set of rules, that's all that stands in the way of some spots.

The exit code is 0 if every green has a cup for every day, and they all meet your limits. It's 1 if a
day has no spot or a saved cup breaks a rule, 2 for a mistake in the options or files, and 3 if the
output couldn't be written.

## A cup that stayed in play
**A hole is avoided only for the recovery days after its last row,** since the record can't show whether
it stayed in play on the days that have none, as when no spot qualified. So the planner supposes that
each earlier cup, saved or planned, stayed until the day before its green's next. A new cup that would
then break recovery, even at the very same position, is still planned, with a line on standard error:

    warning: green 1, 2027-05-16: too near the cup of 2027-05-01, if that stayed in play

If it did stay, add a row to cups.csv for each further day that it was in play, with the same green, x
and y, and plan again. Here those are 2 to 15 May. The warning doesn't affect the exit code, and a cup
that's saved or left in play doesn't get it.

## Days when nobody cuts
`--leave` takes one or more of `mon`, `tue`, `wed`, `thu`, `fri`, `sat` and `sun`, in any order, with
commas between them and none repeated. On those days, each green keeps its cup from the day before,
whether that was saved, newly planned or itself left. That goes for the plan's first day too.

    $ cupplan example --max-slope 3 --edge 3 --recovery-distance 2 --recovery-days 14 \
        --from 2027-05-01 --days 3 --leave sun
    date        green  x (m)  y (m)  slope
    2027-05-01  1       17.2    7.9  1.55%
    2027-05-01  2        4.8   21.0  1.97%
    2027-05-02  1       17.2    7.9  1.55%  left in play
    2027-05-02  2        4.8   21.0  1.97%  left in play
    2027-05-03  1        4.9   14.3  1.58%
    2027-05-03  2        4.4   13.0  2.37%

- `--csv` prints a row for each day that a cup is left. It counts for wear and recovery on each of
  them, as if those rows were saved, also when a saved cup is checked.
- A saved cup is left at its exact position, so its x and y may have two or three decimals.
- With `--rotate`, it stays whichever third is due, with no note about that. The cycle doesn't shift.
- A day that's already in cups.csv keeps its saved cups.

Where a green has no cup that can be left, its day is planned like any other. That happens if the day
before has no cup, or has several different positions. It also happens if the cup would break one of
your limits by staying, judged as a saved cup is. It may have been saved too near the edge, or one more
day may bring it within the recovery days of a cup that's booked beside it. If its own position is saved
again within the recovery days, it's left only if this plan keeps it in play until then.

On a day off, **any cup that's where its green had none the day before is noted as `cut on a day off`,**
whether it's new or saved. That follows any other note, after `; `, and on the sheet it's on that cup's
row alone. Each such green and day also gets a line on standard error, even with `--csv` or `--sheet`:

    warning: green 1, 2027-05-02: cut on a day off, since the old cup would break recovery + edge

The reason is given if the cup is new and the day before had just one position. The warning doesn't
affect the exit code.

## Front, middle and back
A green's depth is its outline's extent in the direction of play, from its frontmost point to its
backmost. Lines square to play cut that into equal thirds, and a position exactly on one of them is in
the middle. The direction is the `approach` line in the green's file, and `--rotate` or `--sheet`
refuses a course in which a green has none.

`--rotate` makes one third due on each green each day, so 18 greens have six due in each third. On
1 January 2027, the first green listed is due front, the second middle, the third back, the fourth
front, and so on. Each day, every green moves on one, and earlier dates follow the same cycle. Saved
cups and days with no spot never shift it, and a saved cup in another third breaks no rule.

The day gets the least worn spot that qualifies in the due third. Cups in every third count for wear
and recovery. If that third has no spot, the day gets the least worn on the whole green, and its row
has a note such as `middle is due, but has no spot: slope`. The rules are named as for "no spot
qualifies", but from that third's spots alone, or `edge` if it holds none. The note doesn't affect the
exit code or standard error. To keep a rotated plan, give `--rotate` with `--csv` too.

## A sheet to cut from
`--sheet` prints the same plan, with the same exit code and standard error, as distances to tape. It
works with or without `--rotate`.

    $ cupplan example --max-slope 3 --edge 3 --recovery-distance 2 --recovery-days 14 \
        --from 2027-05-01 --days 3 --rotate --sheet
    date        green  third   depth (m)  front (m)  side (m)
    2027-05-01  1      front       24.20       6.00    3.34 R
    2027-05-01  2      middle      27.95      18.34    4.35 L
    2027-05-02  1      middle      24.20      12.40    3.02 L
    2027-05-02  2      back        27.95      24.67    3.98 L
    2027-05-03  1      back        24.20      19.30    4.27 R
    2027-05-03  2      front       27.95       3.45    4.41 R

- `third` is where the cup really is, whichever was due.
- `front` is the distance along the direction of play, from level with the green's frontmost point.
- For `side`, take the line through the cup, square to play, and the leftmost and rightmost points
  where it meets the outline. It's the distance to the nearer, with L or R as the golfer sees it, and L
  for an exact tie. On a green with two lobes, the tape may cross the gap between them.

Distances are rounded to the centimetre, with halves up. Limits, thirds and the nearer side are judged
before rounding. **Where the line just grazes the outline,** as at the tip of a lobe, a few millimetres
of `front` can move the point that `side` starts from by metres. Check such a cup by its x and y.

Saved cups are measured too, so a kept plan can be reprinted. Each different position that's saved for
a day gets a row, in the order of cups.csv, and its note has just that cup's broken rules. A day with no
spot, or a saved cup on or outside the outline, has `-` in all four columns.

## The files
A course is a folder such as [example/](example). Everything is in metres, from an origin of your
choice for each green. Each green has a file `NAME.green`, with its parts in this order:

    outline              # its corners, as X Y, in order around the green
    0 0
    20 0
    10 10
    approach 0 1         # the direction in which shots travel, which may be left out
    origin 0 0           # where the first height is
    spacing 10           # the distance between heights
    heights 3 2          # columns, then rows
    41.00 41.05 41.12    # x grows along a row
    41.10 41.16 ?        # y grows with each row, and ? is a point that wasn't surveyed

`approach 0 1` is toward greater y, with greater x on the golfer's right. Only the direction matters.
Each number is from -1000 to 1000, with up to 3 decimals, and they can't both be 0.

Write `?` for every missing height, and never a filler such as 0 or -999. To catch those, a survey is
refused if two heights next to each other in a row or a column differ by more than 2 m plus the
spacing. Heights that are diagonal, or have a `?` between them, aren't compared. **A filler within
that limit goes unnoticed,** such as 0 on a green that lies at 1 m, and so does one with only `?`
between it and the real heights. A patch of them looks level, and may get a cup.

**In a fine survey, rounded or noisy heights read as slope,** since each square is judged by its own four
corners. A step of 1 cm is 4% across 25 cm, so a 1% green can fail a 3% limit everywhere. If a day has
no spot, slope is among the rules blamed and the spacing is under 1 m, the green gets one warning:

    warning: green 1 is surveyed every 0.25 m, so rounded or noisy heights may read as slope

Don't raise `--max-slope` for that, as it would let in ground that's really too steep. Give the heights
with more decimals, up to 4, if they were measured that well. Otherwise use a spacing of 1 m or more, as
by keeping every fourth row and column here. There's no warning if rounding only rules out some spots.

A name such as `3.green.txt` or `3.GREEN` isn't read. Unless it's hidden, any such name with `.green`
in it gets a warning on standard error, which changes neither the plan nor the exit code.

`cups.csv` has the past cups, in any order. For a new course, it has just the first line.

    date,green,x,y
    2027-04-28,1,9.0,7.5

Every file has to end with a line break. One that doesn't is refused, since its last number may have
been cut short, as by a full disk.

## How it chooses
- **Spots** are the points inside the outline whose x and y are whole tenths of a metre.
- **Heights** between survey points are bilinear in each square of the grid. A square counts if any
  part of it is within the slope radius, and it's judged by its steepest point. It's unsurveyed if
  any of its corners is, or if it's beyond the grid.
- **Wear** from a cup falls to a quarter at 1 m, and halves every 30 days. Each day gets the least
  worn spot that meets every rule. In a tie, the least y wins, and then the least x. The planner doesn't
  go back on a day to make room for a later one.

## How far it's been checked
The proofs cover the planning. Reading your options and files, and printing the answer, are only tested,
except where this list says otherwise.

The proofs take your survey on trust, so a filler that goes unnoticed counts as a real height. They also
judge slope by whole squares of the grid. So **a spot or a saved cup can fail on slope because of ground
beyond the slope radius,** in a square that reaches within it. That matters most with a coarse survey.

**Proved,** for any course and limits:
- The course
  - Every `.green` file that isn't hidden gets an answer for each day that you asked for. It's made with
    your limits, and with all of that green's cups and no others.
  - Numbered greens are planned first, by number, and then the rest by name.
  - No plan is printed if a file can't be read or is refused.
  - No survey is accepted in which neighbouring heights in a row or a column differ by more than 2 m
    plus the spacing.
  - With exit code 0, every green has a cup on each planned day, and each of those cups meets all your
    limits, whether it's saved, new or left in play.
- Each cup that's new or left in play
  - It's inside the outline, and at least your clearance from every point of it.
  - All the ground within the slope radius lies between four surveyed heights. As estimated from them,
    it's no steeper than your limit.
  - It's at least the recovery distance from every other cup within the recovery days, saved or planned.
    A cup that stays in play for several days is one cup.
- Days with no spot
  - "No spot qualifies" is said only if no spot meets all the rules, given the saved cups and the days
    already planned. Positions between the spots aren't considered.
  - Each set of rules that's blamed is all that stops some spot, and no spot is stopped by only a part of
    it. No such set is left out.
- Saved cups
  - Each one on the planned days is found to break just the rules that it does break. Those on other days
    aren't reported.
- `--leave`
  - A cup that's left in play is exactly where its green's only cup was the day before.
  - A cup is left only on a day off, and never on a saved day or without `--leave`. Which dates fall on
    the weekdays that you gave is only tested.
  - On a day off that isn't saved, the day before's only cup is left if it meets your limits there, given
    the saved cups and the days already planned.
  - The cups that are found to be cut on a day off are just those, saved or planned, that are on a day
    off in the plan and where their green had no cup the day before.
- Cups that may have stayed in play
  - When a cup is checked, the latest one that it would be too near is found, and none if there's none.
    That each new cup is checked, against all of its green's cups, is only tested.
- `--rotate`
  - Everything above still holds.
  - Each green's due third follows the cycle, by its place in the list.
  - A new cup is outside its due third only if no spot there meets all the rules. The rules are then
    blamed as for a day with no spot, from that third alone.
- Measurements
  - A cup is measured if it's inside the outline, and not otherwise.
  - Before rounding, `front` and `side` lead to that cup, and to no other point. The rounded distances on
    the sheet can miss it by metres where the line just grazes the outline.
  - `side` is from the nearer side of the green, and from the left in a tie.
  - A distance is rounded to the nearest centimetre, with halves up. An x or a y is never rounded.

**Only tested:**
- Reading the options and files: that each number is read as written, that no row is skipped, that
  mistakes are noticed, that each green gets its own file's ground, and that a valid course is
  accepted. The test of whether two sides touch, which refuses an outline that crosses itself, is
  tried on every pair of sides in a small grid.
- The choice by wear, including the wear from a cup that's left in play, and that it spreads the cups
  over the green. So are ties, and that the order of rows in cups.csv moves no cup.
- The rules that an old cup would break by staying, and when a fine survey gets its warning.
- That a cup is left over several days off when its position is saved again for the day after them.
- That the rotation's first day is 1 January 2027, and that ahead, left and right are the golfer's.
- That the sheet has a row for each cup, with that cup's measurements and note, and that `--sheet`
  refuses a green with no approach.
- That without `--rotate` or `--sheet`, an `approach` line changes nothing.
- What's printed: the table and its slopes, the rows for cups.csv, the wording and the counts of
  spots in an explanation, the notes on saved days, cups left in play, cuts on days off and due thirds,
  the warnings, the exit code for a mistake, and which day is today.

Besides examples, the tests read back generated files, cut them short at every byte, and compare all
that the command prints for 200 made-up courses with a slow model, for 300 with `--rotate`, and for 300
with `--leave`. Scripts check a year's plan for 18 greens, a rotated one and its sheet, one with days
off, and the time that a green takes when it's surveyed every 2 cm.

**Checked on every run:** the line through a measured cup does meet the outline, and no distance on the
sheet is negative. The planner would stop otherwise.
