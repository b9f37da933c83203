# Reviews

## 2027-01-07, of 9161c5e
One small bug was found. No cup was planned that breaks a limit, and nothing panicked or lost data.

Below, LIMITS is `--max-slope 3 --edge 3 --recovery-distance 2 --recovery-days 14`.

### What was tried
All of it was run on the built program.
- 2,500 random small courses with `--leave`, half of them with `--rotate`, against a separate check of
  edge, recovery and which cups are left. Each was also saved and run again, and planned a day at a
  time. A day at a time differed only where the cup's position was saved again later (gap 3).
- Files with a byte-order mark, CR LF, a stray CR, Latin-1 text, blank rows and odd numbers. Odd green
  names through `--csv` and back. Links, a folder inside the course, and a full disk.
- Time zones, the first and last dates, mistakes in `--leave`, and how a year's cups spread.
- Time, for 18 greens of 30 m. A rotated year with days off, after 20 years of cups, took 3 s. Two
  unlikely inputs were slow: a week with 10,000 corners in each outline took 65 s (12 s with 2,000),
  and a year with `--recovery-days 365` took 73 s.

### Bug: a tie in wear can go to the wrong spot, depending on the order of cups.csv
`course/1.green`:

    outline
    0 0
    10 0
    10 10
    0 10
    origin 0 0
    spacing 10
    heights 2 2
    40 40
    40 40

`course/cups.csv`:

    date,green,x,y
    2027-04-29,1,5,3
    2027-04-30,1,7,3
    2027-04-30,1,3,3

Run `cupplan course --max-slope 3 --edge 2 --recovery-distance 2 --recovery-days 14 --from 2027-05-01
--days 1`.

- **Right answer:** x 2.0, y 8.0. The green and its cups are symmetric about x = 5, so (2, 8) and (8, 8)
  are exactly as worn, and no spot is less so. NOTES.md says that the least y wins a tie, and then the
  least x. README.md says that the rows may be in any order.
- **What it did:** x 8.0, y 8.0. With the last two rows swapped, it gives x 2.0, y 8.0.

Swapping the two rows changed the answer in 23 of 108 such records. The harm is slight, since both spots
meet every limit, and it was only seen with two cups placed symmetrically on one day.

### Gaps for the owner to decide
Each was seen. README.md or NOTES.md names all but 4 and 8, and they aren't counted as bugs.

1. **A cup has to be cut on a day off, with no note, no warning and exit code 0.** This is the open
   question in NOTES.md, and it's easily met, since the planner often picks spots right at the
   clearance. Add `2027-05-01,1,17.25,7.9` to the example, which is 5 cm from the spot that it plans.
   With LIMITS and `--from 2027-05-02 --leave sun,mon`, green 1 gets a new cup on Sunday, and nothing says
   that Saturday's is too near the edge. If those rows are saved and nobody cuts, the record has a hole
   that doesn't exist, and the real one's recovery ends two days early.
2. **The planner can cause that itself.** Book `2027-05-16,1,17.2,7.9` in the example, and plan from
   2027-05-01 with `--leave sun,mon`. It picks that very spot on Saturday, can't leave it, and cuts on
   Sunday. A Saturday spot away from the booking could have stayed.
3. **Whether a cup is left depends on where the plan starts and ends.** With Saturday saved and no row for
   Sunday, a plan from Monday with `--leave sun,mon` cuts on Monday. With one position saved for Saturday
   and Tuesday, a plan from Sunday leaves it with `--days 2`, but cuts on Sunday with `--days 1`.
4. **Replanning Saturday leaves its old cup saved for the days off.** Save a plan with `--leave sun,mon`,
   delete Saturday's row as README.md advises, and plan again. Saturday gets a different spot, and Sunday
   and Monday keep the old one as "already in cups.csv". So Sunday needs a cut, and nothing says so.
5. **A filler of 0 on a low green gets a cup.** On a green at 1.5 m with 1 m spacing, a patch of 4 by 4
   zeros got the cup, at 0.00% and with exit code 0.
6. **The sheet doesn't mark a cup that its rounded distances miss by metres.** Take the outline `0 0`,
   `24 0`, `22 10.002`, `19 5`, `14 5`, `14 20`, `0 20`, with `approach 0 1` and a cup saved at 11,
   10.004. Its row says front 10.00 and side 3.00 R. Taped exactly, that leads to 19, 10, which is 8 m
   away and off the green.
7. **A coarse survey can be blamed for a slope that's beyond the radius.** In the bug's green, change the
   last height to 40.3. With LIMITS, no spot qualifies, and a cup saved at 3, 3 "breaks slope (over 3%
   within 1 m)". The estimated ground within 1 m of it is at most 1.6%, but its square's far corner is
   4.2%. This errs on the safe side.
8. **A repeated row wears the turf twice,** though for recovery it's one cup. Repeat
   `2027-04-30,1,8.5,20.5` in the example, and with LIMITS from 2027-05-01, green 1's second cup moves from
   4.9, 14.3 to 5.1, 13.1.

## 2027-01-07, a second review, of 72a241b
The code is the same as above, and this review looked where that one didn't. One more small bug was
found. No cup was planned that breaks a limit, and nothing panicked or lost data.

### What was tried
All of it was run on the built program.
- 3,000 random greens without `--leave`, half of them with `--rotate`, against a separate model. They
  had irregular outlines, tilted and rough surveys with holes, slanting approaches, and origins up to
  100 km away. The choice by wear, the slopes, the rules blamed and their counts, the notes, the sheet
  and the exit code all agreed.
- The order of named greens, and file names that aren't UTF-8. Odd paths to the course, numbers in
  options, quotes and exponents in cups.csv, the line numbers in warnings, and a file joined to itself.
- Saving a plan twice, which adds nothing. Saving two different plans at once, which keeps both, and
  the next run reports the cups that clash. A closed standard output, and a full or closed standard error.
- Size, for one green: 250 m across, a survey every 1 cm over 40 m, 18 cups a day for two years, a plan
  for 10 years, and a sheet of 20 years' saved cups. None took over 11 s, or much over 500 MB.

### Bug: some greens aren't listed by name, and so get the wrong due third
Copy `example/1.green` to `course/Practice.green` and to `course/Practice 2.green`. Give
`course/cups.csv` just its first line. Run `cupplan course LIMITS --from 2027-01-01 --days 1 --rotate
--sheet`.

- **Right answer:** `Practice` comes first, in the front third, and then `Practice 2`, in the middle.
  NOTES.md says that greens are listed by number and then by name. README.md says that the first one
  listed is due front on that day.
- **What it did:** the reverse.

      2027-01-01  Practice 2  front       24.20       3.10    5.95 L
      2027-01-01  Practice    middle      24.20       8.10    3.20 L

`Putting-east` comes before `Putting` too, but `Practice2` rightly comes after `Practice`. The harm is
slight, since every cup meets the limits, and each green still takes its thirds in turn. Note that
mending the order will shift such greens' rotation once.

### More gaps for the owner to decide
Each was seen, and they aren't counted as bugs. README.md or NOTES.md names 9, 12 and 13. The level
green is the 10 m one in the first review's bug.

9. **A hole that stays in play for want of a spot is taken to have recovered.** On the level green, save
   `2027-05-01,1,5,5`, and use LIMITS but with `--edge 4`. No spot qualifies from 2 to 15 May, so that
   cup has to stay. A plan for 16 May then cuts 1.41 m from it, with no warning and exit code 0. It's
   avoided only if she adds a row by hand for each day, and the "no spot" message doesn't say so.
10. **A cup with the wrong year isn't avoided, and gets no warning.** Add `2026-04-30,1,17.2,7.9` to the
    example, as a slip for 2027, or the same with 2072. With LIMITS from 2027-05-01, green 1's cup goes
    in that very hole, with exit code 0. Nor is it noticed if cups.csv has lost its last whole lines.
    Nothing says that a green has no cup on record for the day before the plan.
11. **Rounded heights in a fine survey read as steep ground.** Take a 20 m green that's a plane at 1%.
    Surveyed every 25 cm to the centimetre, or every 2 cm to the millimetre, it has no spot with LIMITS:
    "19,881 spots fail only on slope". One more decimal cures both. This errs on the safe side, but
    nothing tells her that the survey is the cause, so she may raise `--max-slope`.
12. **One day's choice can leave a small green with no spot for days.** On the level green, save cups at
    (3, 3), (7, 7), (7, 3) and (3, 7) for 1 to 4 April 2027. Plan 4 days from 1 May, with LIMITS but with
    `--recovery-distance 3`. It takes the centre, and the other three days have no spot. Those four
    corners, saved for the four days, pass with exit code 0.
13. **Removing a green shifts the rotation of those after it, with no warning.** Take green 1 and its
    rows out of the example, as for a rebuild. With `--rotate`, green 2 is then due front on 2027-05-01,
    where it was due middle. Its front was due the day before, too.
14. **A saved plan no longer shows which cups are left in play.** Save two days from 2027-05-01 with
    LIMITS and `--leave sun`, and reprint them. Sunday's rows say only "already in cups.csv", as a new
    cup's do. The table has no x or y for them, so it can't show a cut on a day off, as in gap 1.
