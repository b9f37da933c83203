# Notes

## Open questions about the spec
None.

## Rules that must always hold
1. Every cup that's new or left in play meets all my limits. With exit code 0, so does every saved cup
   on the planned days.
   - The ground around it is no steeper than I allow.
   - It isn't on or beside ground that nobody surveyed.
   - It's on the green, and at least my clearance from its edge.
   - It isn't too near a hole that's still recovering, whether I saved that hole or the same plan chose
     it. A cup that's `left in play` is the very cup that its green had the day before, so its own rows
     don't count against it.
2. No rule is ever loosened, to fill a day or to follow the rotation. I'm told that no spot qualifies,
   on a green or in its due third, only when none does, and I'm told which rules are responsible. Only
   then does a new cup go outside its due third.
3. A mistake in my files stops the plan. No past cup or survey point is silently dropped or moved.
4. The cups move around the whole usable green, and don't keep to one patch.
5. A saved cup is said to break just the rules that it does break.
6. Before rounding, the sheet's measurements lead to the very cup that was checked, and to no other
   point.
7. With `--leave`, every cut on a day off is marked, and nothing else is.
8. The order of rows in cups.csv never changes where a cup is planned.

## Other rules that a user would notice
### The files
- Coordinates and distances take up to 3 decimals, heights 4 and the slope limit 2. Finer numbers are
  refused, and not rounded.
- Coordinates are within 100 km of the origin, so national grid references need an offset taken off.
- Heights are from -1,000 to 9,000 m, so a -9999 or 9999 for "no data" is refused.
- A jump between heights is refused anywhere in the grid, even far from the green, but diagonal heights
  aren't compared. The message has the first height in the file that completes one, and its neighbour in
  the row, or else in the column.
- Lines end with LF or CR LF. A CR in the middle of a line is refused.
- An outline is refused if it crosses itself, or is over 250 m across, which suggests the wrong unit.
- Only the direction of an `approach` matters. Its numbers are from -1000 to 1000, with up to 3 decimals,
  and can't both be 0. A mistake in it stops the plan even without `--rotate` or `--sheet`.
- If several greens lack an approach that's needed, the first that's listed is named. Other mistakes in
  the files are reported before that.
- A cup whose green has no file stops the plan.
- A file that's a link to somewhere outside the course's folder is refused.
- Hidden files, and those that don't end in `.green`, aren't taken for greens. A name that begins or ends
  with a space is refused.
- Numbered greens are listed first, by number. The rest go by name, character by character in Unicode's
  order, so capitals come before small letters, and a name before any longer one that begins with it.

### Choosing a spot
- A spot's x and y are whole tenths of a metre. Usable ground that lies wholly between spots isn't found.
- A position that's exactly on a limit meets it. One that's on the outline is never used.
- Heights are bilinear in each square of the grid. A square is unsurveyed if any of its corners is, or if
  it's beyond the grid. Ground beyond the outline counts if it's within the slope radius.
- With 14 days of recovery, a cup of 1 May is avoided through 15 May. A booked cup, such as one kept for a
  tournament, is avoided for as many days before its date as after.
- Cups from over 365 days before the plan add no wear. They still count for recovery.
- In a tie for wear, the least y wins, and then the least x. Two spots tie if their wear differs by no
  more than the arithmetic's rounding could. That's under one part in 10^14 for a few cups and days, and
  under one in 10^12 for a year's plan.

### Saved cups
- A saved cup is judged at its exact position, by the rules for a new one, and only on the planned days.
  One that's on or outside the outline breaks `edge`. Its day's note names the rules, as in `already in
  cups.csv, but breaks recovery + edge`, and each such row gets a warning.
- Recovery is judged against the green's other saved cups, whether earlier, later or of the same day, and
  against those that the plan leaves in play. But rows with exactly the same position, on one date or an
  unbroken run of dates, are one cup, and don't count against each other.
- Each row of such a cup is judged by its own date, so it may break recovery on some days and not on others.

### Days off
- `--leave` takes `mon`, `tue`, `wed`, `thu`, `fri`, `sat` and `sun`, in any order, with commas between.
  They're in lower case, with no spaces and none repeated, and the option may be given only once.
- The cup that's left may be saved, new or itself left, and is judged as a saved cup is. A saved one is left
  at its exact position, so its x and y may have two or three decimals. A saved day keeps its saved cups.
- Only the days being planned can be left, including the first. If a plan starts on Monday and Sunday has
  no row, Saturday's cup isn't carried over, even with `--leave sun,mon`.
- A cup is chosen for the day that it's cut, with no thought for whether it can then be left.
- If a cup's position is saved again within the recovery days, it's left only if this plan keeps it in play
  until then.
- `cut on a day off` follows any other note, after `; `, and on the sheet it's on that cup's row alone. Each
  such green and day gets one warning, even with `--csv` or `--sheet`.
- That warning names the rules that the old cup would break, if the cup is new and the day before had just
  one position. They're judged over the whole stay, so a later row at its own position isn't blamed if the
  plan's days off would have kept it in play until then.

### The rotation
- On 1 January 2027, the first green listed is due front, the second middle, the third back, and so on.
  Earlier dates follow the same cycle. Saved cups, days off and days with no spot never shift it.
- Every green that's listed takes a place in the rotation, even a practice green. Adding, removing or
  renaming one can shift those after it.
- The lines between thirds are square to play, and a position exactly on one is in the middle.
- A due third is used however worn it is. If it has one small usable patch, that gets a cup every third
  day, as far as recovery allows. Cups in every third count for wear and recovery.
- A saved cup in another third breaks no rule, and a cup is left whichever third is due, with no note.
- The note on a due third blames rules from that third's spots alone, or `edge` if it holds none. It affects
  neither the exit code nor standard error, and `--csv` doesn't show it.

### The sheet
- `--sheet` gives the same exit code and standard error as the table.
- `side` is from the leftmost or rightmost point where the line through the cup meets the outline, and from
  the left in an exact tie. The line meets it even where it only touches a corner, or runs along a side. On
  a green with two lobes, the tape may cross the gap between them.
- Distances are rounded with halves up. Limits, thirds and the nearer side are judged before rounding.
- Each different position that's saved for a day gets a row, in the order of cups.csv, and its note has just
  that cup's broken rules. A day with no spot, or a saved cup on or outside the outline, has `-` in all four
  columns.

### Warnings
- Any name with `.green` in it, in either case, gets a warning if it's neither hidden nor read. So does a
  folder or a backup with such a name, and even if the course is then refused.
- Those come first, and then those of cups outside their outlines. The rest come after the plan, by green.
  A green's saved cups that break a rule come by line, then its "no spot" explanations, then its warning of
  a fine survey, and then, by date, its cuts on days off and the cups that may have stayed in play.
- A green gets at most one warning of a fine survey, and none if rounding only rules out some spots.
- Each new cup that's too near one that may have stayed in play gets its own warning, even at the very same
  position. The old cup may be saved or planned, and the warning gives the date of its last row, however
  long ago. A cup that's saved or left in play doesn't get it.
