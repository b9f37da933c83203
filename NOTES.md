# Notes

## Open questions about the spec
None.

## Rules that must always hold
1. Every cup that's new or left in play meets all my limits. With exit code 0, so does every saved cup
   on the planned days.
   - The ground around it is no steeper than I allow.
   - It isn't on or beside ground that nobody surveyed.
   - It's on the green, and at least my clearance from its edge.
   - It isn't too near a hole that's still recovering, whether I saved that hole or the same plan chose
     it. A cup that's `left in play` is the very cup that its green had the day before, so its own rows
     don't count against it.
2. No rule is ever loosened, to fill a day or to follow the rotation. I'm told that no spot qualifies,
   on a green or in its due third, only when none does, and I'm told which rules are responsible. Only
   then does a new cup go outside its due third.
3. A mistake in my files stops the plan. No past cup or survey point is silently dropped or moved.
4. The cups move around the whole usable green, and don't keep to one patch.
5. A saved cup is said to break just the rules that it does break.
6. Before rounding, the sheet's measurements lead to the very cup that was checked, and to no other
   point.
7. With `--leave`, every cut on a day off is marked, and nothing else is.
8. The order of rows in cups.csv never changes where a cup is planned.

## Other rules that a user would notice
- Recovery counts from a cup's date. With 14 days of recovery, a cup of 1 May is avoided through
  15 May, and a day with no spot doesn't extend that.
- Each new cup that's too near one that may have stayed in play gets its own warning. That gives the date
  of the old cup's last row, however long ago it was.
- A booked cup, such as one kept for a tournament, is avoided for as many days before its date as after.
- The slope radius is 1 m by default, and ground beyond the outline counts if it's that near.
- Days are chosen in turn, with no going back. So one day's cup may leave no spot for the next, where
  another choice would have filled both.
- Spots are 10 cm apart. Usable ground that lies wholly between them isn't found.
- A position that's exactly on a limit meets it. One that's on the outline is never used.
- Coordinates and distances take up to 3 decimals, heights 4 and the slope limit 2. Finer numbers are
  refused, and not rounded.
- Coordinates are within 100 km of the origin, so national grid references need an offset taken off.
- Heights are from -1,000 to 9,000 m, so a -9999 or 9999 for "no data" is refused. Write `?`.
- A jump between heights is refused anywhere in the grid, even far from the green. The message has the
  first height in the file that completes one, and its neighbour in the row, or else in the column.
- Lines end with LF or CR LF. A CR in the middle of a line is refused.
- An outline is refused if it crosses itself, or is over 250 m across, which suggests the wrong unit.
- A cup whose green has no file stops the plan. A recovering cup outside its outline gets a warning,
  and is still avoided.
- Each row of a cup that's left in play is judged by its own date, so it may break recovery on some
  of its days and not on others.
- Warnings of saved cups that break a rule come after the plan, by green and then by line, and before
  that green's "no spot" explanations. After those comes its warning of a fine survey, and then, by date,
  those of cuts on days off and of cups that may have stayed in play.
- A file that's a link to somewhere outside the course's folder is refused.
- Numbered greens are listed first, by number. The rest go by name, character by character in Unicode's
  order, so capitals come before small letters, and a name before any longer one that begins with it.
- Hidden files, and those that don't end in `.green`, aren't taken for greens. A name that begins or ends
  with a space is refused.
- A misnamed green gets its warning even if the course is then refused. So does a folder or a backup
  with such a name.
- Cups from over 365 days before the plan add no wear. They still count for recovery.
- Two spots tie if their wear differs by no more than the arithmetic's rounding could. That's under one
  part in 10^14 for a few cups and days, and under one in 10^12 for a year's plan.
- A mistake in an `approach` line stops the plan even if neither option is given.
- If several greens lack an approach, the first that's listed is named. Other mistakes in the files
  are reported before that.
- Every green that's listed takes a place in the rotation, even a practice green. Adding, removing or
  renaming one can shift those after it.
- A due third is used however worn it is. If it has one small usable patch, that gets a cup every
  third day, as far as recovery allows.
- `--csv` doesn't say that a cup is outside its due third.
- For `side`, the line meets the outline even where it only touches a corner, or runs along a side.
- `--leave` takes lower case only, with no spaces, and may be given only once.
- Only the days being planned can be left. If a plan starts on Monday and Sunday has no row, Saturday's
  cup isn't carried over, even with `--leave sun,mon`.
- A cup is chosen for the day that it's cut, with no thought for whether it can then be left.
- The rules that an old cup would break by staying are judged over the whole stay. So a later row at
  its own position isn't blamed if the plan's days off would have kept it in play until then.
