# Notes

## Open questions about the spec
- **When does recovery start?** From the cup's date. With 14 days of recovery, a cup of 1 May is
  avoided through 15 May. A cup that stayed in play for several days needs a row for each of them.
- **How far is "around a cup"?** The spec gives no distance. It's 1 m unless the greenkeeper says
  otherwise, and ground beyond the outline counts if it's that near.
- **What about a recorded cup that's dated in the future,** such as one kept for a tournament? It's
  avoided for as many days before its date as after, so that it isn't cut into recovering turf.
- **What about a day that already has a recorded cup?** It gets no second one.

## Rules that must always hold
1. No cup is planned where the ground around it is steeper than I allow.
2. No cup is planned on or beside ground that nobody surveyed.
3. Every cup is on the green, and at least my clearance from its edge.
4. No cup is planned too near a hole that's still recovering, whether I recorded that hole or the
   same plan chose it.
5. I'm told that no spot qualifies only when none does, and I'm told which rules are responsible.
   No rule is ever loosened to fill a day.
6. A mistake in my files stops the plan. No past cup or survey point is silently dropped or moved.
7. The cups move around the whole usable green, and don't keep to one patch.
