#!/bin/sh
# Runs the built program on the example course.
set -eu

cp -R "$(dirname "$0")/../example" course
rules='--edge 3 --recovery-distance 2 --recovery-days 14 --from 2027-05-01'

"$PROGRAM" course --max-slope 3 $rules --days 2 > out
diff - out <<'END'
date        green  x (m)  y (m)  slope
2027-05-01  1       17.2    7.9  1.55%
2027-05-01  2        4.8   21.0  1.97%
2027-05-02  1        4.9   14.3  1.58%
2027-05-02  2        4.4   13.0  2.37%
END

"$PROGRAM" course --max-slope 3 $rules --days 3 --rotate --sheet > out
diff - out <<'END'
date        green  third   depth (m)  front (m)  side (m)
2027-05-01  1      front       24.20       6.00    3.34 R
2027-05-01  2      middle      27.95      18.34    4.35 L
2027-05-02  1      middle      24.20      12.40    3.02 L
2027-05-02  2      back        27.95      24.67    3.98 L
2027-05-03  1      back        24.20      19.30    4.27 R
2027-05-03  2      front       27.95       3.45    4.41 R
END

"$PROGRAM" course --max-slope 3 $rules --days 3 --leave sun > out
diff - out <<'END'
date        green  x (m)  y (m)  slope
2027-05-01  1       17.2    7.9  1.55%
2027-05-01  2        4.8   21.0  1.97%
2027-05-02  1       17.2    7.9  1.55%  left in play
2027-05-02  2        4.8   21.0  1.97%  left in play
2027-05-03  1        4.9   14.3  1.58%
2027-05-03  2        4.4   13.0  2.37%
END

code=0
"$PROGRAM" course --max-slope 1.5 $rules --days 2 > out 2> err || code=$?
test "$code" = 1
diff - err <<'END'
green 1, 2027-05-01 to 2027-05-02: no spot qualifies
  15,311 spots fail only on slope (over 1.5% within 1 m)
  645 spots fail only on unsurveyed (ground of unknown height within 1 m) and edge (under 3 m from the outline)
END

# A plan that couldn't be added to the record mustn't look as if it was.
if [ -w /dev/full ]; then
  code=0
  "$PROGRAM" course --max-slope 3 $rules --csv > /dev/full 2> err || code=$?
  test "$code" = 3
  grep -q 'the output is incomplete' err
fi
