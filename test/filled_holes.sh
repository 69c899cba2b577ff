#!/bin/sh
# On a real disk, an outage is a hole, and a copy that fills it in reads the same.
set -eu

printf '%s\n' '$ALPS.HHZ@1 2027-01-05T10:00:00Z 0 12 0 -7*b0b03051' | "$PROGRAM" record quakes -
day=ALPS.HHZ@1/2027-01-05.samples
test "$(stat -c %s "quakes/$day")" = $((36003 * 16))
test "$(du -k "quakes/$day" | cut -f1)" -lt 100

cat > expected <<END
time,value
2027-01-05T09:59:59.000Z,NaN
2027-01-05T10:00:00.000Z,12
2027-01-05T10:00:01.000Z,0
2027-01-05T10:00:02.000Z,-7
2027-01-05T10:00:03.000Z,NaN
END

cp -R --sparse=never quakes filled
for archive in quakes filled; do
  "$PROGRAM" extract $archive ALPS.HHZ@1 --from 2027-01-05T09:59:59Z --to 2027-01-05T10:00:04Z > out
  diff expected out
done
