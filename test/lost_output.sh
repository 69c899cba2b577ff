#!/bin/sh
# Output that's lost on a full disk fails a listing, and isn't blamed on a channel.
set -eu

minute="--from 2027-01-05 --to 2027-01-05T00:01:00Z"
for seed in 1 2; do
  "$PROGRAM" simulate B@100 $minute --perfect --seed $seed | "$PROGRAM" record quakes -
done
if "$PROGRAM" conflicts quakes $minute > /dev/full 2> log; then exit 1; fi
test -s log && test "$(grep -c "can't read" log)" = 0
