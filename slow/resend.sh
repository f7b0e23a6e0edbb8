#!/bin/sh
# Twelve hours at 5 Hz from each of 100 stations are resent one station after another, which has to
# take about as long as it does in time order, before and after a seal. It needs minutes and 3 GB of
# disk, so the gate doesn't run it. Run it in an empty folder, with the built program in $PROGRAM.
set -eu

reading='printf "S%d,%d,2027-01-01T%02d:%02d:%02d.%dZ,%d.5\n", s, n,
  int(n / 18000), int(n / 300) % 60, int(n / 5) % 60, n % 5 * 2, (n * 7 + s) % 1000'
stations='for (s = 0; s < 100; s++)'
numbers='for (n = 0; n < 216000; n++)'
awk "BEGIN { $stations $numbers $reading }" > by_station
awk "BEGIN { $numbers $stations $reading }" > by_time

seconds_to_resend() {
  start=$(date +%s)
  "$PROGRAM" load db "$1" 2>&1 > /dev/null | grep -q ' 0 stored, 21600000 duplicate, ' || return 1
  echo $(($(date +%s) - start))
}

"$PROGRAM" init db
"$PROGRAM" load db by_station > /dev/null
for state in open sealed; do
  by_time=$(seconds_to_resend by_time)
  by_station=$(seconds_to_resend by_station)
  echo "$state: $by_time s in time order, $by_station s by station"
  test "$by_station" -le $((2 * by_time))
  "$PROGRAM" seal db --before 2028-01-01T00:00:00Z > /dev/null
done
