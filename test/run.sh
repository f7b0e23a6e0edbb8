#!/bin/sh
# Runs README.md's examples on the built program, $PROGRAM, in an empty folder, and then the
# answers that they don't show.
set -eu

tremor() { "$PROGRAM" "$@"; }

{
  tremor init db --span 1h
  printf '%s\n' KIL,1,2027-01-05T06:10:00Z,0.25 KIL,3,2027-01-05T06:30:00Z,-1.5 | tremor load db
  tremor seal db --before 2027-01-05T07:00:00Z
  printf '%s\n' KIL,2,2027-01-05T06:20:00Z,4 KIL,3,2027-01-05T06:30:00Z,-1.5 | tremor load db
  tremor query db --from 2027-01-05T06:00:00Z --to 2027-01-05T07:00:00Z
  tremor backup db db-backup
  rm db/sealed/2027-01-05T060000Z.partition
  tremor repair db db-backup
  tremor verify db

  echo KIL,1,2027-01-05T06:10:00Z,9 | tremor load db || echo "exit $?"
  tremor status db
  printf 'UWE,%s,2027-01-05T08:00:00Z,0.5\n' 1 2 3 5 6 | tremor load db --ranges
  printf 'UWE,%s,2027-01-05T08:00:00Z,0.5\n' 4 5 6 | tremor load db --ranges
} > out 2>&1

diff - out <<'END'
KIL,1,stored
KIL,3,stored
tremor: 2 stored, 0 duplicate, 0 in conflict, 0 malformed
2027-01-05T060000Z.partition sealed 2 readings
KIL,2,stored
KIL,3,duplicate
tremor: 1 stored, 1 duplicate, 0 in conflict, 0 malformed
KIL,1,2027-01-05T06:10:00Z,0.25
KIL,2,2027-01-05T06:20:00Z,4
KIL,3,2027-01-05T06:30:00Z,-1.5
backed up 3 readings
2027-01-05T060000Z.partition repaired 2 readings
ok: 3 readings
tremor: line 1: refused KIL,1,2027-01-05T06:10:00Z,9 and kept KIL,1,2027-01-05T06:10:00Z,0.25
KIL,1,conflict
tremor: 0 stored, 0 duplicate, 1 in conflict, 0 malformed
exit 1
span 1h0m0s
2027-01-05T060000Z.partition sealed 2 readings
2027-01-05T060000Z.correction-1 open 1 reading
UWE,1-3,stored
UWE,5-6,stored
tremor: 5 stored, 0 duplicate, 0 in conflict, 0 malformed
UWE,4,stored
UWE,5-6,duplicate
tremor: 1 stored, 2 duplicate, 0 in conflict, 0 malformed
END
