#!/bin/sh
# Each command that prints has to exit with 2 if its output can't be written.
set -eu

echo KIL,1,2027-01-05T06:10:00Z,0.25 > in
"$PROGRAM" init db
for command in 'load db in' 'seal db --before 2028-01-01T00:00:00Z' 'query db' 'status db' \
  'verify db' 'backup db copy'
do
  code=0
  "$PROGRAM" $command > /dev/full 2> errors || code=$?
  echo "$command: exit $code"
  test "$code" -eq 2
  grep -q 'the disk is full' errors
done
