#!/bin/sh
# Follows README.md's steps for saving what's readable when repair can't help.
set -eu

tremor() { "$PROGRAM" "$@"; }

printf '%s\n' KIL,1,2027-01-05T06:10:00Z,1 KIL,2,2027-01-05T07:10:00Z,2 > backed_up
echo KIL,3,2027-01-05T07:20:00Z,3 > to_resend
echo KIL,4,2027-01-05T08:10:00Z,4 > later
tremor init db
tremor load db backed_up
tremor backup db db-backup
cat to_resend later | tremor load db
echo ruined > db/open/2027-01-05T070000Z.partition
test "$(tremor repair db db-backup)" = '2027-01-05T070000Z.partition unrepaired 2 readings'

tremor init new --span 1h
tremor query db --to 2027-01-05T07:00:00Z | tremor load new
tremor query db --from 2027-01-05T08:00:00Z | tremor load new
tremor query db-backup | tremor load new

test "$(tremor query new)" = "$(cat backed_up later)"
test "$(tremor load new to_resend)" = KIL,3,stored
