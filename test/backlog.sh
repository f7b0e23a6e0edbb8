#!/bin/sh
# Three days of readings from four stations, a million in all. One station's come late and shuffled,
# after the partitions are sealed, and then everything is resent. It's backed up along the way, and
# at the end both folders are moved, and every segment is lost and repaired.
set -eu

awk 'BEGIN {
  for (s = 0; s < 3 * 86400; s++) for (station = 0; station < 4; station++)
    printf "ST%d,%d,2027-01-%02dT%02d:%02d:%02dZ,%d.5\n", station, s,
      1 + int(s / 86400), int(s / 3600) % 24, int(s / 60) % 60, s % 60, (s * 31 + station) % 1000
}' > all
grep -v '^ST2,' all > on_time
grep '^ST2,' all | awk 'BEGIN { srand(1) } { print rand(), $0 }' | sort | cut -d ' ' -f 2 > late

# Loads a file through a pipe, and expects every line to get the given verdict.
expect_load() {
  cat "$1" | "$PROGRAM" load db > answers
  cut -d , -f 1,2 "$1" | sed "s/\$/,$2/" | cmp - answers
}

"$PROGRAM" init db
expect_load on_time stored
"$PROGRAM" seal db --before 2028-01-01T00:00:00Z > sealed
test "$(wc -l < sealed)" -eq 72
cksum db/sealed/*.partition > checksums

expect_load late stored
test "$("$PROGRAM" backup db copy)" = 'backed up 1,036,800 readings'
ls -i copy/sealed/*.partition > inodes
"$PROGRAM" query db | cmp - all
"$PROGRAM" seal db --before 2028-01-01T00:00:00Z > sealed
test "$(grep -c correction-1 sealed)" -eq 72

expect_load all duplicate
"$PROGRAM" query db | cmp - all
cksum db/sealed/*.partition | cmp - checksums
test "$("$PROGRAM" verify db)" = 'ok: 1,036,800 readings'

"$PROGRAM" backup db copy
ls -i copy/sealed/*.partition | cmp - inodes
"$PROGRAM" query copy | cmp - all

mv db moved
mv copy moved_copy
mv moved/sealed lost
test "$("$PROGRAM" repair moved moved_copy | grep -c ' repaired ')" -eq 144
diff -r lost moved/sealed

# A link doesn't hide that a folder is inside the store.
ln -s moved link
ln -s moved/new dangling
for inside in link link/new dangling; do
  code=0
  "$PROGRAM" backup moved "$inside" || code=$?
  test "$code" -eq 2
  test ! -e moved/new
done
