#!/bin/sh
# Twelve hours of one station's readings, which take more than one batch, are answered in ranges.
set -eu

awk 'BEGIN {
  for (n = 0; n < 216000; n++)
    printf "KIL,%d,2027-01-05T%02d:%02d:%02d.%dZ,%d.5\n", n,
      int(n / 18000), int(n / 300) % 60, int(n / 5) % 60, n % 5 * 2, n % 1000
}' > all
grep -v '^KIL,100000,' all > gapped

"$PROGRAM" init db
"$PROGRAM" init twin
for input in gapped all; do
  "$PROGRAM" load --ranges db "$input" > ranges 2> messages
  "$PROGRAM" load twin "$input" > plain 2> plain_messages
  awk -F , '{
    ends = split($2, range, "-")
    for (n = range[1] + 0; n <= range[ends] + 0; n++) print $1 "," n "," $3
  }' ranges | cmp - plain
  cmp messages plain_messages
  diff -r db twin

  # A slow machine may end its batches sooner, so the number of lines isn't fixed.
  test "$(wc -c < ranges)" -lt "$(($(wc -c < plain) / 1000))"
done
