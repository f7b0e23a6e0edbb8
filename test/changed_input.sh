#!/bin/sh
# A FILE of two batches changes while the load waits for its first answers to be taken.
set -eu

seq -f 'KIL,%.0f,2027-01-05T06:00:00Z,1' 216000 > old
seq -f 'UWE,%.0f,2027-01-05T09:00:00Z,9' 216000 > new
sed '$s/1$/2/' old > late_edit
touch -r old late_edit

# Loads `in` by the first command, and runs the second once the load has begun to answer.
load_during() {
  echo "$1, during $2"
  rm -rf db
  "$PROGRAM" init db
  cp -p old in
  { code=0; eval "\"\$PROGRAM\" $1" 2> errors || code=$?; echo "$code" > code; } |
    { read -r first; eval "$2"; echo "$first"; cat; } > answers

  # Just the readings that were answered are stored, and they're the old file's first lines.
  head -n "$(wc -l < answers)" old > answered
  "$PROGRAM" query db | cmp - answered
}

for load in 'load db in' 'load db < in'; do
  for change in 'cp new in' 'cat new new > in' 'cp -p late_edit in' ': > in'; do
    load_during "$load" "$change"
    test "$(cat code)" -eq 2
    grep -q 'input changed' errors
  done

  for change in 'cat new >> in' 'cp new next; mv next in' 'cp old in' 'touch in' 'rm in'; do
    load_during "$load" "$change"
    test "$(cat code)" -eq 0
    cmp answered old
  done
done
