#!/bin/sh
# Runs README.md's example on the built program, $PROGRAM, in an empty folder.
set -eu

"$PROGRAM" init db --span 1h
"$PROGRAM" status db > out
echo 'span 1h0m0s' | diff - out
