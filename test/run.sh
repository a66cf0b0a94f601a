#!/bin/sh
# Tries the built program, $PROGRAM, on the example files. It runs in an empty folder.
set -eu
examples=$(dirname "$0")/../examples

"$PROGRAM" "$examples/stock.csv" "$examples/orders.csv" > out
grep -qx 'This plan is proven to be the cheapest.' out

# README.md shows that output in full.
sed -n '/^    Breakfast$/,/^    This plan is proven/p' "$examples/../README.md" | sed 's/^    //' | diff - out

# Output that can't be written has its own exit code.
code=0
"$PROGRAM" "$examples/stock.csv" "$examples/orders.csv" > /dev/full 2> err || code=$?
[ "$code" = 5 ]
grep -q 'the output is incomplete' err
