#!/bin/sh
# Sends half a gibibyte through the built program, with the default settings.
set -eu

head -c 512M /dev/urandom > input
"$PROGRAM" init store
"$PROGRAM" backup store first input > report
{ echo shifted; cat input; } | "$PROGRAM" backup store second > report
new_bytes=$(awk '$1 == "new" { gsub(",", "", $2); print $2 }' report)
test "$new_bytes" -lt 200000

"$PROGRAM" restore store first 2> report | cmp input -
"$PROGRAM" restore store second 2> report | tail -c +9 | cmp input -

# The largest sizes and cap reserve no memory that the input doesn't need.
"$PROGRAM" init huge --chunk-size 1T --container-size 1T
head -c 16M input > part
"$PROGRAM" backup huge only part --stretch-size 1T --cap 1000000000000 > report
"$PROGRAM" restore huge only --window 1T 2> report | cmp part -
