#!/bin/sh
# Sends half a gibibyte through the built program, with the default settings.
set -eu

head -c 512M /dev/urandom > input
"$PROGRAM" init store
"$PROGRAM" backup store first input > report
{ echo shifted; cat input; } | "$PROGRAM" backup store second > report
new_bytes=$(awk '$1 == "new" { gsub(",", "", $2); print $2 }' report)
test "$new_bytes" -lt 200000

"$PROGRAM" restore store first 2> report | cmp input -
"$PROGRAM" restore store second 2> report | tail -c +9 | cmp input -

# A restore that's cut short is carried on by resumes that are killed, and then by two at once.
"$PROGRAM" restore store first 2> report | head -c 100000001 > resumed
for seconds in 0.1 0.2 0.3; do
  timeout -s KILL "$seconds" "$PROGRAM" restore store first -o resumed --resume 2> report || true
done
"$PROGRAM" restore store first -o resumed --resume 2> cost &
"$PROGRAM" restore store first -o resumed --resume 2> report
wait $!
cmp input resumed
test -z "$(find . -name '.*resumed*')"

# A resume whose file is cut as it runs fails, unless it had already made its last check.
for _ in 1 2 3 4 5; do
  : > resumed
  "$PROGRAM" restore store first -o resumed --resume 2> report &
  while [ "$(stat -c %s resumed)" -lt 20000000 ] && kill -0 $! 2> /dev/null; do :; done
  truncate -s 1M resumed
  if wait $!; then test "$(stat -c %s resumed)" = 1048576; else grep -q changed report; fi
done
rm resumed

# Keeping every other mebibyte makes a prune rewrite every container. A restore that has begun, and
# is held up by its pipe, still finishes.
for at in $(seq 0 2 511); do dd if=input bs=1M skip="$at" count=1 status=none; done > thinned
"$PROGRAM" backup store thinned thinned > report
"$PROGRAM" forget store --keep-last 1 > report
"$PROGRAM" restore store thinned 2> cost | {
  dd bs=1 count=1 status=none
  timeout -s KILL 0.2 "$PROGRAM" prune store > report || true
  "$PROGRAM" prune store > report
  cat
} | cmp thinned -
test "$(du -sm --apparent-size store | cut -f 1)" -lt 265
test -z "$(find store -name '.*')"
"$PROGRAM" restore store thinned 2> report | cmp thinned -
head -c 200000001 thinned > resumed
"$PROGRAM" restore store thinned -o resumed --resume 2> report
cmp thinned resumed

# The largest sizes and cap reserve no memory that the input doesn't need.
"$PROGRAM" init huge --chunk-size 1T --container-size 1T
head -c 16M input > part
"$PROGRAM" backup huge only part --stretch-size 1T --cap 1000000000000 > report
"$PROGRAM" restore huge only --window 1T 2> report | cmp part -
head -c 15M part > resumed
"$PROGRAM" restore huge only --window 1T -o resumed --resume 2> report
cmp part resumed
tail -c 8M part > end
"$PROGRAM" backup huge end end > report
"$PROGRAM" forget huge only > report
"$PROGRAM" prune huge --min-unused 100 > report
"$PROGRAM" restore huge end 2> report | cmp end -
