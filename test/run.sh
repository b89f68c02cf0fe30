#!/bin/sh
# Tests the output and exit codes of the built program, $PROGRAM. It runs in an empty folder.
set -eu

# Runs a command, saves what it prints in the files out and err, and checks its exit code.
expect_exit() {
  expected_code=$1
  shift
  code=0
  "$@" > out 2> err || code=$?
  if [ "$code" != "$expected_code" ]; then
    echo "$*: expected exit code $expected_code, but got $code: $(cat err)"
    exit 1
  fi
}

expect_text() {
  grep -qF -- "$2" "$1" || { echo "expected '$2' in $1, but got: $(cat "$1")"; exit 1; }
}

expect_exit 0 "$PROGRAM" --help
expect_text out usage

expect_exit 0 "$PROGRAM" init store
expect_exit 1 "$PROGRAM" init store
expect_text err 'already a store'
test "$(stat -c %a store/containers store/backups | uniq)" = 700

seq 200000 > input
expect_exit 0 "$PROGRAM" backup store from-file input
cat input | expect_exit 0 "$PROGRAM" backup store from-pipe
expect_text out 'shared           1,288,895'

expect_exit 0 "$PROGRAM" restore store from-pipe
cmp input out
expect_text err 'bytes read         1,288,895'
expect_exit 0 "$PROGRAM" restore store from-file --out restored
cmp input restored
expect_exit 0 "$PROGRAM" restore store from-file -o /dev/null

# A shell's >(command) names a pipe in this way.
"$PROGRAM" restore store from-file -o /dev/fd/3 3>&1 2> err | cmp input -

ln -s store/containers/00000001 link
expect_exit 1 "$PROGRAM" restore store from-file -o link
expect_text err 'inside the store'
ln -s store/backups/planted dangling
expect_exit 1 "$PROGRAM" restore store from-file -o dangling
expect_text err 'a link to a file that'
test ! -e store/backups/planted

# A write changes a named pipe's time, but that's no cause for a warning.
mkfifo fifo
cat input > fifo &
expect_exit 0 "$PROGRAM" backup store from-fifo fifo
expect_text out 'shared           1,288,895'
test ! -s err

# This file's reported size is 0.
if [ -r /proc/version ]; then
  expect_exit 0 "$PROGRAM" backup store from-proc /proc/version
  test ! -s err
  expect_exit 0 "$PROGRAM" restore store from-proc
  cat /proc/version | cmp - out
fi

# A restore keeps its file's mode, follows a link to it, and gives it all of its trailing zeros.
{ cat input; head -c 1M /dev/zero; } > padded
expect_exit 0 "$PROGRAM" backup store padded padded
chmod 640 restored
expect_exit 0 "$PROGRAM" restore store padded -o restored
cmp padded restored
ls -l restored | grep -q '^-rw-r-----'

# Those zeros take no space, on a disk that has holes.
truncate -s 1M hole
if [ "$(stat -c %b hole)" = 0 ]; then
  test $(($(stat -c '%b * %B' restored))) -lt $(($(stat -c %s input) + 500000))
fi

ln -s restored alias
expect_exit 0 "$PROGRAM" restore store from-file -o alias
cmp input restored

# A recipe that's a dangling link can't be read, and isn't taken for one that was just forgotten.
ln -s absent store/backups/linked
expect_exit 1 "$PROGRAM" list store
expect_exit 1 "$PROGRAM" prune store
expect_text err 'the recipe of linked'
expect_exit 0 "$PROGRAM" forget store linked

# A link to a recipe is never counted as a backup, or left dead.
for target in padded "$PWD/store/backups/padded"; do
  ln -s "$target" store/backups/latest
  for choice in '--keep-last 1' padded; do
    expect_exit 1 "$PROGRAM" forget store $choice
    expect_text err latest
  done
  expect_exit 0 "$PROGRAM" restore store latest
  cmp padded out
  expect_exit 0 "$PROGRAM" forget store latest
done

# Prune knows the file that a killed backup really leaves.
sleep 2 | timeout -s KILL 1 "$PROGRAM" backup store killed 2> err || true
expect_exit 0 "$PROGRAM" prune store
test -z "$(find store -name '.*')"

# A resume makes its file with the usual mode, and leaves holes even through a link.
expect_exit 0 "$PROGRAM" restore store padded -o resumed --resume
cmp padded resumed
test "$(stat -c %a resumed)" = "$(stat -c %a input)"
head -c 100001 padded > restored
expect_exit 0 "$PROGRAM" restore store padded -o alias --resume
expect_text err 'bytes restored     2,237,470'
cmp padded restored
test -L alias
if [ "$(stat -c %b hole)" = 0 ]; then
  test $(($(stat -c '%b * %B' restored))) -lt $(($(stat -c %s input) + 500000))
fi

ln -s fifo fifo-link
for other in fifo fifo-link /dev/null; do
  expect_exit 1 timeout 20 "$PROGRAM" restore store padded -o "$other" --resume
  expect_text err "isn't a plain file"
done

ln store/containers/00000001 hard-link
for other in link hard-link; do
  expect_exit 1 "$PROGRAM" restore store padded -o "$other" --resume
  expect_text err 'inside the store'
done

expect_exit 1 "$PROGRAM" restore store padded -o dangling --resume
test ! -e store/backups/planted
