#!/bin/sh
# Tests the output and exit codes of the built program, $PROGRAM. It runs in an empty folder.
set -eu

# Runs a command, saves what it prints in the files out and err, and checks its exit code.
expect_exit() {
  expected_code=$1
  shift
  code=0
  "$@" > out 2> err || code=$?
  if [ "$code" != "$expected_code" ]; then
    echo "$*: expected exit code $expected_code, but got $code: $(cat err)"
    exit 1
  fi
}

expect_text() {
  grep -qF -- "$2" "$1" || { echo "expected '$2' in $1, but got: $(cat "$1")"; exit 1; }
}

example="$(dirname "$0")/../examples/exhibition.plan"
expect_exit 0 "$PROGRAM" "$example" --out tables/spring
expect_text out 'Wrote 14 routes'
expect_text tables/spring/control.json '"switch": "Alt/W4"'
expect_text tables/spring/control.json '"address": 21'
expect_text tables/spring/conflicts.csv '1;Wald/N;Alt/A;;;;;;;;track;track;;;;;'
expect_text tables/spring/conflicts.csv '2;Alt/A;Alt/N1;;;track;track;overlap;;overlap;track;track;;;;;'
expect_text tables/spring/cards.html 'Alt/W4 <b>straight</b> (13)'

# The cards and the table keep their permissions, and the control file is made anew.
umask 022
chmod 640 tables/spring/*
expect_exit 0 "$PROGRAM" "$example" --out tables/spring
test "$(ls -l tables/spring/cards.html | cut -c1-10)" = -rw-r-----
test "$(ls -l tables/spring/conflicts.csv | cut -c1-10)" = -rw-r-----
test "$(ls -l tables/spring/control.json | cut -c1-10)" = -rw-r--r--

# With no room for the cards, the folder stays as it is.
cp -R tables/spring before
sed 's/address W1 21/address W1 22/' "$example" > changed.plan
(trap '' XFSZ; ulimit -f 2; expect_exit 3 "$PROGRAM" changed.plan --out tables/spring)
expect_text err 'tables/spring/cards.html'
diff -r before tables/spring

# A link to a file outside the folder is replaced, and that file is left alone.
echo kept > elsewhere
for name in cards.html conflicts.csv control.json; do
  ln -sf ../../elsewhere "tables/spring/$name"
done
expect_exit 0 "$PROGRAM" "$example" --out tables/spring
test ! -s err
test "$(cat elsewhere)" = kept
diff -r before tables/spring

printf 'station Alt\nsection G1\n' > loose.plan
expect_exit 1 "$PROGRAM" loose.plan --out tables/spring
expect_text err "line 2: Alt/G1.a isn't connected"

expect_exit 2 "$PROGRAM" missing --out tables/spring
expect_text err 'no such file or folder'

expect_exit 0 "$PROGRAM" --help
expect_text out usage
