#!/bin/sh
# Tests the output and exit codes of the built program, $PROGRAM. It runs in an empty folder.
set -eu

# Runs a command, saves what it prints in the files out and err, and checks its exit code.
expect_exit() {
  expected_code=$1
  shift
  code=0
  "$@" > out 2> err || code=$?
  if [ "$code" != "$expected_code" ]; then
    echo "$*: expected exit code $expected_code, but got $code: $(cat err)"
    exit 1
  fi
}

expect_text() {
  grep -qF -- "$2" "$1" || { echo "expected '$2' in $1, but got: $(cat "$1")"; exit 1; }
}

cat > in <<'END'
book server
book handset name=12 phones=2
add server alex name="Alexandria Montgomery-Smythe" phone=101 phone=102 phone=103
settle
change-phone handset alex 102 199
settle
END
expect_exit 0 "$PROGRAM" in
expect_text out 'in sync'
expect_text out 'alex  name   Alexandria Montgomery-Smythe'
expect_text out 'wrote "103", read nothing'
test "$(grep -c 'phone  199$' out)" = 2
test "$(grep -c 'phone  103$' out)" = 1

echo 'add-phone handset alex 104' >> in
expect_exit 1 "$PROGRAM" in
expect_text err 'line 7: the book has no room for that many numbers'

expect_exit 2 "$PROGRAM" missing
expect_text err 'no such file or folder'

expect_exit 0 "$PROGRAM" --help
expect_text out usage
