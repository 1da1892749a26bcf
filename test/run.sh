#!/bin/sh
# Tests the output and exit codes of the built program, $PROGRAM. It runs in an empty folder.
set -eu

# Runs a command, saves what it prints in the files out and err, and checks its exit code.
expect_exit() {
  expected_code=$1
  shift
  code=0
  "$@" > out 2> err || code=$?
  if [ "$code" != "$expected_code" ]; then
    echo "$*: expected exit code $expected_code, but got $code: $(cat err)"
    exit 1
  fi
}

expect_text() {
  grep -qF -- "$2" "$1" || { echo "expected '$2' in $1, but got: $(cat "$1")"; exit 1; }
}

printf 'Product / Region | Jan\nRoad | 100\n  North | 33!\n  South | 66\n' > in
cat > expected <<END
Product,Region,period,kind,figure,original,locked
Road,,Jan,total,100,100,no
Road,North,Jan,detail,33,33,yes
Road,South,Jan,detail,67,66,no
END
expect_exit 0 "$PROGRAM" in
diff expected out

sed 's/66/66!/' in > conflict
expect_exit 1 "$PROGRAM" conflict
expect_text err 'line 4: South is locked at 66'
diff /dev/null out

sed 's/66/6/' in > slip
sed 's/67,66/67,6/' expected > expected_slip
expect_exit 0 "$PROGRAM" slip
expect_text err 'warning: line 2: Jan: Road is 100, but the lines under it come to 39'
diff expected_slip out

if [ -w /dev/full ]; then
  expect_exit 3 sh -c '"$PROGRAM" in > /dev/full'
  expect_text err 'the output is incomplete'

  # Losing the rows doesn't lose a warning, and losing a warning doesn't lose the rows.
  expect_exit 3 sh -c '"$PROGRAM" slip > /dev/full'
  expect_text err 'warning: line 2'
  expect_exit 0 sh -c '"$PROGRAM" slip 2> /dev/full'
  diff expected_slip out
fi

expect_exit 2 "$PROGRAM" missing
expect_text err 'no such file or folder'

expect_exit 0 "$PROGRAM" --help
expect_text out usage
