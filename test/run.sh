#!/bin/sh
# Tests the output and exit codes of the built program, $PROGRAM. It runs in an empty folder.
set -eu

# Runs a command, saves what it prints in the files out and err, and checks its exit code.
expect_exit() {
  expected_code=$1
  shift
  code=0
  "$@" > out 2> err || code=$?
  if [ "$code" != "$expected_code" ]; then
    echo "$*: expected exit code $expected_code, but got $code: $(cat err)"
    exit 1
  fi
}

expect_text() {
  grep -qF -- "$2" "$1" || { echo "expected '$2' in $1, but got: $(cat "$1")"; exit 1; }
}

sh "$(dirname "$0")/../examples/night-audit.sh" > in
cat > expected <<'END'
Section,ROOM,GUEST,DESCRIPTION,AMOUNT
ROOM CHARGES,0412,OKAFOR,"King room, crew rate",129.00
ROOM CHARGES,0518,MÜLLER,"Day room, delayed flight LH401, airline voucher 88213",1045.50
"ROOM CHARGES","0412","OKAFOR","Rate adjustment","-20.00"
RESTAURANT,0233,TANAKA,"Dinner for two, with a bottle of wine",86.40
END
expect_exit 1 "$PROGRAM" in
diff expected out
expect_text err 'DIFFERS page 2, line 12: Subtotal, AMOUNT: 86.41 is 0.01 too high'
expect_text err '4 rows, 2 totals agree, 1 differs, 0 other problems'

# The program itself will do for a stream of garbage.
expect_exit 1 "$PROGRAM" "$PROGRAM"

expect_exit 2 "$PROGRAM" missing
expect_text err 'no such file or folder'

expect_exit 0 "$PROGRAM" --help
expect_text out usage
expect_text out '--skip TEXT'
