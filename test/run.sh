#!/bin/sh
# Tests the output and exit codes of the built program, $PROGRAM. It runs in an empty folder.
set -eu

# Runs a command, saves what it prints in the files out and err, and checks its exit code.
expect_exit() {
  expected_code=$1
  shift
  code=0
  "$@" > out 2> err || code=$?
  if [ "$code" != "$expected_code" ]; then
    echo "$*: expected exit code $expected_code, but got $code: $(cat err)"
    exit 1
  fi
}

expect_text() {
  grep -qF -- "$2" "$1" || { echo "expected '$2' in $1, but got: $(cat "$1")"; exit 1; }
}

printf 'trial,frames,picture\n1,30,face\n2,45,toy\n3,30,house\n' > plan.csv

expect_exit 0 "$PROGRAM" pattern plan.csv
expect_text out '1,#####.'

"$PROGRAM" simulate plan.csv --rate 6000 > clean.raw
expect_exit 0 "$PROGRAM" decode plan.csv clean.raw --rate 6000
expect_text out '1,face,good,10200,13200,1.700000,0.500000,30,30,0,0,'

"$PROGRAM" simulate plan.csv --rate 6000 --smudge 1 --drop 2=10 > faulty.raw
expect_exit 1 "$PROGRAM" decode plan.csv faulty.raw --rate 6000
expect_text err '1 good, 1 faulty, 1 unreadable, 1 missing'

# A pipe that splits samples in two gives the same report.
mv out expected
dd if=faulty.raw bs=333 2> /dev/null | expect_exit 1 "$PROGRAM" decode plan.csv - --rate 6000
diff expected out

# A session that's shuffled, and then shown again, is good only if both faults are allowed.
printf 'trial,frames,picture\n3,30,house\n1,30,face\n2,45,toy\n' > shuffled.csv
"$PROGRAM" simulate shuffled.csv --rate 6000 | cat - clean.raw > infant.raw
expect_exit 1 "$PROGRAM" decode plan.csv infant.raw --rate 6000 --allow repeated
expect_text err '5 good, 1 faulty, 0 unreadable, 0 missing'
expect_exit 0 "$PROGRAM" decode plan.csv infant.raw --rate 6000 --allow out_of_order --allow repeated
expect_text err '6 good, 0 faulty, 0 unreadable, 0 missing'

expect_exit 2 "$PROGRAM" pattern missing
expect_text err 'no such file or folder'

expect_exit 0 "$PROGRAM" --help
expect_text out usage
