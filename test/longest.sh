#!/bin/sh
# Pipes a session with every trial number through $PROGRAM: three hours at 48 kHz, or 1.1 GB.
set -eu

awk 'BEGIN {
  print "trial,frames,picture"
  for (i = 0; i < 4096; i++) print (i * 1237) % 4096 "," 1 + i % 120 ",picture" i
}' > plan.csv

# Works out each picture's first and last samples from the pattern, at 800 samples to a frame.
"$PROGRAM" pattern plan.csv | awk -F, 'NR > 1 {
  frame += 60 + length($2)
  printf "%d,good,%d,%d\n", $1, frame * 800, (frame + length($3)) * 800
  frame += length($3)
}' > expected

"$PROGRAM" simulate plan.csv --rate 48000 | "$PROGRAM" decode plan.csv - --rate 48000 > report.csv
test "$(wc -l < expected)" -eq 4096
tail -n +2 report.csv | cut -d, -f1,3,4,5 | diff expected -
