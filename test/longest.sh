#!/bin/sh
# Pipes a session with every trial number through $PROGRAM: three hours at 48 kHz, or 1.1 GB.
set -eu

awk 'BEGIN {
  print "trial,frames,picture"
  for (i = 0; i < 4096; i++) print (i * 1237) % 4096 "," 1 + i % 120 ",picture" i
}' > plan.csv

# Works out each picture's first and last samples from the pattern, at 800 samples to a frame.
"$PROGRAM" pattern plan.csv | awk -F, 'NR > 1 {
  frame += 60 + length($2)
  printf "%d,good,%d,%d\n", $1, frame * 800, (frame + length($3)) * 800
  frame += length($3)
}' > expected

"$PROGRAM" simulate plan.csv --rate 48000 | "$PROGRAM" decode plan.csv - --rate 48000 > report.csv
test "$(wc -l < expected)" -eq 4096
tail -n +2 report.csv | cut -d, -f1,3,4,5 | diff expected -

# The same session with triggers, as a WAV file whose recorder didn't know its length: 2.2 GB.
{
  printf 'RIFF\377\377\377\377WAVEfmt \020\0\0\0\1\0\2\0\200\273\0\0\0\356\2\0\4\0\020\0'
  printf 'data\377\377\377\377'
  "$PROGRAM" simulate plan.csv --rate 48000 --lag 25ms
} | "$PROGRAM" decode plan.csv - --trigger 2 > timed.csv 2> summary
cut -d, -f1-12 timed.csv | diff report.csv -
awk -F, '{ printf "%d,%d,25.000\n", NR, $3 - 1200 }' expected > lags
tail -n +2 timed.csv | cut -d, -f13- | diff lags -
grep -qx '4096 triggers, 0 unmatched, lag min 25.000 mean 25.000 max 25.000 ms' summary
