# flashmark

Finds when each picture really reached the screen, and whether any frames were dropped. A corner
patch blinks each trial's number and then ticks off the picture's frames, and a light sensor records
it. `flashmark` reads that recording as a stream, in constant memory, and compares it with the plan.

## Try it

Build it with `stet build -o flashmark`, and then:

    printf 'trial,frames,picture\n1,30,face\n2,45,toy\n3,30,house\n4,12,ball\n' > plan.csv
    ./flashmark simulate plan.csv --rate 6000 --smudge 2 --drop 3=10 > session.raw
    ./flashmark decode plan.csv session.raw --rate 6000

That prints the report, and then a summary on standard error:

    trial,picture,status,onset_sample,end_sample,onset_s,duration_s,frames,planned_frames,dropped,dropped_before,faults
    1,face,good,10200,13200,1.700000,0.500000,30,30,0,0,
    ,,unreadable,19200,27500,3.200000,,,,,,
    3,house,faulty,38100,41200,6.350000,0.516667,31,30,1,0,wrong_frames dropped_frames
    4,ball,good,50600,51800,8.433333,0.200000,12,12,0,0,
    2,toy,missing,,,,,,45,,,
    2 good, 1 faulty, 1 unreadable, 1 missing

- `decode PLAN RECORDING` reads raw signed 16-bit little-endian samples of one channel, where more
  light is a larger number. `-` is standard input. Give it the sensor's `--rate`, and `--refresh` if
  the display isn't at about 60 Hz. If noise shows up as `unreadable` rows, raise `--min-step`. It
  exits with 0 if every row is good, 1 if not, 2 for input that it can't use and 3 for lost output.
- `simulate PLAN` makes a recording, with flicker, fades and noise. `--help` lists its mishaps.
- `pattern PLAN` prints the patch for each frame, for the program that shows the pictures: `#` is
  light and `.` is dark. Play the marker, then the picture, and then at least 24 dark frames.
  src/code.stet describes the code.

A plan lists the trials in order. Each has its own number, from 0 to 4095.

## The report

A row is `good`, `faulty`, `unreadable` (blinks with no valid marker) or `missing` (planned and never
read, and listed last). `onset_sample` is the picture's first sample and `end_sample` the first one
after it, counting from 0. In an `unreadable` row they only say where the blinks are. `dropped` counts
the frames at which the patch should have changed and didn't. `dropped_before` counts those in the
marker, which delay the picture but don't fault it.

| Fault | Meaning |
|-|-|
| `wrong_frames` | The count of frames isn't the plan's |
| `dropped_frames` | The patch missed a change during the picture |
| `glitch` | A blink in the picture was shorter than half a frame |
| `stuck_light` | The patch stayed light, so the picture's end is unknown |
| `cut_off` | The recording stopped before 20 quiet frames had followed the picture |
| `unplanned` | The number isn't in the plan |
| `repeated` | The number was seen before |
| `out_of_order` | The plan has it earlier than the trial that was seen before it |

## What's proved

- A row is marked good only if its marker spelled a planned number and that number's check, its
  counted frames are that trial's planned frames, and the picture was seen to end. A trial that meets
  all that, with no drop or glitch counted, is judged good unless it's a repeat or out of order.
- A marker reads as a number exactly when it spells that number, even with a dropped frame in each
  bit. One, two or three wrong bits never pass the check.
- A row has the number that its own marker spelled, or none, and is compared with the plan's row for
  that number. The marker reader forgets everything at each silence. So an unreadable marker can't
  renumber a later trial.
- A trial leaves the list of missing ones only when its own number is read.
- Given samples that step cleanly across a threshold, the search for an edge returns exactly the
  first sample after the step.

## What's only tested

All else, and above all the way from samples to counts of frames: the filter, the thresholds, the
choice of samples to search, and the counting of frames and drops. Simulated sessions are compared
with what the display showed, to the sample, through flicker, fades, noise and damage. Reading the
plan, telling which trials are out of order and writing the CSV are only tested too. No real sensor
has been tried.

The tests check that under a frame of samples is kept between reads. Measured by hand, three hours at
48 kHz (1.1 GB) decode in about a second, and in the same 2 MB of memory as twenty seconds do.
