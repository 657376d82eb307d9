# flashmark

`flashmark` tells a lab when each picture really reached the screen, and whether any of its frames were
dropped. A patch in the screen's corner blinks a code, and a light sensor that's taped over it records
the blinks. `flashmark` reads that recording as a stream, in constant memory, and compares it with the
planned trials. If a trigger line was recorded too, it gives each picture's lag behind its trigger.

Each trial begins with a *marker*, which is a series of blinks: a light *lead-in*, the trial's number,
a check on that number, and a dark *pause*. The picture appears as the pause ends, and that moment is
its *onset*. The patch then ticks off the picture's frames, and *rests* in the dark until the next
trial. There's no end marker. src/code.stet describes the code in full.

It has only been tried on simulated sensors. Read [Limits](#limits) before you record a real session.

## Running a session

Build the program with `stet build -o flashmark`.

**First, write a plan and get its pattern.** A plan lists the trials in order. Each has its own number,
from 0 to 4095, a count of frames and the name of its picture.

    printf 'trial,frames,picture\n1,30,face\n2,45,toy\n3,30,house\n4,12,ball\n' > plan.csv
    ./flashmark pattern plan.csv

That prints the patch for each frame, where `#` is light and `.` is dark:

    trial,marker,picture
    1,#####.#.#.#.#.#.###...#...###.#...###.....,##.#.#.#.#.#.#.#.#.#.#.#.#.#.#
    2,#####.#.#.#.#.#...#...###.#.#...#.....,#.#.#.#.#.#.#.#.#.#.#.#.#.#.#.#.#.#.#.#.#.#.#
    3,#####.#.#.#.#.#...###...###...#...###.###.....,##.#.#.#.#.#.#.#.#.#.#.#.#.#.#
    4,#####.#.#.#.#.###.#.#...#.#.#.....,##.#.#.#.#.#

**Next, show the trials and record the sensor.** Have the program that shows the pictures play each
marker, then its picture, and then at least 24 dark frames. To try this without a lab, `simulate` makes
a recording with flicker, fades and noise, and its `--help` lists the mishaps that it can add. This one
hides a part of trial 2's marker, and drops a frame of trial 3:

    ./flashmark simulate plan.csv --rate 6000 --smudge 2 --drop 3=10 > session.raw

**Last, decode the recording.**

    ./flashmark decode plan.csv session.raw --rate 6000

That prints the report, and then a summary on standard error:

    trial,picture,status,onset_sample,end_sample,onset_s,duration_s,frames,planned_frames,dropped,dropped_before,faults
    1,face,good,10200,13200,1.700000,0.500000,30,30,0,0,
    ,,unreadable,19200,27500,3.200000,,,,,,
    3,house,faulty,38100,41200,6.350000,0.516667,31,30,1,0,wrong_frames dropped_frames
    4,ball,good,50600,51800,8.433333,0.200000,12,12,0,0,
    2,toy,missing,,,,,,45,,,
    2 good, 1 faulty, 1 unreadable, 1 missing

`decode` exits with 0 if every row is good, 1 if not, 2 for input that it can't use and 3 for lost
output. A change in the reading has to be larger than `--min-step`, which is 200 by default, to count as
a blink. If noise shows up as `unreadable` rows, raise it.

## The report

A row is `good`, `faulty`, `unreadable` (blinks with no valid marker) or `missing` (planned and never
read, and listed last). `onset_sample` is the picture's first sample and `end_sample` the first one
after it, counting from 0. In an `unreadable` row they only say where the blinks are. `dropped` counts
the frames at which the patch should have changed and didn't. `dropped_before` counts those in the
marker after its first blink, which delay the picture but don't fault it.

Faint blinks with no marker, such as hum, get no row, and count in neither the summary nor the exit
code. They're faint if they're all less than a quarter as high as the marker that they run straight
into, or failing that, the latest one that was read. With neither marker, they keep their row.

A picture can have these faults. An *edge* is a change of the patch, such as an onset or an end.

| Fault | Meaning |
|-|-|
| `wrong_frames` | The count of frames isn't the plan's |
| `dropped_frames` | The patch missed a change during the picture |
| `unclear_frames` | A blink was too far from a whole number of frames to trust the count |
| `unclear_edge` | The samples were clearly dark within half a frame after the onset or before the end, or still light just outside either, so that edge may be a flash's |
| `glitch` | A blink in the picture was shorter than half a frame |
| `stuck_light` | The patch stayed light, so the picture's end is unknown |
| `cut_off` | The recording stopped before 20 quiet frames had followed the picture, or the next marker began before 5 had |
| `unplanned` | The number isn't in the plan |
| `repeated` | The number was seen before |
| `out_of_order` | The plan has it earlier than the trial that was seen before it, leaving out repeats |
| `no_trigger` | With `--trigger`, the picture's window holds no trigger |
| `many_triggers` | It holds more than one |

## Recordings

`decode` reads a WAV file or raw samples. If the recording is named `-`, it reads standard input.

A RIFF WAV file needs 16-bit PCM samples, plain or extensible. Its header gives the rate and the
channels, and its other chunks are skipped. A data size of 0 or 0xFFFFFFFF means that the samples run
to the end.

A recording has a header if it begins with `RIFF`, `RIFX`, `RF64`, `BW64` or `riff`, or if its bytes 8
to 11, counting from 0, are `WAVE`. Any other is read as signed 16-bit little-endian samples. Give its
`--rate`, and `--channels` if several are interleaved.

`--sensor N` picks the sensor's channel, counting from 1. Add `--invert` if more light is a smaller
number there. Positions count one channel's samples, from 0.

`decode` exits with 2 and no report for any other kind of WAV, a damaged header, a `--rate` or
`--channels` that contradicts the header, a channel that isn't there, or one that's both sensor and
trigger. A recording that stops before its declared samples end, or partway through a set of channels,
gets the report for its whole sets, and then exits with 2.

## Triggers

`simulate --lag` adds a second channel, with a pulse of 20000 for a frame, which starts that long
before each onset. The lag can be from 0 to 12 frames. With the plan above:

    ./flashmark simulate plan.csv --rate 6000 --smudge 2 --drop 3=10 --lag 25ms > both.raw
    ./flashmark decode plan.csv both.raw --rate 6000 --channels 2 --trigger 2

The report gains three columns, and the summary a line:

    trial,picture,status,onset_sample,end_sample,onset_s,duration_s,frames,planned_frames,dropped,dropped_before,faults,trigger,trigger_sample,lag_ms
    1,face,good,10200,13200,1.700000,0.500000,30,30,0,0,,1,10050,25.000
    ,,unreadable,19200,27500,3.200000,,,,,,,,,
    3,house,faulty,38100,41200,6.350000,0.516667,31,30,1,0,wrong_frames dropped_frames,3,37950,25.000
    4,ball,good,50600,51800,8.433333,0.200000,12,12,0,0,,4,50450,25.000
    2,toy,missing,,,,,,45,,,,,,
    2 good, 1 faulty, 1 unreadable, 1 missing
    4 triggers, 1 unmatched, lag min 25.000 mean 25.000 max 25.000 ms

A trigger is a sample at or above `--trigger-level` (10000 by default) that directly follows at least
half a frame of recorded samples below it, so a pulse that bounces counts once. A picture's window
runs from 12 frames before its onset to 4 after, inclusive. Here a frame is exactly the rate divided
by `--refresh`.

If that window holds just one trigger, `trigger` is its place among all the recording's triggers, from
1, and `trigger_sample` its position. `lag_ms` is the onset minus the trigger, with halves rounded away
from zero. Otherwise they're blank, and the picture has a fault. Unmatched triggers are those that no
row gives, and they don't change the exit code. The summary's lags cover only good rows. If none of
those has a lag, the line ends at `unmatched`.

## Shuffled and repeated trials

`--allow FAULT` takes a fault's name as the report prints it, and can be given several times. A picture
whose faults are all allowed is `good`, in its row, the summary, the lags and the exit code. Its
`faults` column still lists them. Here the plan above is shuffled, and the face is shown again:

    printf 'trial,frames,picture\n3,30,house\n1,30,face\n4,12,ball\n2,45,toy\n' > shuffled.csv
    printf 'trial,frames,picture\n1,30,face\n' > again.csv
    ./flashmark simulate shuffled.csv --rate 6000 --drop 1=10 > infant.raw
    ./flashmark simulate again.csv --rate 6000 >> infant.raw
    ./flashmark decode plan.csv infant.raw --rate 6000 --allow out_of_order --allow repeated

Only the picture that dropped a frame is faulty:

    trial,picture,status,onset_sample,end_sample,onset_s,duration_s,frames,planned_frames,dropped,dropped_before,faults
    3,house,good,10600,13600,1.766667,0.500000,30,30,0,0,
    1,face,faulty,23800,26900,3.966667,0.516667,31,30,1,0,out_of_order wrong_frames dropped_frames
    4,ball,good,36300,37500,6.050000,0.200000,12,12,0,0,
    2,toy,good,47300,51800,7.883333,0.750000,45,45,0,0,out_of_order
    1,face,good,68000,71000,11.333333,0.500000,30,30,0,0,repeated
    4 good, 1 faulty, 0 unreadable, 0 missing

A good trial always has the plan's count of frames, so a picture with `wrong_frames` or `unplanned`
stays `faulty` even if that's allowed. A name that isn't a fault's, such as `unreadable` or `missing`,
exits with 2 and no report.

## Limits

These figures are for a display at 60 Hz. For a faster one, scale them by its refresh rate: at 120 Hz,
double each rate and halve each time. Pixels are *slow* if they take more than a sample to change.

### What a lab must get right

- **Use a DC-coupled input.** A sound card's usually isn't. Behind a high-pass filter of 5 or 20 Hz,
  every trial was `missing`.
- **Give the true `--rate` for a raw recording.** A wrong one can give good rows with wrong seconds,
  and gets no warning.
- **Let the recorder finish its WAV file.** Samples past the file's declared size are ignored, and get
  no warning either.
- **Give `--refresh` if the display isn't at about 60 Hz.** A display that's a tenth faster than
  `--refresh` can be unreadable. One that's a sixth slower adds to `dropped_before`, and its trials can
  still be good.
- **Record at least 1,000 samples a second.** As few as 8 samples a frame are allowed, so an EEG input
  at 500 Hz works, but it copes less well with flicker.
- **Run the display at full backlight,** since many dim it by flickering.
- **Make the patch blink by at least 1.5 times `--min-step`,** averaged over its flicker and at the
  bottom of a fade. Otherwise markers can become unreadable, and slow pixels are timed less exactly.
- **Start recording at least a frame before the first marker,** and don't stop before the last rest ends.
- **Leave time for the marker.** It takes 30 to 70 frames, so a picture can't appear at once when the
  infant looks.
- **Load each picture before its marker.** A stall of 15 frames or more just before a picture makes its
  trial `missing`.
- **Take care in allowing a fault of timing.** A good row's times or count may then be wrong, or it may
  have no end. `--allow cut_off` can pass a picture whose count never finished.

### Stalls and skipped frames

- A plan has no start times, so the time between trials is never compared with it.
- A picture with an even count begins with two light frames, so showing one of those twice in place of
  the other can't be seen. Its onset and duration are still right.
- If a picture's first or last frame is skipped, its onset or end can be a frame off, and the trial is
  faulted.
- A picture that stalls for three refreshes or more can also get `unclear_edge`, with no stray light. If
  its last frame stalls for five or more, slow pixels can make its end up to about 3 ms early.
- A freeze of 20 frames on a dark frame reads as a picture that ended early, with `wrong_frames`, and
  the remainder of it as `unreadable`.
- Two dropped frames in one bit of a marker, or a skipped one, can make it unreadable. Its trial is then
  `missing`, since a number is never guessed from the plan. If it follows a picture within 20 frames, a
  damaged marker is counted into that picture.

### Flicker and slow pixels

- With slow pixels, an onset is after they begin to change, and flicker then moves it by some of their
  rise time. Pixels that need more than a frame are timed a little before they're halfway.
- If the backlight's flicker dims it by more than about half, a good picture's onset can be late, and
  its end early, by up to one flicker.
- Deep flicker has to be well over twice the refresh rate, and well under the sample rate, or markers
  become unreadable.
- With 70% flicker or more at 700 samples a second or fewer, many markers are unreadable, sound
  trials can get `unclear_frames`, and now and then a dropped or skipped frame passes as good. With
  more samples, that's very rare.
- Flicker that's slower than 120 Hz, or within 120 Hz of a multiple of the sample rate, can't always be
  told from a blink. It can fault sound trials, make markers unreadable and move a good edge by half a
  frame or more. If it dims the patch by more than 40%, a dropped frame can pass as good.
- If the pixels' time constant is over 4 ms, sound trials can be faulty or unreadable, and that slow
  flicker can hide a drop from about 30%.

### Noise and wrong numbers

- Noise that takes a sample beside an edge past halfway moves that edge.
- Rarely, a sound trial gets `unclear_edge` with no stray light, from a deep dip that its marker seldom
  showed. That takes very heavy noise, or deep flicker whose dips are so brief that most fall between
  samples.
- Noise in a long rest can, rarely, spell a trial that wasn't shown, and so fault sound ones. A higher
  `--min-step` cures that.
- A marker's check has 8 bits. Two misread frames in one marker can shift the bits between them, and
  about 1 such pair in 10,000 spells another number. If that trial comes later, it's then `repeated`,
  which `--allow` can't tell from a real repeat.

### Stray light

Room light that rises gently, or comes on before a marker, doesn't lose that trial if it adds no more
than the patch's blink. It may get an `unreadable` row of its own. Stray light can still make a trial
`missing` in these ways:

- Light that's stronger than the patch can hide a marker that follows within 20 frames.
- So, rarely, does a glint that barely passes `--min-step`, if the patch is under about twice that.
- With slow pixels, a patch that's only a few times `--min-step` can be lost, rarely, to light that's
  as strong as itself.

Light that comes on or goes off, such as a lamp's, counts as a flash here. A flash can give a good row
a wrong time in these ways:

- If it touches the edge, it can move it by about half a frame. Slow pixels widen the edge, since they
  have to get dark before the flash comes. At 100 samples a frame or more, a gap of one sample counts
  as touching.
- So can one that doesn't touch it, if the marker's own light frames have deep dips. That's where
  flicker takes them down to about a quarter of their height, or less far if the noise is heavy too.
- A marker only shows what's flicker, and how high the patch blinks, if most of it is undisturbed. With
  three flashes in it, or rarely with weak light on its lead-in, another flash near an edge can move
  that edge by up to half a frame.
- If flicker dims the patch by more than a third, a flash in the two frames before an edge can move
  it by up to one flicker.
- With slow pixels, a flash in the eight frames before an edge can move it by about half their time
  constant, and by one flicker more. If it's brighter than the patch, that can come to half a frame.
- Glare that's over ten times as bright as the patch, just after the end, can make it slightly early.

A flash can hide a dropped frame in two ways. With slow pixels or deep flicker, one that's beside the
drop does so, very rarely. And if the last frame is held for four or more extra refreshes, light that
goes off just when the picture was due to end can pass for that end. When it's held for less, the
picture gets `unclear_edge`.

A sound picture can get `unclear_edge` too, if a lamp goes off in the 4½ frames after its end, or a
flash then is over half as bright as the patch. Weaker light after an end is no fault.

## What's proved

Here an edge is a change of the patch that the decoder found, and a *silence* is 20 frames or more with
no edge.

Every rule below has the same two gaps. It starts from the edges that were found, and it's only tested
that those are the screen's, so a good row can still be wrong. And each step is proved by itself.
Handing the options and the data from one step to the next, and turning a row into text, are mostly
only tested.

- **Good trials.** Whatever is allowed, a row is good only if its marker spelled a planned number and
  passed the check, and its count of frames is the plan's. Such a row is then good exactly when it has
  no fault, or only allowed ones. Telling that a count or an edge is unclear, or that a trial is out of
  order, is only tested.
- **Allowed faults.** Allowing faults can change a row's status from `faulty` to `good`, and nothing
  else in it. It doesn't change which trials count as repeated, out of order or missing.
- **Frames and drops.** A picture's frames are the gaps between its edges, each rounded to whole
  frames, and added up. A planned trial has `dropped_frames` exactly when one of those gaps is at least
  half a frame too long, even if the total is right. Its `dropped` is then above 0, and it's faulty
  unless that's allowed. The exact number in that column is only tested.
- **Numbers.** A marker reads as a number exactly when it spells that number, even with a dropped
  frame in each bit. One, two or three wrong bits never pass the check. A row has the number that its
  own marker spelled, or none, and is compared with the plan's row for that number.
- **Later trials.** An unreadable marker can't renumber a later trial, and no edge from before a
  silence counts after it. That the later trial's blinks are still found is only tested.
- **Each marker begins a trial.** Whenever the latest edges spell a marker, a new picture begins there,
  even with no silence before it. None of that marker's blinks count into the picture before.
- **Onsets and ends.** A picture's onset is the rising edge that ended its marker, and its end is its
  last edge before the silence. It has no end if that edge was a rise, or the recording stopped first.
  If the next marker comes before a silence, the end is the last edge before that marker, provided
  they're at least 5 frames apart, to the nearest frame. Otherwise there's no end.
- **Exact samples.** If the samples that are searched cross the decoder's threshold just once, the edge
  is the first one past it, counted from the start of the recording. That the threshold is halfway
  between the patch's dark and light is only tested, and stray light can move it.
- **Channels.** Picking a channel gives just its samples, in order, and inverts them only if asked.
- **Torn ends.** With any number of channels, and however the bytes arrive, a recording is found to end
  badly exactly when it stops before its declared samples do, in the middle of a sample, or partway
  through a set of channels. `decode` then never exits with 0 or 1. This supposes that the file doesn't
  change while it's read. Reading a WAV header, with its channels and data size, is only tested.
- **Triggers and lags.** The triggers are exactly the samples that meet the rule under "Triggers",
  numbered in order. A picture's row has a trigger and a lag exactly when just one of the triggers read
  so far is in its window. They're then that trigger's, and the lag is rounded as described there. With
  none or several, the row isn't good unless that's allowed. That the window's triggers are still in
  memory is checked for every row. That the whole window has been read by then is only tested.
- **The report.** If `decode` exits with 0 or 1, every planned trial has a row, and no write of the
  report failed. Every picture that was found has a row too, and so do any unreadable blinks that
  weren't left out as faint. The exit code is then 0 exactly when every row is good. That the printed
  text holds all those rows is only tested.
- **Memory.** The sensor's samples that are kept between reads have a limit that doesn't grow with the
  recording, and reading markers from the edges takes no more memory. The rest, including the triggers
  that are kept, is only tested.

The claims are about calls that return. Outside src/code.stet, some indexes and sums are checked at
run time, and would stop the program if they failed.

## What's only tested

- **Finding the edges** is only tested. That covers the filter, the levels of the thresholds, the
  patch's height, which samples are searched, when a silence is declared or a count or an edge is
  unclear, and edges that aren't clean. Simulated sessions are compared with what the display showed, to
  the sample, at several rates and with bright and dim patches, through flicker, fades and noise. Other
  tests add damage, lamps, flashes and slow pixels. No real sensor has been tried. Wrong edges can,
  rarely, hide a dropped frame or spell another number. [Limits](#limits) gives the known cases.
- **Faint blinks** have tests for measuring their heights, and for choosing which to leave out.
- **WAV files** have tests for telling them from raw samples, and for their headers and chunks, whole or
  damaged.
- **Triggers and `--allow`** are tested from end to end against a slow model, along with the rows' order
  and the summary.
- **Reading and writing** are only tested: the plan, the options, passing each byte and sighting on
  unchanged, and the text of a row, with its seconds, its faults' names and `dropped_before`. So is
  telling which trials are repeated or out of order, and that the size of a recording's pieces changes
  nothing.
- **The whole program's memory.** Tests run `decode` on 100,000 trials (154 MB), 200,000 triggers and
  chunks of 8 MB, under a limit of 256 KB on its heap. Measured by hand, three hours at 48 kHz (1.1 GB)
  decode in under a second, or under two with a trigger channel. The process takes under 2 MB, as it
  does for twenty seconds, or for 65,535 channels.
