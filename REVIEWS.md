# Reviews

The bugs below have since been fixed, within the limits that README.md gives, apart from the second
review's bug 3, where noise is read as a trial. Unrecognized headers are now refused, and "Setting up"
says which refresh rates it covers. `--allow wrong_frames` and `--allow unplanned` stay as they are.

## 2027-01-08, at 78eb5d2

Three bugs were found. The examples use this helper, which adds light to a raw recording:

    # add FROM TO READING, where READING can use the sample's position, i
    add() { python3 -c "
    import array, math, sys
    s = array.array('h', sys.stdin.buffer.read())
    for i in range($1, $2): s[i] += round($3)
    sys.stdout.buffer.write(s)"; }

### 1. A flash five frames before a picture gives a good row with a late onset

    printf 'trial,frames,picture\n2,30,face\n' > plan.csv
    ./flashmark simulate plan.csv --rate 6000 | add 9200 9300 12000 |
      ./flashmark decode plan.csv - --rate 6000

The flash is weaker than the patch, and lies within the marker's last blink.

- **Right:** onset 9800, as without the flash, or else a fault. The samples step from 1557 to 13984
  there. SPEC.md and rule 3 ask for the exact sample. This is none of the cases in which README.md says
  that a flash can give a wrong time: it's 83 ms from the edge, and the flicker is the default 30%.
- **Seen:** `2,face,good,9810,12800,…`, with no fault and exit code 0. That's 1.7 ms late.

Slow pixels make it worse. For the plan `1,30,face`, simulated with `--flicker 0 --response 4ms`,
`add 9600 9700 12000` moves a good onset from 10216 to 10244, or 4.7 ms. The worst seen was 6.5 ms.

Ends move too. For that plan and the default simulation, `add 12880 13180 9000` is half as bright as
the patch and stops 20 samples before the end. It moves a good end from 13200 to 13185.

### 2. A picture with a dropped frame is good, at 1,024 samples a second and 40% flicker

    printf 'trial,frames,picture\n964,12,face\n' > plan.csv
    ./flashmark simulate plan.csv --rate 1024 --flicker 40 --flicker-hz 1000 --response 4ms \
      --rest 114 --drop 964=0 | ./flashmark decode plan.csv - --rate 1024

- **Right:** not good, by rules 1 and 4, since the picture was up for 13 frames. With `--flicker 0` it's
  `faulty`, from 2733 to 2955, with `wrong_frames dropped_frames`. README.md only warns of a hidden drop
  with 70% flicker or more at 700 samples a second or fewer. NOTES.md only says that flicker near the
  sample rate makes markers unreadable.
- **Seen:** `964,face,good,2740,2954,2.675781,0.208984,12,12,0,1,` and exit code 0. The onset is 7 ms late.

It's rare: with these settings, 7 of 4,096 pictures that each had a drop were good. It also happened
with 50% flicker at 1,000 samples a second, at 960 Hz, and at 1,030 Hz even with instant pixels.

### 3. Room light that fades up gently loses a clear trial

    printf 'trial,frames,picture\n1,30,face\n' > plan.csv
    ./flashmark simulate plan.csv --rate 6000 |
      add 2100 19200 '2000 * (1 - math.cos(math.pi * min(i - 2100, 6000) / 6000))' |
      ./flashmark decode plan.csv - --rate 6000

The light rises smoothly for a second, by under a third of the patch's blink, and stays there.

- **Right:** a good row from 10200 to 13200, as it is if the fade starts at 2500. SPEC.md expects slow
  fades, and rule 7 gives a clear marker its row. NOTES.md excuses only much stronger light, or a patch
  near `--min-step`.
- **Seen:** only `unreadable` rows, and trial 1 is `missing`. It's also lost if the fade starts at 1900,
  2000, 2200 or 2300, and with some fades of 8000 over two seconds.

### For the owner to decide

Each of these was tried. All but the first follow from gaps that README.md or NOTES.md names.

- **Should a sound card's input work?** Those usually filter out steady levels. Behind a simulated
  high-pass filter of 3 to 20 Hz, all 40 faultless trials were `missing`. At 2 Hz all were good. WAV
  files invite such a recorder, and "Setting up" doesn't say that the input has to be DC-coupled.
- **Should samples past a WAV's declared size get a warning?** If the size is stale, as after a crash,
  the rest is ignored. A repeat with a dropped frame there got no row, and the exit code was 0.
- **Should `--allow cut_off` pass a count that never finished?** A picture planned for 30 frames and
  shown for 60 is `good`, with exit code 0, if the recording stops in its 31st frame.
- **Should `--allow wrong_frames` and `--allow unplanned` work, or be refused?** They're accepted and do
  nothing, against the ticket's words. This is NOTES.md's open question. It also means that
  `--allow dropped_frames` never passes a plain drop.
- **Are these good rows still acceptable?** They come with no warning. A flash that touches an onset
  moved it by 6.7 ms. With 80% flicker, 107 of 300 onsets were late, by up to 1.7 ms. `--drop 1=0
  --skip 1=1` on an even count isn't seen.
- **Should a long stall be reported as one?** A stall of 16 frames just before a picture, as when it's
  slow to load, makes its trial `missing`. One of 20 on a picture's dark frame is `faulty`, but with a
  short duration and `dropped` 0.
- **Is an 8-bit check enough, now that repeats can be allowed?** Among 900,000 trials, many on harsh
  screens, one was read as a number that was never shown.

### What else was tried, with no bug found

- 4,000 random sessions against a separate model of triggers, lags, `--allow`, the summary and the exit
  code. They were WAV files of 2 to 129 channels, from a file and a pipe, with chunks that look like
  headers, torn ends, repeats, short rests, and triggers that bounce or sit at a window's edge.
- 5,600 sessions from a separate sensor model, with hum, Gaussian noise, overshoot, uneven pixels,
  clipping, drift, other shapes of flicker and wrong refresh rates. None had a drop that passed as good.
- Plans with a byte-order mark, quotes, odd text, extra columns and mistakes. Links, a named pipe, a
  folder, closed streams and a full disk.
- 10 MHz, 65,535 channels, a picture of a million frames, positions past 2^32 and 400 MB of random
  bytes. Nothing panicked or took more than seconds.

## 2027-01-08, a second review, at 7d96087

The code is as it was above, so those three bugs still stand. Four more were found. The examples use
the same `add`, and all but the third use this plan:

    printf 'trial,frames,picture\n1,30,face\n' > plan.csv

### 1. One flash hides a dropped frame

    ./flashmark simulate plan.csv --rate 6000 --drop 1=29 | add 12900 13200 9000 |
      ./flashmark decode plan.csv - --rate 6000

The flash is about 3/5 as bright as the patch, and stops a whole frame before the picture does.

- **Right:** not good, by rules 1 and 4. The picture was up for 31 frames, and the samples stay light
  until they step from 19231 to 1667 at 13300. README.md only lets an end be a frame early for a flash
  that's brighter than the patch, and nowhere says that a flash can hide a drop.
- **Seen:** `1,face,good,10200,13215,1.700000,0.502500,30,30,0,0,` and exit code 0. It's also good with
  `--flicker 0`.

A drop of the first frame can be hidden too, by a flash that's over five frames before the picture:

    ./flashmark simulate plan.csv --rate 6000 --drop 1=0 --response 4ms |
      add 0 19300 '-0.75 * s[i]' | add 9660 9710 4000 | ./flashmark decode plan.csv - --rate 6000

That's `good`, with onset 10290, which is 11 ms late. Without the flash it's `faulty`, from 10223.
Both flashes are like those of the first review's bug 1, but here they change the status too.

### 2. A flash during the marker turns off `unclear_edge` for its picture

    ./flashmark simulate plan.csv --rate 6000 --flicker 0 | add 6565 6590 14000 |
      add 10165 10190 14000 | ./flashmark decode plan.csv - --rate 6000

The same flash comes twice, 0.6 s apart. Ten dark samples lie between the second and the onset at 10200.

- **Right:** `faulty`, with `unclear_edge`, as it is with the second flash alone. README.md excuses a
  flash that touches the edge, or flicker that makes deep dips in the marker's own light frames. Here
  there's a gap, and no flicker.
- **Seen:** `1,face,good,10165,13200,…` and exit code 0. The onset is the flash's, 5.8 ms early.

With the second flash from 13210 to 13235, a good end is 5.8 ms late. The first flash does the same
beside many of the marker's other edges, and with the default flicker.

### 3. Faint noise between trials is read as a trial, and faults two sound ones

    (echo trial,frames,picture; seq -f '%g,30,face' 200) > long.csv
    ./flashmark simulate long.csv --rate 1000 --noise 600 --rest 180 --seed 3248 |
      ./flashmark decode long.csv - --rate 1000

The session is faultless, and the noise is at most 600, against blinks of about 10,000 or more.

- **Right:** 200 good rows and exit code 0, as with `--min-step 1000`. Nothing was on the screen between
  trials 59 and 60. README.md only warns that noise shows up as `unreadable` rows, and NOTES.md's case
  of a wrong number needs a real marker that's misread.
- **Seen:** an extra row, `96,face,faulty,250889,…`, with 54 dropped frames, in that rest. Trial 60 is
  then `out_of_order`, the real trial 96 is `repeated`, and the exit code is 1.

It's rare: 22 of 10,000 seeds gave a trial that wasn't shown. None of those rows was good, and only this
seed faulted real trials.

### 4. A lamp that's no stronger than the patch loses a clear trial

    ./flashmark simulate plan.csv --rate 6000 | add 0 19200 '-0.75 * s[i]' | add 4500 19200 3800 |
      ./flashmark decode plan.csv - --rate 6000

The patch blinks by about 3,900. The lamp comes on 15 frames before the marker and stays on, so the
light is steady for the whole trial.

- **Right:** a good row from 10200 to 13200, by rule 7, as it is if the lamp comes on at 4000, or adds
  3500. NOTES.md only excuses light that's "much stronger than the patch".
- **Seen:** two `unreadable` rows, and trial 1 is `missing`. It's lost for starts from 4100 to 5950.

### For the owner to decide

- **Should a header that isn't recognized be read as samples?** With `--rate`, it is, as NOTES.md says.
  A WAV file with one wrong byte in `RIFF` gave a good onset 22 samples late, and exit code 0. A Wave64
  file gave one 52 samples late, beside an `unreadable` row. README.md says that a damaged header or
  any other kind of WAV exits with 2.
- **Should a wrong `--rate` get a warning?** A raw recording at 48000, decoded as 44100, is good with
  exit code 0, and its seconds are all 8.8% too large. Its 30 frames are said to take 0.544 s.
- **Should a lamp that goes off, or a shadow, fault a trial?** README.md only lists flashes. With
  `--flicker 0 --response 4ms`, `add 0 9800 8000` is a lamp that goes off four frames before the
  picture, and makes a good onset 2.7 ms late. Light that falls by 3/4 of the blink as the last frame is
  held hides that drop.
- **Are the limits under "Setting up" meant for 60 Hz alone?** At 1,024 samples a second, drops passed as
  good at 75 and 100 Hz, with 90 to 100% flicker at 360 Hz. So did a few at 360 and 500 Hz, with 40 to
  45% flicker near 240 Hz. All had slow pixels, and many of those sessions' markers were unreadable.

### What else was tried, with no bug found

- 16,000 simulated sessions, compared with what the display showed. They had displays of 24 to 500 Hz,
  480 to 48,000 samples a second, a `--min-step` of up to 2/3 of the blink, heavy noise, and long pictures
  in fades of up to 90%. The only hidden drops were the six in the last question. Deep flicker misread
  three numbers, and gave two sound trials `unclear_edge`.
- A recording that starts or stops at each of its samples. Samples set to 0 or to full scale, and a
  sudden change of gain, moved across two trials. Some moved a good edge, by up to half a frame.
- All 4,096 numbers played from `pattern`, then with a mistaken `--invert`, and simulated with `--smudge`.
- Standard input that's partway through a file, or doesn't block. Rows from a pipe that's still open.
  Odd values for the options, and empty, joined or spreadsheet-style plans.
