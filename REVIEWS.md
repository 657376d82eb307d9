# Reviews

## 2027-01-08, at 78eb5d2

Three bugs were found. The examples use this helper, which adds light to a raw recording:

    # add FROM TO READING, where READING can use the sample's position, i
    add() { python3 -c "
    import array, math, sys
    s = array.array('h', sys.stdin.buffer.read())
    for i in range($1, $2): s[i] += round($3)
    sys.stdout.buffer.write(s)"; }

### 1. A flash five frames before a picture gives a good row with a late onset

    printf 'trial,frames,picture\n2,30,face\n' > plan.csv
    ./flashmark simulate plan.csv --rate 6000 | add 9200 9300 12000 |
      ./flashmark decode plan.csv - --rate 6000

The flash is weaker than the patch, and lies within the marker's last blink.

- **Right:** onset 9800, as without the flash, or else a fault. The samples step from 1557 to 13984
  there. SPEC.md and rule 3 ask for the exact sample. This is none of the cases in which README.md says
  that a flash can give a wrong time: it's 83 ms from the edge, and the flicker is the default 30%.
- **Seen:** `2,face,good,9810,12800,…`, with no fault and exit code 0. That's 1.7 ms late.

Slow pixels make it worse. For the plan `1,30,face`, simulated with `--flicker 0 --response 4ms`,
`add 9600 9700 12000` moves a good onset from 10216 to 10244, or 4.7 ms. The worst seen was 6.5 ms.

Ends move too. For that plan and the default simulation, `add 12880 13180 9000` is half as bright as
the patch and stops 20 samples before the end. It moves a good end from 13200 to 13185.

### 2. A picture with a dropped frame is good, at 1,024 samples a second and 40% flicker

    printf 'trial,frames,picture\n964,12,face\n' > plan.csv
    ./flashmark simulate plan.csv --rate 1024 --flicker 40 --flicker-hz 1000 --response 4ms \
      --rest 114 --drop 964=0 | ./flashmark decode plan.csv - --rate 1024

- **Right:** not good, by rules 1 and 4, since the picture was up for 13 frames. With `--flicker 0` it's
  `faulty`, from 2733 to 2955, with `wrong_frames dropped_frames`. README.md only warns of a hidden drop
  with 70% flicker or more at 700 samples a second or fewer. NOTES.md only says that flicker near the
  sample rate makes markers unreadable.
- **Seen:** `964,face,good,2740,2954,2.675781,0.208984,12,12,0,1,` and exit code 0. The onset is 7 ms late.

It's rare: with these settings, 7 of 4,096 pictures that each had a drop were good. It also happened
with 50% flicker at 1,000 samples a second, at 960 Hz, and at 1,030 Hz even with instant pixels.

### 3. Room light that fades up gently loses a clear trial

    printf 'trial,frames,picture\n1,30,face\n' > plan.csv
    ./flashmark simulate plan.csv --rate 6000 |
      add 2100 19200 '2000 * (1 - math.cos(math.pi * min(i - 2100, 6000) / 6000))' |
      ./flashmark decode plan.csv - --rate 6000

The light rises smoothly for a second, by under a third of the patch's blink, and stays there.

- **Right:** a good row from 10200 to 13200, as it is if the fade starts at 2500. SPEC.md expects slow
  fades, and rule 7 gives a clear marker its row. NOTES.md excuses only much stronger light, or a patch
  near `--min-step`.
- **Seen:** only `unreadable` rows, and trial 1 is `missing`. It's also lost if the fade starts at 1900,
  2000, 2200 or 2300, and with some fades of 8000 over two seconds.

### For the owner to decide

Each of these was tried. All but the first follow from gaps that README.md or NOTES.md names.

- **Should a sound card's input work?** Those usually filter out steady levels. Behind a simulated
  high-pass filter of 3 to 20 Hz, all 40 faultless trials were `missing`. At 2 Hz all were good. WAV
  files invite such a recorder, and "Setting up" doesn't say that the input has to be DC-coupled.
- **Should samples past a WAV's declared size get a warning?** If the size is stale, as after a crash,
  the rest is ignored. A repeat with a dropped frame there got no row, and the exit code was 0.
- **Should `--allow cut_off` pass a count that never finished?** A picture planned for 30 frames and
  shown for 60 is `good`, with exit code 0, if the recording stops in its 31st frame.
- **Should `--allow wrong_frames` and `--allow unplanned` work, or be refused?** They're accepted and do
  nothing, against the ticket's words. This is NOTES.md's open question. It also means that
  `--allow dropped_frames` never passes a plain drop.
- **Are these good rows still acceptable?** They come with no warning. A flash that touches an onset
  moved it by 6.7 ms. With 80% flicker, 107 of 300 onsets were late, by up to 1.7 ms. `--drop 1=0
  --skip 1=1` on an even count isn't seen.
- **Should a long stall be reported as one?** A stall of 16 frames just before a picture, as when it's
  slow to load, makes its trial `missing`. One of 20 on a picture's dark frame is `faulty`, but with a
  short duration and `dropped` 0.
- **Is an 8-bit check enough, now that repeats can be allowed?** Among 900,000 trials, many on harsh
  screens, one was read as a number that was never shown.

### What else was tried, with no bug found

- 4,000 random sessions against a separate model of triggers, lags, `--allow`, the summary and the exit
  code. They were WAV files of 2 to 129 channels, from a file and a pipe, with chunks that look like
  headers, torn ends, repeats, short rests, and triggers that bounce or sit at a window's edge.
- 5,600 sessions from a separate sensor model, with hum, Gaussian noise, overshoot, uneven pixels,
  clipping, drift, other shapes of flicker and wrong refresh rates. None had a drop that passed as good.
- Plans with a byte-order mark, quotes, odd text, extra columns and mistakes. Links, a named pipe, a
  folder, closed streams and a full disk.
- 10 MHz, 65,535 channels, a picture of a million frames, positions past 2^32 and 400 MB of random
  bytes. Nothing panicked or took more than seconds.
