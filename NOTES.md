# Notes

## Open questions
None.

## Rules that must always hold
"Limits" in README.md gives the known exceptions.

1. A trial is marked good only if its number passes the check, its frame count matches the plan, and
   it has no fault that I didn't allow.
2. An unreadable marker never shifts the numbers of later trials.
3. An onset is the exact position of a sample in my recording, with no delay from the filter. A flash
   never gives a good picture a wrong time.
4. If a frame of a picture was dropped, I'm told.
5. No planned trial vanishes from the report. It's listed as seen or as missing.
6. Memory doesn't grow with the recording, its chunks or its triggers, and the way that it arrives
   doesn't change the report.
7. A trial whose marker is clearly seen gets its own row, and none of its blinks count into the
   picture before it. Leaving out faint blinks never changes or removes that row. Room light that rises
   gently, or comes on before a marker, and adds no more than the patch's blink, doesn't lose it either.
8. In a faultless session with no stray light, flicker, noise and slow pixels don't make an edge
   unclear.
9. A lag comes only from the single trigger in that picture's own window. A trigger that's lost or
   added elsewhere never changes it.
10. Onsets, ends and counts are those of the sensor's samples alone, whatever the header, the other
    chunks and the other channels hold. A header's bytes are never counted as samples.
11. Allowing a fault never adds, removes or reorders a row, and changes no column but `status`.

## Other rules that a user would notice
- An onset is the first sample past halfway from dark to light. Light is as bright as the marker's last
  blink got. If that blink is over an eighth higher than the marker's others, it's as bright as they got.
- Seconds come from sample positions and the rate, and never from `--refresh`.
- For `unclear_edge`, a sample is clearly dark if it's less than a quarter of the way from dark to
  light, and is below the marker's third deepest dip by a quarter of that way and by twice the noise.
  One stray sample doesn't count if it's well below the dark, or if a frame has 100 samples or more.
  The sample just outside an edge is still light if it's over 55% of the way up a blink, from the
  darkest that it gets in the next dark run, beyond twice the noise. Slow pixels raise that share. For
  an end, the next 4½ frames count too.
- Each run of a picture is timed twice, by its edges and by the filter. If the filter's time is 2/5 of
  a frame or more from the count, the trial has `unclear_frames`, even if nothing was dropped. A run
  of one frame may be shorter. The same goes for a longer run whose edges are that much too far apart.
- For rule 1, the count is the row's `frames`, even if an allowed fault such as `unclear_frames` puts
  it in doubt.
- A frame that's dropped and then made up for by a skip adds 2 to `dropped`, and a skip alone can add
  1. With `--allow dropped_frames`, a drop that a skip made up for is good.
- A trial ends when the patch hasn't changed for 20 frames. Light that steps up by half gets 8 frames
  from that step, since a marker may have begun.
- A marker that passes its check ends the trial before it too. That picture is judged as if a silence
  had followed its last fall before the lead-in, so a glint in the rest faults it. Even if it's
  `cut_off`, its frames are counted up to that fall.
- A blink's height is how far the filtered light rose, as for `--min-step`. A marker's is the mean of
  its blinks'. One blink that isn't faint keeps the row for all those in its burst.
- The thresholds start again at each silence, so a dim trial is still read after a bright trial or a
  glint. If it's under a quarter as high and its marker is damaged, it's only listed as `missing`.
- A recording's name doesn't say whether it has a header. Raw samples that happen to spell one of a
  header's tags, in its place, are refused. An extensible file may say that fewer than 16 of a
  sample's 16 bits are valid.
- A header is damaged if it ends early, has no format before its samples, has two formats that
  disagree, has no channels or no rate, or gives bytes per set or per second that don't follow from
  those. Its rate has the same limits as `--rate`.
- The RIFF size isn't checked, since a recorder that streams can't know it, and nor is what follows
  the declared samples. With a data size of 0 or 0xFFFFFFFF, a chunk after them is read as samples.
- A data size that ends partway through a set of channels is like a recording that stops there: it
  gets its report, and exits with 2. A read that fails exits with 2 at once, with no `missing` rows.
- If the recording stops inside a picture's window, only the triggers that were recorded count. That
  picture is `cut_off` anyway.
- `--trigger-level` does nothing without `--trigger`. The summary's words never change, so one trigger
  is `1 triggers`.
- Each `--allow` takes one name, spelled exactly, and not a list.
- `simulate --lag` rounds half a sample of lag up, and a pulse's length up to whole samples. Every
  trial gets its pulse, timed from the end of its marker, even if that's smudged or frames are
  skipped. A lag within half a sample of 12 frames can be rounded to just outside the window.
