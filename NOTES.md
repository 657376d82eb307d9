# Notes

## Open questions
SPEC.md is a short brief, so these were decided here. The owner may want them otherwise.
- **The number blinks before its picture,** for 30 to 70 frames. That allows a picture of any length,
  and lets the thresholds settle before the edge that matters. But a picture can't appear at once
  when the infant looks.
- **The plan gives each trial's number, length and order, but no start time,** since an infant study
  waits for the child between trials. So the time between trials is never a fault.
- **A matching frame count isn't enough to be good.** A display that drops a frame and skips another
  to catch up keeps the count, and is still a fault. So is a trial that's repeated or out of order.
- **A recording is raw 16-bit samples of one channel.** SPEC.md names no format.

## Rules that must always hold
1. A trial is marked good only if its number passes the check and its frame count matches the plan.
2. An unreadable marker never shifts the numbers of later trials.
3. An onset is the exact position of a sample in my recording, with no delay from the filter.
4. If a frame of a picture was dropped, I'm told.
5. No planned trial vanishes from the report. It's listed as seen or as missing.
6. A longer recording takes no more memory, and the way that it arrives doesn't change the report.
