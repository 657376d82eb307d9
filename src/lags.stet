// Sums up the triggers and the lags that the rows gave.
import ./sheet { Row }
import ./timebase { Timebase }

// These are in samples, so that the mean is rounded only once.
data Lags { count: Size, total: Int, least: Int, most: Int }

pub type LagTally { matched: Size = 0, good: Lags? = none }

pub fn LagTally.new() -> LagTally { LagTally {} }

pub fn LagTally.add(edit self, row: Row) {
  (some(onset), some(trigger)) = (row.onset_sample, row.trigger_sample) else return

  // No two rows give the same trigger, since even the shortest marker is longer than a window.
  @matched += 1
  if row.status is not :good { return }

  lag = onset - trigger
  so_far = @good else Lags { count: 0, total: 0, least: lag, most: lag }
  @good = Lags {
    count: so_far.count + 1,
    total: so_far.total + lag,
    least: min(so_far.least, lag),
    most: max(so_far.most, lag),
  }
}

pub fn LagTally.summary(self, triggers: Size, timebase: Timebase) -> Text {
  counts = "{triggers} triggers, {triggers - @matched} unmatched"
  good = @good else return counts
  (least, most) = (timebase.milliseconds(good.least), timebase.milliseconds(good.most))
  "{counts}, lag min {least} mean {timebase.milliseconds(good.total, good.count)} max {most} ms"
}
