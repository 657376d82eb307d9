import ./sheet { Status }

// A sample takes a tenth of a microsecond, and the recording has 5 triggers.
fn summary_of(rows: [(Status, Int?)]) -> Text {
  var tally = LagTally.new()
  for (status, lag) in rows {
    tally.add(Row {
      status,
      onset_sample: 1000,
      trigger_sample: lag.map(samples => 1000 - samples),
    })
  }

  tally.summary(5, Timebase { rate: 10_000_000, refresh: 60 })
}

test "a faulty row matches its trigger, but only good rows have their lags summed up" {
  expect summary_of([(:faulty, 900), (:faulty, none), (:unreadable, none)])
    == "5 triggers, 4 unmatched"
  expect summary_of([(:good, -20), (:faulty, 900), (:good, -30)])
    == "5 triggers, 2 unmatched, lag min -0.003 mean -0.003 max -0.002 ms"
}

test "the mean is that of the exact lags, and not of the rounded ones" {
  expect summary_of([(:good, 5), (:good, 4), (:good, 5)])
    == "5 triggers, 2 unmatched, lag min 0.000 mean 0.000 max 0.001 ms"
}
