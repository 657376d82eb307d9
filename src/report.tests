import ./code { TrialNumber }

fn new_report() -> Report {
  trials = [1, 2].map(trial => PlannedTrial { trial, frames: 3, picture: "toy, {trial}" })
  Report.new(Plan.new(trials), Timebase { rate: 6000, refresh: 60 })
}

fn shown(number: TrialNumber, ending: showing.Ending) -> Sighting {
  var seen = Showing.begin(code.marker_of(number), 600) else panic("that's a marker")
  for _ in 0..3 { seen.add_run(1) }
  seen.ending = ending
  :picture(seen)
}

test "frames that were dropped in the marker have their own column, and are no fault" {
  var marker = code.marker_of(1), report = new_report()
  marker[7] += 1
  var seen = Showing.begin(marker, 600) else panic("that's a marker")
  for _ in 0..3 { seen.add_run(1) }
  seen.ending = :at(900)
  report.add(:picture(seen))
  expect report.take_text().lines()[1] == `1,"toy, 1",good,600,900,0.100000,0.050000,3,3,0,1,`
}

test "each kind of row leaves blank what isn't known" {
  var report = new_report()
  expect report.take_text().starts_with("trial,picture,status,onset_sample,")
  report.add(shown(1, :at(900)))
  expect report.is_all_good()
  report.add(shown(9, :stuck))
  report.add(:unreadable(3000, 3500, 1))
  report.add_missing()
  expect report.take_text().lines() == [
    `1,"toy, 1",good,600,900,0.100000,0.050000,3,3,0,0,`,
    `9,,faulty,600,,0.100000,,3,,,0,unplanned stuck_light`,
    `,,unreadable,3000,3500,0.500000,,,,,,`,
    `2,"toy, 2",missing,,,,,,3,,,`,
  ]
  expect report.summary() == "1 good, 1 faulty, 1 unreadable, 1 missing"
  expect not report.is_all_good()
}
