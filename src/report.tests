import ./showing { shown }

fn new_report() -> Report {
  trials = [1, 2].map(trial => PlannedTrial { trial, frames: 3, picture: "toy, {trial}" })
  Report.new(Plan.new(trials), Timebase { rate: 6000, refresh: 60 })
}

test "frames that were dropped in the marker have their own column, and are no fault" {
  var report = new_report()
  report.add(:picture(shown(1, dropped_before: 1)))
  expect report.take_text().lines()[1] == `1,"toy, 1",good,600,900,0.100000,0.050000,3,3,0,1,`
}

test "each kind of row leaves blank what isn't known" {
  var report = new_report()
  expect report.take_text().starts_with("trial,picture,status,onset_sample,")
  report.add(:picture(shown(1)))
  expect report.is_all_good()
  report.add(:picture(shown(9, ending: :stuck)))
  report.add(:unreadable(3000, 3500, 1))
  report.add_missing()
  expect report.take_text().lines() == [
    `1,"toy, 1",good,600,900,0.100000,0.050000,3,3,0,0,`,
    `9,,faulty,600,,0.100000,,3,,,0,unplanned stuck_light`,
    `,,unreadable,3000,3500,0.500000,,,,,,`,
    `2,"toy, 2",missing,,,,,,3,,,`,
  ]
  expect report.summary() == "1 good, 1 faulty, 1 unreadable, 1 missing"
  expect not report.is_all_good()
}
