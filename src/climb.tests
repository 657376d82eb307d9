// A frame has 100 samples. Each step is its time, and the run's height from then on.
fn after_steps(steps: [(Size, Level)]) -> Climb {
  var climb = Climb.new(Timebase { rate: 6000, refresh: 60 })
  climb.begin_run(0)
  for (now, height) in steps { climb.follow(height, 200, now) }
  climb
}

test "a lead-in is awaited for 8 frames after a step of over half the run's height" {
  stepped = after_steps([(10, 1000), (1500, 1501)])
  expect stepped.awaits_lead_in(2299) and not stepped.awaits_lead_in(2300)
  expect not after_steps([(10, 1000), (1500, 1500)]).awaits_lead_in(1500)
}

test "a smaller fall will do from 4 frames after a late step" {
  climb = after_steps([(10, 1000), (1500, 2000)])
  expect climb.swing_for_fall(2000, 1899) == 2000 and climb.swing_for_fall(2000, 1900) == 1600
}

test "a smaller fall will also do for steady light that has outlasted a lead-in" {
  climb = after_steps([(10, 1000)])
  expect climb.swing_for_fall(1000, 524) == 1000 and climb.swing_for_fall(1000, 525) == 800
}
