// The last of these swings is the newest, and a lull follows it.
fn lulled_after(swings: [Level]) -> Gauge {
  var gauge = Gauge.new()
  for swing in swings { gauge.add(swing) }
  gauge.measure_at_lull()
  gauge
}

test "a blink that's over an eighth higher than the marker's others is timed as they are" {
  var swings = List.filled(20, Level(1000)) + [1900]
  flashed = each(0..19)
  swings[flashed..flashed + 2].fill(Level(each(200, 1000, 1900)))
  gauge = lulled_after(swings)
  expect gauge.swing_for_rise(1126) == 1000 and gauge.swing_for_rise(1125) == 1125
  expect gauge.swing_for_rise(500) == 500
}

test "with slow pixels, the lead-in still gives the full height" {
  gauge = lulled_after([1000, 750] + List.filled(16, Level(500)) + [750, 750, 750])
  expect gauge.swing_for_rise(1125) == 1125 and gauge.swing_for_rise(1126) == 1000
}

test "light is past 55% of the patch's height, as that fades" {
  var gauge = lulled_after(List.filled(21, Level(1000)))
  expect gauge.is_light(551) and not gauge.is_light(550)
  faded = Level(each(200, 3000))
  for swing in List.filled(10, Level(1000)) + List.filled(21, faded) { gauge.add(swing) }
  expect gauge.is_light(faded * 55 / 100 + 1) and not gauge.is_light(faded * 55 / 100)
}

test "a picture's low swings aren't taken for a fade, though its marker had none" {
  var gauge = lulled_after(List.filled(21, Level(1000)))
  for _ in 0..each(5..30) { gauge.add(500) }
  expect gauge.is_light(776) and not gauge.is_light(775)
}
