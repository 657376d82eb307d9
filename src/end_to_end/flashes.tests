// Flashes in a marker, or near its picture.
import server/scenarios
import /src/helpers { bytes_of, samples_of }
import /src/lighting { lit }
import /src/main { decoded, header, plan_of, printed, rows_of, simulated, with_tool }
import ./patch { blink_height, dark, dark_reading, face, marker, quartered, readings_of, toy }

test "a flash just before an onset, or just after an end, faults its trial" with scenarios {
  (flash, row) = each(
    (914, "1,face,faulty,914,980,0.761667,0.055000,3,3,0,0,unclear_edge"),
    (982, "1,face,faulty,920,986,0.766667,0.055000,3,3,0,0,unclear_edge"),
  )
  with_tool(() => {
    clean = readings_of("{dark(4)}{face}{dark(24)}", 1200)
    readings = lit(clean, flash, flash + 4, blink_height)
    expect decoded(plan_of([3]), bytes_of(readings), "--rate 1200")
      == printed([header, row], 1, "0 good, 1 faulty, 0 unreadable, 0 missing\n")
  })
}

test "a flash faults only the picture whose onset or end it's beside" with scenarios {
  (flash, faults) = each(
    (194, ["", ""]),  // In the first marker.
    (954, ["", ""]),  // In the first picture.
    (982, ["unclear_edge", ""]),
    (1934, ["", "unclear_edge"]),
  )
  with_tool(() => {
    clean = readings_of("{dark(4)}{face}{dark(10)}{toy}{dark(24)}", 1200)
    readings = lit(clean, flash, flash + 4, blink_height)
    rows = decoded(plan_of([3, 4]), bytes_of(readings), "--rate 1200").stdout
    expect rows.lines()[1..].map(row => row.cut_last(',').1 else "?") == faults
  })
}

test "a flash that stops as the last frame is held doesn't hide that drop" with scenarios {
  with_tool(() => {
    plan = plan_of([30])
    clean = samples_of(simulated(plan, "--rate 6000 --drop 1=29"))
    expect rows_of(decoded(plan, bytes_of(lit(clean, 12_900, 13_200, 9000)), "--rate 6000"))
      == ["1,face,faulty,10200,13215,1.700000,0.502500,30,30,0,0,unclear_edge"]
  })
}

test "a flash on the marker's last blink doesn't hide a drop of the first frame" with scenarios {
  with_tool(() => {
    plan = plan_of([30])
    readings = quartered(samples_of(simulated(plan, "--rate 6000 --drop 1=0 --response 4ms")))
    counts = "31,30,1,0,wrong_frames dropped_frames"
    expect rows_of(decoded(plan, bytes_of(readings), "--rate 6000"))
      == ["1,face,faulty,10223,13310,1.703833,0.514500,{counts}"]
    expect rows_of(decoded(plan, bytes_of(lit(readings, 9660, 9710, 4000)), "--rate 6000"))
      == ["1,face,faulty,10225,13310,1.704167,0.514167,{counts}"]
  })
}

test "a flash on the marker's last blink doesn't move the onset" with scenarios {
  with_tool(() => {
    plan = "trial,frames,picture\n2,30,face\n"
    clean = samples_of(simulated(plan, "--rate 6000"))
    expect rows_of(decoded(plan, bytes_of(lit(clean, 9200, 9300, 12_000)), "--rate 6000"))
      == ["2,face,good,9800,12800,1.633333,0.500000,30,30,0,0,"]
  })
}

test "a flash on the marker's last blink doesn't move a short picture's onset" with scenarios {
  with_tool(() => {
    plan = "trial,frames,picture\n2,9,face\n"
    frames = "{dark(24)}{marker(2)}#.#.#.#.#{dark(24)}"
    readings = List.filled_by(50 * frames.size, at => {
      (low, high) = if at % 15 < 8 { (2048, 14_336) } else { (1407, 10_035) }
      if frames[at / 50] == '#' { high } else { low }
    })

    expect rows_of(decoded(plan, bytes_of(lit(readings, 2800, 2850, 8192)), "--rate 3000"))
      == ["2,face,good,3100,3550,1.033333,0.150000,9,9,0,0,"]
  })
}

test "a flash in the marker doesn't excuse a second one beside the onset or the end"
    with scenarios {
  with_tool(() => {
    plan = plan_of([30])
    steady = samples_of(simulated(plan, "--rate 6000 --flicker 0"))
    flashed = lit(steady, 6565, 6590, 14_000)
    expect rows_of(decoded(plan, bytes_of(flashed), "--rate 6000"))
      == ["1,face,good,10200,13200,1.700000,0.500000,30,30,0,0,"]
    expect rows_of(decoded(plan, bytes_of(lit(flashed, 10_165, 10_190, 14_000)), "--rate 6000"))
      == ["1,face,faulty,10165,13200,1.694167,0.505833,30,30,0,0,unclear_edge"]
    expect rows_of(decoded(plan, bytes_of(lit(flashed, 13_210, 13_235, 14_000)), "--rate 6000"))
      == ["1,face,faulty,10200,13235,1.700000,0.505833,30,30,0,0,unclear_edge"]
  })
}

test "a flash in the marker doesn't excuse a second one beside a short picture" with scenarios {
  with_tool(() => {
    plan = plan_of([9])
    clean = readings_of("{dark(24)}{marker(1)}#.#.#.#.#{dark(24)}", 3000)
    once = lit(clean, 1483, 1495, 10_240)
    expect rows_of(decoded(plan, bytes_of(once), "--rate 3000"))
      == ["1,face,good,3300,3750,1.100000,0.150000,9,9,0,0,"]
    expect rows_of(decoded(plan, bytes_of(lit(once, 3283, 3295, 10_240)), "--rate 3000"))
      == ["1,face,faulty,3283,3750,1.094333,0.155667,9,9,0,0,unclear_edge"]
    expect rows_of(decoded(plan, bytes_of(lit(once, 3755, 3767, 10_240)), "--rate 3000"))
      == ["1,face,faulty,3300,3767,1.100000,0.155667,9,9,0,0,unclear_edge"]
  })
}

test "flicker that goes fully dark isn't taken for a flash" with scenarios {
  with_tool(() => {
    var readings = readings_of("{dark(4)}{face}{dark(24)}", 1200)
    for at in 2..readings.size by 5 { readings[at] = dark_reading }
    expect decoded(plan_of([3]), bytes_of(readings), "--rate 1200") == printed(
      [header, "1,face,good,920,980,0.766667,0.050000,3,3,0,0,"],
      stderr: "1 good, 0 faulty, 0 unreadable, 0 missing\n",
    )
  })
}
