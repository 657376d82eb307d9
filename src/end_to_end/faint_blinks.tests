// Noise, hum and dim trials, and `--min-step`.
import server/scenarios
import /src/helpers { bytes_of }
import /src/lighting { hummed }
import /src/main { decoded, header, plan_of, printed, simulated, usual_plan, with_tool }
import ./patch { blink_height, damaged_toy, dark, face, house, readings_of, toy }

test "noise is left out beside a marker, and else reported until --min-step is above it"
    with scenarios {
  with_tool(() => {
    quiet = decoded(usual_plan, simulated(usual_plan, "--rate 1200"), "--rate 1200")
    recording = simulated(usual_plan, "--rate 1200 --noise 1000")
    expect decoded(usual_plan, recording, "--rate 1200") == quiet
    expect decoded(usual_plan, recording, "--rate 1200 --min-step 2000") == quiet

    first_rest = recording[..2 * 1200]
    expect decoded(usual_plan, first_rest, "--rate 1200").stderr
      == "0 good, 0 faulty, 1 unreadable, 3 missing\n"
    expect decoded(usual_plan, first_rest, "--rate 1200 --min-step 2000")
      == decoded(usual_plan, [], "--rate 1200")
  })
}

test "a trial that blinks by less than --min-step is missing" with scenarios {
  with_tool(() => {
    plan = plan_of([3, 4])
    readings =
      readings_of("{dark(4)}{face}{dark(24)}", 600, 1028) + readings_of("{toy}{dark(24)}", 600)
    expect decoded(plan, bytes_of(readings), "--rate 600 --min-step 2000") == printed(
      [header, "2,toy,good,1110,1150,1.850000,0.066667,4,4,0,0,", "1,face,missing,,,,,,3,,,"],
      1,
      "1 good, 0 faulty, 0 unreadable, 1 missing\n",
    )
  })
}

test "faint hum doesn't fail a faultless session" with scenarios {
  with_tool(() => {
    clean = readings_of("{dark(30)}{face}{dark(40)}{toy}{dark(40)}", 600)
    readings = hummed(clean, 0, clean.size, 514, rate: 600)
    expect decoded(plan_of([3, 4]), bytes_of(readings), "--rate 600") == printed(
      [
        header,
        "1,face,good,720,750,1.200000,0.050000,3,3,0,0,",
        "2,toy,good,1530,1570,2.550000,0.066667,4,4,0,0,",
      ],
      stderr: "2 good, 0 faulty, 0 unreadable, 0 missing\n",
    )
  })
}

test "faint blinks get no row, but a damaged marker and a dim trial do" with scenarios {
  with_tool(() => {
    readings = readings_of("{dark(4)}{face}{dark(24)}", 480)
      + readings_of("##..##{dark(24)}", 480, blink_height / 8)
      + readings_of("{damaged_toy}{dark(24)}", 480)
      + readings_of("{house}{dark(24)}", 480, blink_height / 8)
    expect decoded(plan_of([3, 4, 5]), bytes_of(readings), "--rate 480") == printed(
      [
        header,
        "1,face,good,368,392,0.766667,0.050000,3,3,0,0,",
        ",,unreadable,824,1176,1.716667,,,,,,",
        "3,house,good,1736,1776,3.616667,0.083333,5,5,0,0,",
        "2,toy,missing,,,,,,4,,,",
      ],
      1,
      "2 good, 0 faulty, 1 unreadable, 1 missing\n",
    )
  })
}
