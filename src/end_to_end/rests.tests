// How one trial ends, and the next begins.
import server/scenarios
import /src/helpers { bytes_of }
import /src/main { decoded, header, plan_of, printed, with_tool }
import ./patch { damaged_toy, dark, dark_reading, face, house, readings_of, toy }

test "a short rest spoils neither trial" with scenarios {
  with_tool(() => {
    readings = readings_of("{dark(4)}{face}{dark(10)}{toy}{dark(24)}", 480)
    expect decoded(plan_of([3, 4]), bytes_of(readings), "--rate 480") == printed(
      [
        header,
        "1,face,good,368,392,0.766667,0.050000,3,3,0,0,",
        "2,toy,good,776,808,1.616667,0.066667,4,4,0,0,",
      ],
      stderr: "2 good, 0 faulty, 0 unreadable, 0 missing\n",
    )
  })
}

test "a picture is cut off by a marker within 5 frames, and runs on through a damaged one"
    with scenarios {
  with_tool(() => {
    hurried = readings_of("{dark(4)}{face}{dark(4)}{toy}{dark(24)}", 480)
    expect decoded(plan_of([3, 4]), bytes_of(hurried), "--rate 480").stdout.lines()[1..] == [
      "1,face,faulty,368,,0.766667,,3,3,0,0,cut_off",
      "2,toy,good,728,760,1.516667,0.066667,4,4,0,0,",
    ]

    damaged = readings_of("{dark(4)}{face}{dark(10)}{damaged_toy}{dark(24)}", 480)
    expect decoded(plan_of([3, 4]), bytes_of(damaged), "--rate 480").stdout.lines()[1..] == [
      "1,face,faulty,368,824,0.766667,0.950000,57,3,28,0,wrong_frames dropped_frames",
      "2,toy,missing,,,,,,4,,,",
    ]
  })
}

test "a picture has its end after a rest of 5 frames, unless the recording stops there"
    with scenarios {
  with_tool(() => {
    readings = readings_of("{dark(4)}{face}{dark(4)}{toy}{dark(5)}{house}{dark(10)}", 600)
    expect decoded(plan_of([3, 4, 5]), bytes_of(readings), "--rate 600") == printed(
      [
        header,
        "1,face,faulty,460,,0.766667,,3,3,0,0,cut_off",
        "2,toy,good,910,950,1.516667,0.066667,4,4,0,0,",
        "3,house,faulty,1460,,2.433333,,5,5,0,0,cut_off",
      ],
      1,
      "1 good, 2 faulty, 0 unreadable, 0 missing\n",
    )
  })
}

test "a glint in a rest faults the picture before it, and spares the next trial" with scenarios {
  with_tool(() => {
    readings = readings_of("{dark(4)}{face}{dark(10)}##{dark(12)}{toy}{dark(24)}", 480)
    expect decoded(plan_of([3, 4]), bytes_of(readings), "--rate 480") == printed(
      [
        header,
        "1,face,faulty,368,488,0.766667,0.250000,15,3,10,0,wrong_frames dropped_frames",
        "2,toy,good,888,920,1.850000,0.066667,4,4,0,0,",
      ],
      1,
      "1 good, 1 faulty, 0 unreadable, 0 missing\n",
    )
  })
}

test "a dim marker that begins just as a silence is declared is still read" with scenarios {
  with_tool(() => {
    readings = readings_of("{dark(4)}{face}{dark(19)}", 480, 300)
      + List.filled(5, dark_reading)
      + readings_of("{toy}{dark(24)}", 480, 300)
    expect decoded(plan_of([3, 4]), bytes_of(readings), "--rate 480").stderr
      == "2 good, 0 faulty, 0 unreadable, 0 missing\n"
  })
}

test "a patch that stays light leaves its picture with no end, and spares the next trial"
    with scenarios {
  with_tool(() => {
    readings = readings_of("{dark(4)}{face}{"#".repeat(40)}{dark(24)}{toy}{dark(24)}", 600)
    expect decoded(plan_of([3, 4]), bytes_of(readings), "--rate 600") == printed(
      [
        header,
        "1,face,faulty,460,,0.766667,,2,3,0,0,wrong_frames stuck_light",
        "2,toy,good,1510,1550,2.516667,0.066667,4,4,0,0,",
      ],
      1,
      "1 good, 1 faulty, 0 unreadable, 0 missing\n",
    )
  })
}
