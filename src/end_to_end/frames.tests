// Counting frames, and noticing dropped ones.
import server/scenarios
import /src/helpers { bytes_of }
import /src/main { decoded, good_face, header, printed, rows_of, simulated, usual_plan, with_tool }
import ./patch { dark, readings_of }

test "frames are counted by --refresh, and seconds by --rate" with scenarios {
  with_tool(() => {
    recording = simulated(usual_plan, "--rate 1200 --refresh 120 --flicker 0")
    result = decoded(usual_plan, recording, "--rate 1200 --refresh 119")
    expect result.exit_code == 0
    expect result.stdout.lines()[1] == "1,face,good,1020,1080,0.850000,0.050000,6,6,0,0,"
  })
}

test "a dropped frame faults its trial, and makes the later ones a frame late" with scenarios {
  with_tool(() => {
    recording = simulated(usual_plan, "--rate 1200 --drop 2=3")
    expect decoded(usual_plan, recording, "--rate 1200") == printed(
      [
        header,
        good_face,
        `2,"toy, red",faulty,4120,4240,3.433333,0.100000,6,5,1,0,wrong_frames dropped_frames`,
        "3,house,good,6360,6600,5.300000,0.200000,12,12,0,0,",
      ],
      1,
      "2 good, 1 faulty, 0 unreadable, 0 missing\n",
    )
  })
}

test "a dropped frame that deep flicker hides from the count still faults its trial"
    with scenarios {
  with_tool(() => {
    plan = "trial,frames,picture\n5,2,face\n"
    screen = "--flicker 100 --flicker-hz 157 --response 4ms"
    recording = simulated(plan, "--rate 1000 {screen} --drop 5=1")
    expect decoded(plan, recording, "--rate 1000").stderr
      == "0 good, 1 faulty, 0 unreadable, 0 missing\n"
  })
}

test "a dropped frame isn't hidden by flicker that's nearly at the sample rate" with scenarios {
  with_tool(() => {
    plan = "trial,frames,picture\n964,12,face\n"
    screen = "--flicker 40 --flicker-hz 1000 --response 4ms --rest 114"
    recording = simulated(plan, "--rate 1024 {screen} --drop 964=0")
    expect rows_of(decoded(plan, recording, "--rate 1024"))
      == ["964,face,faulty,2740,2954,2.675781,0.208984,12,12,0,1,unclear_frames"]
  })
}

test "frames that are dropped in a marker, after its lead-in, are counted and are no fault"
    with scenarios {
  with_tool(() => {
    plan = "trial,frames,picture\n7,6,\"toy, red\"\n"
    stretched = "######.#..#.#.#.###...###.###.###.#.###......."
    readings = readings_of("{dark(4)}{stretched}##.#.#{dark(24)}", 600)
    expect decoded(plan, bytes_of(readings), "--rate 1200 --refresh 120") == printed(
      [header, `7,"toy, red",good,500,560,0.416667,0.050000,6,6,0,3,`],
      stderr: "1 good, 0 faulty, 0 unreadable, 0 missing\n",
    )
  })
}
