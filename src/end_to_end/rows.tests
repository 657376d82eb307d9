// The report's kinds of row, when they're printed, and the exit codes.
import server/scenarios { becomes_true, start_command }
import /src/helpers { bytes_of, samples_of }
import /src/main {
  decoded, good_face, good_house, good_toy, header, plan_of, printed, simulated, usual_plan,
  with_tool,
}

test "a faultless session is all good, from a file or a pipe" with scenarios {
  with_tool(() => {
    expected = printed(
      [header, good_face, good_toy, good_house],
      stderr: "3 good, 0 faulty, 0 unreadable, 0 missing\n",
    )
    recording = simulated(usual_plan, "--rate 1200")
    expect decoded(usual_plan, recording, "--rate 1200") == expected
  })
}

test "an unreadable marker leaves the later trials as they were" with scenarios {
  with_tool(() => {
    recording = simulated(usual_plan, "--rate 1200 --smudge 2")
    expect decoded(usual_plan, recording, "--rate 1200") == printed(
      [
        header,
        good_face,
        ",,unreadable,3360,4220,2.800000,,,,,,",
        good_house,
        `2,"toy, red",missing,,,,,,5,,,`,
      ],
      1,
      "2 good, 0 faulty, 1 unreadable, 1 missing\n",
    )
  })
}

test "each kind of bad row is enough by itself to exit with 1" with scenarios {
  with_tool(() => {
    recording = simulated(usual_plan, "--rate 1200")
    good = [header, good_face, good_toy, good_house]
    var flashed = samples_of(recording)
    flashed[200..300].fill(20_000)
    unreadable = decoded(usual_plan, bytes_of(flashed), "--rate 1200")
    expect unreadable.exit_code == 1
    expect unreadable.stderr == "3 good, 0 faulty, 1 unreadable, 0 missing\n"

    expect decoded("{usual_plan}4,9,ball\n", recording, "--rate 1200") == printed(
      good + ["4,ball,missing,,,,,,9,,,"],
      1,
      "3 good, 0 faulty, 0 unreadable, 1 missing\n",
    )

    unplanned = decoded(plan_of([]), recording, "--rate 1200")
    expect unplanned.exit_code == 1
    expect unplanned.stderr == "0 good, 3 faulty, 0 unreadable, 0 missing\n"
  })
}

test "rows come while the recording goes on, and losing them exits with 3" with scenarios {
  with_tool(() => {
    recording = simulated(usual_plan, "--rate 1200")
    process = start_command("decode plan.csv - --rate 1200")
    process.type_bytes(recording[..2 * 2600])
    expect becomes_true(1s, () => process.stdout() == "{header}\n{good_face}\n")
    process.close_output()
    process.type_bytes(recording[2 * 2600..])
    expect process.wait_for_exit(1m) == 3
  })
}
