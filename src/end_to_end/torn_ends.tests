// Recordings that stop early.
import server/scenarios { CommandResult }
import /src/helpers { bytes_of, interleaved, samples_of, wav_file }
import /src/main {
  decoded, good_face, header, plan_of, printed, simulated, timed_header, usual_plan, with_tool,
}
import ./patch { dark, face, pulsed, readings_of, session }

test "a recording that stops early still gets its report" with scenarios {
  with_tool(() => {
    recording = simulated(usual_plan, "--rate 1200")
    expect decoded(usual_plan, recording[..2 * 4200], "--rate 1200") == printed(
      [
        header,
        good_face,
        `2,"toy, red",faulty,4120,,3.433333,,3,5,0,0,wrong_frames cut_off`,
        "3,house,missing,,,,,,12,,,",
      ],
      1,
      "1 good, 1 faulty, 0 unreadable, 1 missing\n",
    )
    expect decoded(usual_plan, [], "--rate 1200").stderr
      == "0 good, 0 faulty, 0 unreadable, 3 missing\n"

    torn = decoded(usual_plan, recording[..recording.size - 1], "--rate 1200")
    expect torn.exit_code == 2
      and torn.stdout == decoded(usual_plan, recording, "--rate 1200").stdout
    expect torn.stderr.ends_with(
      "flashmark: session: the recording ends in the middle of a sample\n"
    )
  })
}

test "half a sample after a good session still exits with 2" with scenarios {
  with_tool(() => {
    plan = plan_of([3])
    whole = bytes_of(readings_of("{dark(4)}{face}{dark(24)}", 600))
    expect decoded(plan, concat([whole, "."]), "--rate 600") == printed(
      [header, "1,face,good,460,490,0.766667,0.050000,3,3,0,0,"],
      2,
      "1 good, 0 faulty, 0 unreadable, 0 missing\n"
        + "flashmark: session: the recording ends in the middle of a sample\n",
    )
  })
}

test "a recording that stops partway through a set gets the report for its whole sets"
    with scenarios {
  extra = each(1..6)
  with_tool(() => {
    light = samples_of(simulated(usual_plan, "--rate 1200"))
    whole = decoded(usual_plan, bytes_of(light)[..2 * 4200], "--rate 1200")
    expect decoded(
      usual_plan,
      interleaved([light, light, light])[..6 * 4200 + extra],
      "--rate 1200 --channels 3",
    )
      == CommandResult {
        ..whole,
        exit_code: 2,
        stderr: "{whole.stderr}flashmark: session: the recording ends partway through a set of channels\n",
      }
  })
}

test "a WAV file that stops early gets the report for its whole sets" with scenarios {
  with_tool(() => {
    raw = simulated(usual_plan, "--rate 1200")
    whole = decoded(usual_plan, raw[..2 * 4200], "--rate 1200")
    expect decoded(usual_plan, wav_file(1200, [samples_of(raw)])[..44 + 2 * 4200])
      == CommandResult {
        ..whole,
        exit_code: 2,
        stderr: "{whole.stderr}flashmark: session: the recording ends before its declared samples do\n",
      }
  })
}

test "a recording with no triggers that stops early still gets its report" with scenarios {
  with_tool(() => {
    plan = plan_of([5, 4])
    light = session([(1, "#.#.#"), (2, "##.#")], 600)
    expect decoded(plan, wav_file(600, [light, pulsed(light.size, [])])[..3824], "--trigger 2")
      == printed(
        [
          timed_header,
          "1,face,faulty,660,710,1.100000,0.083333,5,5,0,0,no_trigger,,,",
          "2,toy,missing,,,,,,4,,,,,,",
        ],
        2,
        "0 good, 1 faulty, 0 unreadable, 1 missing\n"
          + "0 triggers, 0 unmatched\n"
          + "flashmark: session: the recording ends before its declared samples do\n",
      )
  })
}
