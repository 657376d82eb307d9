// Timing each picture against its trigger, with `--trigger`.
import random
import tasks
import server/scenarios { start_command }
import /src/helpers {
  bytes_of, chunk, chunk_start, interleaved, plain_format, riff, samples_of, wav_file,
}
import /src/main { decoded, plan_of, printed, simulated, timed_header, usual_plan, with_tool }
import ./model { model_result, random_line }
import ./patch { dark, dark_reading, face, marker, pulsed, readings_of, session, upside_down }

test "each picture is timed against its own trigger, and other events are no fault" with scenarios {
  with_tool(() => {
    plan = plan_of([5, 4, 3])
    light = session([(1, "#.#.#"), (2, "##.#"), (3, "#.#")], 600) + List.filled(28, dark_reading)
    line = pulsed(light.size, [(645, 3), (860, 3), (1320, 1), (2072, 60)])
    expect decoded(plan, wav_file(600, [light, line]), "--trigger 2") == printed(
      [
        timed_header,
        "1,face,good,660,710,1.100000,0.083333,5,5,0,0,,1,645,25.000",
        "2,toy,good,1330,1370,2.216667,0.066667,4,4,0,0,,3,1320,16.667",
        "3,house,good,2070,2100,3.450000,0.050000,3,3,0,0,,4,2072,-3.333",
      ],
      stderr: "3 good, 0 faulty, 0 unreadable, 0 missing\n"
        + "4 triggers, 1 unmatched, lag min -3.333 mean 12.778 max 25.000 ms\n",
    )
  })
}

test "a trigger at either end of a window counts, and one just outside it doesn't" with scenarios {
  with_tool(() => {
    plan = plan_of([3, 3, 1, 3])
    light = session([(1, "#.#"), (2, "#.#"), (3, "#"), (4, "#.#")], 600)
    line = pulsed(light.size, [(540, 3), (1189, 3), (2080, 3), (2671, 3)])
    expect decoded(plan, interleaved([light, line]), "--rate 600 --channels 2 --trigger 2")
      == printed(
        [
          timed_header,
          "1,face,good,660,690,1.100000,0.050000,3,3,0,0,,1,540,200.000",
          "2,toy,faulty,1310,1340,2.183333,0.050000,3,3,0,0,no_trigger,,,",
          "3,house,good,2040,2050,3.400000,0.016667,1,1,0,0,,3,2080,-66.667",
          "4,ball,faulty,2630,2660,4.383333,0.050000,3,3,0,0,no_trigger,,,",
        ],
        1,
        "2 good, 2 faulty, 0 unreadable, 0 missing\n"
          + "4 triggers, 2 unmatched, lag min -66.667 mean 66.667 max 200.000 ms\n",
      )
  })
}

test "a bounce counts once, a second pulse is a fault, and --invert spares the triggers"
    with scenarios {
  with_tool(() => {
    plan = plan_of([3, 3, 3])
    light = upside_down(session([(1, "#.#"), (2, "#.#"), (3, "#.#.#")], 600))
    var line = pulsed(light.size, [(0, 20), (640, 2), (646, 2), (1290, 2), (1297, 2)], 16_448)
    line[2020..2025].fill(16_191)
    file = interleaved([line, List.filled(light.size, 28_013), light])
    options = "--rate 600 --channels 3 --sensor 3 --invert --trigger 1 --trigger-level 16448"
    expect decoded(plan, file, options) == printed(
      [
        timed_header,
        "1,face,good,660,690,1.100000,0.050000,3,3,0,0,,1,640,33.333",
        "2,toy,faulty,1310,1340,2.183333,0.050000,3,3,0,0,many_triggers,,,",
        "3,house,faulty,2040,2090,3.400000,0.083333,5,3,0,0,wrong_frames no_trigger,,,",
      ],
      1,
      "1 good, 2 faulty, 0 unreadable, 0 missing\n"
        + "3 triggers, 2 unmatched, lag min 33.333 mean 33.333 max 33.333 ms\n",
    )
  })
}

test "a faulty picture has its lag, and an unreadable or missing one has none" with scenarios {
  with_tool(() => {
    plan = plan_of([3, 3, 5, 3])
    damaged = "#####.#.###.#.#.#...#...###.#.#...#.....#.#"
    trials: List<Text> = ["", face, damaged, "{marker(3)}#..#.#", "{marker(4)}#.#", dark(3)]
    light = readings_of(trials.join(dark(24)), 600)[..2999]
    line = pulsed(light.size, [(650, 3), (1318, 3), (2030, 3), (2687, 3)])
    file = riff([
      chunk("fmt ", plain_format(600, 2)),
      chunk_start("data", 0),
      interleaved([light, line]),
    ])
    expect decoded(plan, file, "--rate 600 --channels 2 --trigger 2") == printed(
      [
        timed_header,
        "1,face,good,660,690,1.100000,0.050000,3,3,0,0,,1,650,16.667",
        ",,unreadable,930,1360,1.550000,,,,,,,,,",
        "3,house,faulty,2060,2120,3.433333,0.100000,6,5,1,0,wrong_frames dropped_frames,3,2030,50.000",
        "4,ball,good,2700,2730,4.500000,0.050000,3,3,0,0,,4,2687,21.667",
        "2,toy,missing,,,,,,3,,,,,,",
      ],
      1,
      "2 good, 1 faulty, 1 unreadable, 1 missing\n"
        + "4 triggers, 1 unmatched, lag min 16.667 mean 19.167 max 21.667 ms\n",
    )
  })
}

test "any triggers give the model's report, however the recording arrives" (seed: u32)
    with scenarios {
  set_time_limit(120s)
  with_tool(() => {
    var rng = random.new(seed)
    rate = [480, 601, 1003, 2048, 3200][rng.below(5)]
    plan = plan_of(List.filled_by(4, _ => rng.between(1, 60)))
    recorded = samples_of(
      simulated(plan, "--rate {rate} {["", "--smudge 2", "--drop 3=0", "--rest 24"][rng.below(4)]}")
    )

    // A dim patch's onsets are noticed latest.
    dimming = [1, 40][rng.below(2)]
    light = recorded.first_items(rng.below(3 * recorded.size)).map(sample => sample / dimming)
    untimed = decoded(plan, bytes_of(light), "--rate {rate}")
    onsets = untimed.stdout.lines().filter_map(row => (try row.split(',').get(3)).to_int())
    line = random_line(light.size, onsets, rate, edit rng)
    (file, expected) = (wav_file(rate, [light, line]), model_result(untimed, line, rate, []))
    expect decoded(plan, file, "--trigger 2") == expected

    process = start_command("decode plan.csv - --trigger 2")
    for piece in file.chunks(rng.between(rate / 60, rate / 5)) {
      process.type_bytes(piece)
      _ = tasks.sleep(1ms)
    }

    process.close_input()
    expect process.wait_for_exit(1m) == expected.exit_code
    expect process.stdout() == expected.stdout
  })
}

test "the trigger needs a channel of its own, and a level that a sample can have" with scenarios {
  with_tool(() => {
    for options in ["1", "2 --sensor 2", "0", "3", "2 --trigger-level 32768"] {
      result = decoded(usual_plan, [], "--rate 1200 --channels 2 --trigger {options}")
      expect result.exit_code == 2 and result.stdout == "" and result.stderr != ""
    }

    for level in [-32_768, 32_767] {
      expect decoded(
        usual_plan,
        [],
        "--rate 1200 --channels 2 --trigger 2 --trigger-level {level}",
      ).exit_code == 1
    }
  })
}
