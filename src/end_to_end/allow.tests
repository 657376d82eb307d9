// Allowing faults, with `--allow`.
import random
import server/scenarios
import /src/helpers { bytes_of, interleaved, wav_file }
import /src/ledger { Fault }
import /src/main { decoded, header, plan_of, printed, refusal, timed_header, with_tool }
import ./model { model_result, random_line }
import ./patch { blink_height, dark, dark_reading, marker, pulsed, readings_of, session }

test "a picture whose fault is allowed is good, and still lists it" with scenarios {
  with_tool(() => {
    plan = plan_of([4, 5, 6])
    light = session([(3, "##.#.#"), (1, "##.#"), (2, "#.#.#")], 600)
    expect decoded(plan, bytes_of(light), "--rate 600 --allow out_of_order") == printed(
      [
        header,
        "3,house,good,700,760,1.166667,0.100000,6,6,0,0,",
        "1,face,good,1420,1460,2.366667,0.066667,4,4,0,0,out_of_order",
        "2,toy,good,2080,2130,3.466667,0.083333,5,5,0,0,",
      ],
      stderr: "3 good, 0 faulty, 0 unreadable, 0 missing\n",
    )
  })
}

test "several faults can be allowed, even twice, or if they never come up" with scenarios {
  with_tool(() => {
    plan = plan_of([4, 5])
    options = "--allow repeated --allow no_trigger --allow out_of_order --allow repeated"
    light = session([(2, "#.#.#"), (1, "##.#"), (2, "#.#.#")], 600)
    expect decoded(plan, bytes_of(light), "--rate 600 {options}") == printed(
      [
        header,
        "2,toy,good,620,670,1.033333,0.083333,5,5,0,0,",
        "1,face,good,1330,1370,2.216667,0.066667,4,4,0,0,out_of_order",
        "2,toy,good,1990,2040,3.316667,0.083333,5,5,0,0,repeated",
      ],
      stderr: "3 good, 0 faulty, 0 unreadable, 0 missing\n",
    )
  })
}

test "a picture with any other fault stays faulty, and lists them all" with scenarios {
  with_tool(() => {
    plan = plan_of([4, 5, 6])
    light = session([(3, "##.#.#"), (2, "#.#.#"), (1, "##..#"), (1, "##.#")], 600)
    expect decoded(plan, bytes_of(light), "--rate 600 --allow out_of_order") == printed(
      [
        header,
        "3,house,good,700,760,1.166667,0.100000,6,6,0,0,",
        "2,toy,good,1380,1430,2.300000,0.083333,5,5,0,0,out_of_order",
        "1,face,faulty,2090,2140,3.483333,0.083333,5,4,1,0,out_of_order wrong_frames dropped_frames",
        "1,face,faulty,2800,2840,4.666667,0.066667,4,4,0,0,repeated",
      ],
      1,
      "2 good, 2 faulty, 0 unreadable, 0 missing\n",
    )
  })
}

test "an allowed repeat doesn't make up for a missing trial" with scenarios {
  with_tool(() => {
    plan = plan_of([4, 5])
    light = session([(1, "##.#"), (1, "##.#")], 600)
    expect decoded(plan, bytes_of(light), "--rate 600 --allow repeated") == printed(
      [
        header,
        "1,face,good,660,700,1.100000,0.066667,4,4,0,0,",
        "1,face,good,1360,1400,2.266667,0.066667,4,4,0,0,repeated",
        "2,toy,missing,,,,,,5,,,",
      ],
      1,
      "2 good, 0 faulty, 0 unreadable, 1 missing\n",
    )
  })
}

test "a picture without the plan's count of frames is faulty, whatever is allowed" with scenarios {
  with_tool(() => {
    plan = plan_of([4, 5])
    everything = Fault.all.map(fault => "--allow {fault.name}").join(" ")
    light = session([(1, "#.#"), (2, "#...#"), (3, "#.#")], 600)
    expect decoded(plan, bytes_of(light), "--rate 600 {everything}") == printed(
      [
        header,
        "1,face,faulty,660,690,1.100000,0.050000,3,4,0,0,wrong_frames",
        "2,toy,good,1310,1360,2.183333,0.083333,5,5,2,0,dropped_frames",
        "3,,faulty,2060,2090,3.433333,0.050000,3,,,0,unplanned",
      ],
      1,
      "1 good, 2 faulty, 0 unreadable, 0 missing\n",
    )
  })
}

const with_triggers = "--rate 600 --channels 2 --trigger 2"

test "the summary has the lags of the rows whose faults are allowed" with scenarios {
  with_tool(() => {
    plan = plan_of([4, 5, 6])
    light = session([(1, "##.#"), (1, "##.#"), (3, "##.#.#"), (2, "#.#.#")], 600)
    file = interleaved([light, pulsed(light.size, [(654, 3), (1345, 3), (2720, 3)])])
    expect decoded(plan, file, "{with_triggers} --allow repeated --allow no_trigger") == printed(
      [
        timed_header,
        "1,face,good,660,700,1.100000,0.066667,4,4,0,0,,1,654,10.000",
        "1,face,good,1360,1400,2.266667,0.066667,4,4,0,0,repeated,2,1345,25.000",
        "3,house,good,2100,2160,3.500000,0.100000,6,6,0,0,no_trigger,,,",
        "2,toy,faulty,2780,2830,4.633333,0.083333,5,5,0,0,out_of_order,3,2720,100.000",
      ],
      1,
      "3 good, 1 faulty, 0 unreadable, 0 missing\n"
        + "3 triggers, 0 unmatched, lag min 10.000 mean 17.500 max 25.000 ms\n",
    )
  })
}

test "the summary has no lags if no good row has one" with scenarios {
  with_tool(() => {
    plan = plan_of([4])
    light = session([(1, "##.#")], 600)
    file = interleaved([light, pulsed(light.size, [(620, 3), (645, 3)])])
    expect decoded(plan, file, "{with_triggers} --allow many_triggers") == printed(
      [timed_header, "1,face,good,660,700,1.100000,0.066667,4,4,0,0,many_triggers,,,"],
      stderr: "1 good, 0 faulty, 0 unreadable, 0 missing\n2 triggers, 2 unmatched\n",
    )
  })
}

test "any allowed faults give the model's report, for any order of trials" (seed: u32)
    with scenarios {
  with_tool(() => {
    var rng = random.new(seed), light = readings_of(dark(24), 1200)
    plan = plan_of([5, 5, 5])
    for _ in 0..6 {
      light.extend(readings_of(marker(rng.between(1, 4)), 1200))
      onset = light.size
      picture = ["#.#.#", "#.#.#", "#...#", "#.#", "#.#..{"#".repeat(30)}"][rng.below(5)]
      light.extend(readings_of(picture + dark([4, 24, 24][rng.below(3)]), 1200))

      // A flash can make an edge or a count unclear, or be a glitch.
      flash = onset + rng.between(-10, 110)
      if rng.below(2) == 0 {
        light[flash..flash + rng.between(4, 10)].fill(dark_reading + blink_height)
      }
    }

    untimed = decoded(plan, bytes_of(light), "--rate 1200")
    onsets = untimed.stdout.lines().filter_map(row => (try row.split(',').get(3)).to_int())
    line = random_line(light.size, onsets, 1200, edit rng)
    allowed = List.filled_by(rng.below(30), _ => "{Fault.all[rng.below(Fault.all.size)].name}")
    options = allowed.map(name => "--allow {name}").join(" ")
    expect decoded(plan, wav_file(1200, [light, line]), "--rate 1200 --trigger 2 {options}")
      == model_result(untimed, line, 1200, allowed)
  })
}

test "only a fault's name can be allowed" with scenarios {
  name = each(
    "missing",
    "unreadable",
    "faulty",
    "shuffled",
    "Repeated",
    "out-of-order",
    "repeated,glitch",
    "0",
    "",
  )
  with_tool(() => {
    plan = plan_of([4])
    light = session([(1, "##.#")], 600)
    expect decoded(plan, bytes_of(light), "--rate 600 --allow={name}") == refusal(
      "--allow has to be one of unplanned, repeated, out_of_order, wrong_frames, dropped_frames, "
        + "unclear_frames, unclear_edge, glitch, stuck_light, cut_off, no_trigger, many_triggers "
        + "(see --help)"
    )
  })
}
