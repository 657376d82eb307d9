// Choosing the sensor's channel, and inverting it.
import random
import server/scenarios
import /src/helpers { chunk, interleaved, plain_format, riff, samples_of }
import /src/main { decoded, header, plan_of, printed, refusal, simulated, usual_plan, with_tool }
import ./patch { pulsed, session, upside_down }

test "the report is that of the sensor's channel alone, either way up" (
  seed: u32,
  is_inverted: Bool,
) with scenarios {
  with_tool(() => {
    var rng = random.new(seed)
    alone = simulated(usual_plan, "--rate 1200 --smudge 1 --drop 2=3")
    var tracks = List.filled_by(rng.between(1, 7), _ => samples_of(rng.bytes(alone.size)))
    index = rng.below(tracks.size)
    tracks[index] = samples_of(alone).map(sample => if is_inverted { -sample } else { sample })
    options = "--channels {tracks.size} --sensor {index + 1}"
      + if is_inverted { " --invert" } else { "" }
    expect decoded(usual_plan, interleaved(tracks), "--rate 1200 {options}")
      == decoded(usual_plan, alone, "--rate 1200")
  })
}

test "a WAV file's other chunks and channels don't move an onset" with scenarios {
  with_tool(() => {
    plan = plan_of([5, 4])
    light = upside_down(session([(1, "#.#.#"), (2, "##.#")], 600))
    file = riff([
      chunk("fmt ", plain_format(600, 2)),
      chunk("JUNK", "odd"),
      chunk("data", interleaved([pulsed(light.size, [(300, 40), (900, 10)]), light])),
      chunk("JUNK", ".".repeat(120) + "^".repeat(140)),
    ])
    expect decoded(plan, file, "--sensor 2 --invert") == printed(
      [
        header,
        "1,face,good,660,710,1.100000,0.083333,5,5,0,0,",
        "2,toy,good,1330,1370,2.216667,0.066667,4,4,0,0,",
      ],
      stderr: "2 good, 0 faulty, 0 unreadable, 0 missing\n",
    )
  })
}

test "a channel that isn't there is refused" with scenarios {
  with_tool(() => {
    expect decoded(usual_plan, [], "--rate 1200 --sensor 2")
      == refusal("there's no channel 2, as the recording has only 1")
    for options in ["--sensor 0", "--channels 0", "--channels 65536", "--channels 3 --sensor 4"] {
      result = decoded(usual_plan, [], "--rate 1200 {options}")
      expect result.exit_code == 2 and result.stdout == ""
    }

    expect decoded(
      usual_plan,
      List.filled(4 * 65_535, u8(0)),
      "--rate 1200 --channels 65535 --sensor 65535",
    ) == decoded(usual_plan, [], "--rate 1200")
  })
}
