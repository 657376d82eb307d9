// Telling a header from raw samples, and refusing a recording for its header or its lack of one.
import server/scenarios { run_command }
import /src/helpers { chunk, chunk_start, plain_format, riff, wav_file }
import /src/main { decoded, refusal, simulated, usual_plan, with_tool }
import ./patch { pulsed, readings_of }

const unknown_header = "this isn't a RIFF WAV file, or its header is damaged"

test "a recording that can't be used is refused" with scenarios {
  with_tool(() => {
    expect run_command("decode plan.csv none.raw --rate 1200")
      == refusal("none.raw: no such file or folder")
    expect decoded(usual_plan, "RIFF....WAVEfmt ", "--rate 1200")
      == refusal("session: the WAV header is damaged: it ends before the samples begin")
    expect decoded(usual_plan, simulated(usual_plan, "--rate 1200"))
      == refusal("session: it has no WAV header, so it needs --rate")
  })
}

test "a WAV file is refused if it's of another kind, or doesn't fit the options" with scenarios {
  with_tool(() => {
    file = wav_file(600, [readings_of(".", 600), pulsed(10, [])])
    expect decoded(usual_plan, file, "--rate 600 --channels 2")
      == decoded(usual_plan, [], "--rate 1200")
    expect decoded(usual_plan, file, "--rate 1000")
      == refusal("session: --rate is 1000, but the header says 600")
    expect decoded(usual_plan, file, "--channels 1")
      == refusal("session: --channels is 1, but the header says 2")
    expect decoded(usual_plan, file, "--sensor 3")
      == refusal("there's no channel 3, as the recording has only 2")
    expect decoded(usual_plan, file, "--refresh 76")
      == refusal("the header's rate has to be at least 8 times --refresh")
    expect decoded(usual_plan, riff([chunk_start("JUNK", 0xffff_ffff), copy file[12..]]))
      == refusal("session: the WAV header is damaged: it ends before the samples begin")

    deep = riff([chunk("fmt ", plain_format(600, 1, bits: 24)), chunk("data", ".".repeat(60))])
    expect decoded(usual_plan, deep)
      == refusal("session: this WAV file's samples aren't 16-bit PCM")
    for container in ["RIFX", "RF64", "BW64"] {
      expect decoded(usual_plan, concat([container, file[4..]]))
        == refusal("session: only RIFF WAV files can be read, and not RIFX, RF64 or BW64")
    }
  })
}

test "a header with a damaged tag, or a Wave64 file's, is refused even with --rate" with scenarios {
  with_tool(() => {
    samples = simulated(usual_plan, "--rate 1800")
    file = riff([chunk("fmt ", plain_format(1800, 1)), chunk_start("data", 0), samples])
    wave64 = concat(["riff.", List.filled(19, u8(0)), "wave", List.filled(76, u8(0)), samples])
    expect decoded(usual_plan, file, "--rate 1800").exit_code == 0
    for bytes in [concat(["RIFG", file[4..]]), concat([file[..8], "WAVF", file[12..]]), wave64] {
      expect decoded(usual_plan, bytes, "--rate 1800") == refusal("session: {unknown_header}")
    }
  })
}

test "readings that happen to spell WAVE are raw, unless that's where a header has it"
    with scenarios {
  at = each(0..=12)
  with_tool(() => {
    var recording = simulated(usual_plan, "--rate 1200")
    as_raw = decoded(usual_plan, recording, "--rate 1200")
    recording[at..at + 4].copy_from("WAVE")
    expect decoded(usual_plan, recording, "--rate 1200")
      == if at == 8 { refusal("session: {unknown_header}") } else { as_raw }
  })
}

test "each kind of WAV header is refused, and so is either of its tags by itself" with scenarios {
  container = each("RIFF", "RIFX", "RF64", "BW64", "riff")
  with_tool(() => {
    tagged = "{container}....WAVE"
    expect decoded(usual_plan, tagged, "--rate 1200").exit_code == 2
    for at in [0, 1, 2, 3, 8, 9, 10, 11] {
      var recording = copy tagged.bytes
      recording[at] = 0
      expect decoded(usual_plan, recording, "--rate 1200") == refusal("session: {unknown_header}")
      recording[if at < 4 { at + 8 } else { at - 8 }] = 0
      expect decoded(usual_plan, recording, "--rate 1200") == decoded(usual_plan, [], "--rate 1200")
    }
  })
}
