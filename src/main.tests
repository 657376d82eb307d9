// These tests run the real main on a simulated machine.
import random
import system { Stdin, Stdout }
import tasks
import server/scenarios { CommandResult, becomes_true, run_command, start_command, write_file }
import ./lighting { faded_up, hummed, lit }
import ./pipes { Pipes }
import ./helpers {
  bytes_of, chunk, chunk_start, interleaved, plain_format, riff, samples_of, wav_file,
}

const usual_plan = "trial,frames,picture\n1,6,face\n2,5,\"toy, red\"\n3,12,house\n"

fn with_tool(scene: fn()) {
  scenarios.run(main, autostart: false, files: [("plan.csv", usual_plan)], scene)
}

// Returns a plan of trials from 1 on, whose pictures have these counts of frames.
fn plan_of(frames: [Int]) -> Text {
  var text = "trial,frames,picture\n"
  for at, count in frames {
    text.add("{at + 1},{count},{["face", "toy", "house", "ball"][at]}\n")
  }

  text
}

// Returns the recording that `simulate` makes of this plan, which it leaves in plan.csv.
fn simulated(plan: Str, options: Str) -> List<u8> {
  write_file("plan.csv", plan)
  process = start_command("simulate plan.csv {options}")
  expect process.wait_for_exit(1m) == 0
  process.stdout_bytes()
}

// Returns what `decode` answers by this plan, which it leaves in plan.csv. The answer has to be the
// same from a pipe as from a file, which is named session.
fn decoded(plan: Str, recording: [u8], options: Str = "") -> CommandResult {
  write_file("plan.csv", plan)
  write_file("session", recording)
  result = run_command("decode plan.csv session {options}")
  expect run_command("decode plan.csv - {options}", input: recording)
    == CommandResult { ..result, stderr: result.stderr.replace("session:", "-:") }
  result
}

fn rows_of(report: CommandResult) -> List<Text> { report.stdout.lines()[1..].map(row => "{row}") }

fn printed(lines: [Str], exit_code: Int = 0, stderr: Str = "") -> CommandResult {
  CommandResult { exit_code, stdout: lines.join("\n") + "\n", stderr }
}

fn refusal(message: Str) -> CommandResult {
  CommandResult { exit_code: 2, stderr: "flashmark: {message}\n" }
}

test "pattern prints each trial's frames" with scenarios {
  with_tool(() => {
    expect run_command("pattern plan.csv") == printed([
      "trial,marker,picture",
      "1,#####.#.#.#.#.#.###...#...###.#...###.....,##.#.#",
      "2,#####.#.#.#.#.#...#...###.#.#...#.....,#.#.#",
      "3,#####.#.#.#.#.#...###...###...#...###.###.....,##.#.#.#.#.#",
    ])
  })
}

test "pattern reads a spreadsheet's plan, with the lowest and the highest numbers" with scenarios {
  with_tool(() => {
    rows = [
      "picture,trial,frames,age",
      `"face, upright",4095,1,6`,
      "toy,0,2,6",
      "house,964,6,6",
      "",
    ]
    write_file("plan.csv", rows.join("\r\n"))
    expect run_command("pattern plan.csv") == printed([
      "trial,marker,picture",
      "4095,#####...###...###...###...###...###...###...#.###...#...#.....,#",
      "0,#####.#.#.#.#.#.#...#.###...###.#.....,##",
      "964,#####.#...###...###.#.###.#.#...###.#.###.....,##.#.#",
    ])
  })
}

test "decode gives no report for a plan that has a trial twice" with scenarios {
  with_tool(() => {
    plan = "trial,frames,picture\n1,3,face\n1,4,toy\n"
    readings = readings_of("{dark(4)}{face}{dark(24)}", 600)
    expect decoded(plan, bytes_of(readings), "--rate 600")
      == refusal("plan.csv: trial 1 is planned twice")
  })
}

test "a plan that can't be used is refused, with the reason" with scenarios {
  with_tool(() => {
    expect run_command("pattern none.csv") == refusal("none.csv: no such file or folder")
    write_file("twice.csv", "{usual_plan}2,9,again\n")
    expect run_command("pattern twice.csv") == refusal("twice.csv: trial 2 is planned twice")
    write_file("large.csv", "{usual_plan}4096,9,late\n")
    expect run_command("pattern large.csv")
      == refusal("large.csv: trial: must be 0 to 4095, on line 5")
  })
}

test "simulate writes two bytes for each sample of each frame" with scenarios {
  with_tool(() => {
    frames = 4 * 60 + (42 + 6) + (38 + 5) + (46 + 12)
    expect simulated(usual_plan, "--rate 1200").size == frames * 20 * 2
    expect simulated(usual_plan, "--rate 1200 --drop 1=0 --drop 3=11 --skip 2=2").size
      == (frames + 1) * 20 * 2
  })
}

test "simulate refuses what it couldn't show" with scenarios {
  with_tool(() => {
    expect run_command("simulate plan.csv --rate 1200 --drop 1=6")
      == refusal("trial 1 has no frame 6")
    expect run_command("simulate plan.csv --rate 400")
      == refusal("--rate has to be at least 8 times --refresh")
    expect run_command("simulate plan.csv --rate 1200 --rest 23").exit_code == 2
    expect run_command("simulate plan.csv --rate 1200", has_terminal: true).exit_code == 2
  })
}

test "simulate --lag adds a channel that pulses for a frame before each onset" with scenarios {
  (rate, lag, lag_samples) = each(
    (1200, "0s", 0),
    (1200, "25ms", 30),
    (1200, "200ms", 240),
    (1000, "2499us", 2),
    (1000, "2500us", 3),
  )
  with_tool(() => {
    mishaps = "--smudge 1 --drop 2=3 --skip 3=0"
    light = samples_of(simulated(usual_plan, "--rate {rate} {mishaps}"))
    var line = List.filled(light.size, 0)
    for frame in [102, 206, 318] {
      start = (frame * rate).ceil_div(60) - lag_samples
      line[start..start + rate.ceil_div(60)].fill(20_000)
    }

    expect simulated(usual_plan, "--rate {rate} {mishaps} --lag {lag}")
      == interleaved([light, line])
  })
}

test "simulate refuses a lag below 0 or over 12 frames" with scenarios {
  with_tool(() => {
    expect run_command("simulate plan.csv --rate 1200 --lag -1us")
      == refusal("--lag has to be a length of time, such as 250ms, 30s or 1h30m (see --help)")
    for lag in ["200001us", "200201us --refresh 59.94", "1000000h"] {
      expect run_command("simulate plan.csv --rate 1200 --lag {lag}")
        == refusal("--lag has to be from 0 to 12 frames")
    }

    expect not simulated(usual_plan, "--rate 1200 --lag 200200us --refresh 59.94").is_empty()
  })
}

const header = "trial,picture,status,onset_sample,end_sample,onset_s,duration_s,frames,"
  + "planned_frames,dropped,dropped_before,faults"

// The pictures begin in frames 102, 206 and 317, and a frame has 20 samples.
const good_face = "1,face,good,2040,2160,1.700000,0.100000,6,6,0,0,"
const good_toy = `2,"toy, red",good,4120,4220,3.433333,0.083333,5,5,0,0,`
const good_house = "3,house,good,6340,6580,5.283333,0.200000,12,12,0,0,"

test "a faultless session is all good, from a file or a pipe" with scenarios {
  with_tool(() => {
    expected = printed(
      [header, good_face, good_toy, good_house],
      stderr: "3 good, 0 faulty, 0 unreadable, 0 missing\n",
    )
    recording = simulated(usual_plan, "--rate 1200")
    expect decoded(usual_plan, recording, "--rate 1200") == expected
  })
}

test "frames are counted by --refresh, and seconds by --rate" with scenarios {
  with_tool(() => {
    recording = simulated(usual_plan, "--rate 1200 --refresh 120 --flicker 0")
    result = decoded(usual_plan, recording, "--rate 1200 --refresh 119")
    expect result.exit_code == 0
    expect result.stdout.lines()[1] == "1,face,good,1020,1080,0.850000,0.050000,6,6,0,0,"
  })
}

test "a dropped frame faults its trial, and makes the later ones a frame late" with scenarios {
  with_tool(() => {
    recording = simulated(usual_plan, "--rate 1200 --drop 2=3")
    expect decoded(usual_plan, recording, "--rate 1200") == printed(
      [
        header,
        good_face,
        `2,"toy, red",faulty,4120,4240,3.433333,0.100000,6,5,1,0,wrong_frames dropped_frames`,
        "3,house,good,6360,6600,5.300000,0.200000,12,12,0,0,",
      ],
      1,
      "2 good, 1 faulty, 0 unreadable, 0 missing\n",
    )
  })
}

test "a dropped frame that deep flicker hides from the count still faults its trial"
    with scenarios {
  with_tool(() => {
    plan = "trial,frames,picture\n5,2,face\n"
    screen = "--flicker 100 --flicker-hz 157 --response 4ms"
    recording = simulated(plan, "--rate 1000 {screen} --drop 5=1")
    expect decoded(plan, recording, "--rate 1000").stderr
      == "0 good, 1 faulty, 0 unreadable, 0 missing\n"
  })
}

test "a dropped frame isn't hidden by flicker that's nearly at the sample rate" with scenarios {
  with_tool(() => {
    plan = "trial,frames,picture\n964,12,face\n"
    screen = "--flicker 40 --flicker-hz 1000 --response 4ms --rest 114"
    recording = simulated(plan, "--rate 1024 {screen} --drop 964=0")
    expect rows_of(decoded(plan, recording, "--rate 1024"))
      == ["964,face,faulty,2740,2954,2.675781,0.208984,12,12,0,1,unclear_frames"]
  })
}

test "frames that are dropped in a marker, after its lead-in, are counted and are no fault"
    with scenarios {
  with_tool(() => {
    plan = "trial,frames,picture\n7,6,\"toy, red\"\n"
    stretched = "######.#..#.#.#.###...###.###.###.#.###......."
    readings = readings_of("{dark(4)}{stretched}##.#.#{dark(24)}", 600)
    expect decoded(plan, bytes_of(readings), "--rate 1200 --refresh 120") == printed(
      [header, `7,"toy, red",good,500,560,0.416667,0.050000,6,6,0,3,`],
      stderr: "1 good, 0 faulty, 0 unreadable, 0 missing\n",
    )
  })
}

test "an unreadable marker leaves the later trials as they were" with scenarios {
  with_tool(() => {
    recording = simulated(usual_plan, "--rate 1200 --smudge 2")
    expect decoded(usual_plan, recording, "--rate 1200") == printed(
      [
        header,
        good_face,
        ",,unreadable,3360,4220,2.800000,,,,,,",
        good_house,
        `2,"toy, red",missing,,,,,,5,,,`,
      ],
      1,
      "2 good, 0 faulty, 1 unreadable, 1 missing\n",
    )
  })
}

test "each kind of bad row is enough by itself to exit with 1" with scenarios {
  with_tool(() => {
    recording = simulated(usual_plan, "--rate 1200")
    good = [header, good_face, good_toy, good_house]
    var flashed = samples_of(recording)
    flashed[200..300].fill(20_000)
    unreadable = decoded(usual_plan, bytes_of(flashed), "--rate 1200")
    expect unreadable.exit_code == 1
    expect unreadable.stderr == "3 good, 0 faulty, 1 unreadable, 0 missing\n"

    expect decoded("{usual_plan}4,9,ball\n", recording, "--rate 1200") == printed(
      good + ["4,ball,missing,,,,,,9,,,"],
      1,
      "3 good, 0 faulty, 0 unreadable, 1 missing\n",
    )

    unplanned = decoded(plan_of([]), recording, "--rate 1200")
    expect unplanned.exit_code == 1
    expect unplanned.stderr == "0 good, 3 faulty, 0 unreadable, 0 missing\n"
  })
}

test "noise is left out beside a marker, and else reported until --min-step is above it"
    with scenarios {
  with_tool(() => {
    quiet = decoded(usual_plan, simulated(usual_plan, "--rate 1200"), "--rate 1200")
    recording = simulated(usual_plan, "--rate 1200 --noise 1000")
    expect decoded(usual_plan, recording, "--rate 1200") == quiet
    expect decoded(usual_plan, recording, "--rate 1200 --min-step 2000") == quiet

    first_rest = recording[..2 * 1200]
    expect decoded(usual_plan, first_rest, "--rate 1200").stderr
      == "0 good, 0 faulty, 1 unreadable, 3 missing\n"
    expect decoded(usual_plan, first_rest, "--rate 1200 --min-step 2000")
      == decoded(usual_plan, [], "--rate 1200")
  })
}

// The room gets brighter by a sixtieth of a blink, 17 frames before trial 2's marker.
test "a little more light in the room doesn't cost the next marker" with scenarios {
  with_tool(() => {
    clean = samples_of(simulated(usual_plan, "--rate 1200"))
    expect decoded(usual_plan, bytes_of(lit(clean, 3020, clean.size, 320)), "--rate 1200").stderr
      == "3 good, 0 faulty, 0 unreadable, 0 missing\n"
  })
}

// The same, 12 frames before it.
test "a little more light in the room isn't taken for dropped frames" with scenarios {
  with_tool(() => {
    clean = samples_of(simulated(usual_plan, "--rate 1200"))
    expect decoded(usual_plan, bytes_of(lit(clean, 3120, clean.size, 320)), "--rate 1200").stdout
        .lines()[2]
      == good_toy
  })
}

// A marker and its picture, frame by frame, for each trial of `plan_of([3, 4, 5])`.
const face = "#####.#.#.#.#.#.###...#...###.#...###.....#.#"
const toy = "#####.#.#.#.#.#...#...###.#.#...#.....##.#"
const house = "#####.#.#.#.#.#...###...###...#...###.###.....#.#.#"
const damaged_toy = "#####.#...#.#.#.#...#...###.#.#...#.....##.#"

const dark_reading = 11_822
const blink_height = 12_336

fn dark(frames: Size) -> Text { ".".repeat(frames) }

// Returns what a perfect sensor reads of these frames.
fn readings_of(frames: Str, rate: Int, height: Int = blink_height) -> List<Int> {
  frames.bytes.flat_map(frame => {
    List.filled(rate / 60, dark_reading + if frame == '#' { height } else { 0 })
  })
}

test "a flash just before an onset, or just after an end, faults its trial" with scenarios {
  (flash, row) = each(
    (914, "1,face,faulty,914,980,0.761667,0.055000,3,3,0,0,unclear_edge"),
    (982, "1,face,faulty,920,986,0.766667,0.055000,3,3,0,0,unclear_edge"),
  )
  with_tool(() => {
    clean = readings_of("{dark(4)}{face}{dark(24)}", 1200)
    readings = lit(clean, flash, flash + 4, blink_height)
    expect decoded(plan_of([3]), bytes_of(readings), "--rate 1200")
      == printed([header, row], 1, "0 good, 1 faulty, 0 unreadable, 0 missing\n")
  })
}

test "a flash faults only the picture whose onset or end it's beside" with scenarios {
  (flash, faults) = each(
    (194, ["", ""]),  // In the first marker.
    (954, ["", ""]),  // In the first picture.
    (982, ["unclear_edge", ""]),
    (1934, ["", "unclear_edge"]),
  )
  with_tool(() => {
    clean = readings_of("{dark(4)}{face}{dark(10)}{toy}{dark(24)}", 1200)
    readings = lit(clean, flash, flash + 4, blink_height)
    rows = decoded(plan_of([3, 4]), bytes_of(readings), "--rate 1200").stdout
    expect rows.lines()[1..].map(row => row.cut_last(',').1 else "?") == faults
  })
}

fn quartered(readings: [Int]) -> List<Int> { readings.map(reading => reading / 4) }

test "a flash that stops as the last frame is held doesn't hide that drop" with scenarios {
  with_tool(() => {
    plan = plan_of([30])
    clean = samples_of(simulated(plan, "--rate 6000 --drop 1=29"))
    expect rows_of(decoded(plan, bytes_of(lit(clean, 12_900, 13_200, 9000)), "--rate 6000"))
      == ["1,face,faulty,10200,13215,1.700000,0.502500,30,30,0,0,unclear_edge"]
  })
}

test "a flash on the marker's last blink doesn't hide a drop of the first frame" with scenarios {
  with_tool(() => {
    plan = plan_of([30])
    readings = quartered(samples_of(simulated(plan, "--rate 6000 --drop 1=0 --response 4ms")))
    counts = "31,30,1,0,wrong_frames dropped_frames"
    expect rows_of(decoded(plan, bytes_of(readings), "--rate 6000"))
      == ["1,face,faulty,10223,13310,1.703833,0.514500,{counts}"]
    expect rows_of(decoded(plan, bytes_of(lit(readings, 9660, 9710, 4000)), "--rate 6000"))
      == ["1,face,faulty,10225,13310,1.704167,0.514167,{counts}"]
  })
}

test "a flash on the marker's last blink doesn't move the onset" with scenarios {
  with_tool(() => {
    plan = "trial,frames,picture\n2,30,face\n"
    clean = samples_of(simulated(plan, "--rate 6000"))
    expect rows_of(decoded(plan, bytes_of(lit(clean, 9200, 9300, 12_000)), "--rate 6000"))
      == ["2,face,good,9800,12800,1.633333,0.500000,30,30,0,0,"]
  })
}

test "a flash on the marker's last blink doesn't move a short picture's onset" with scenarios {
  with_tool(() => {
    plan = "trial,frames,picture\n2,9,face\n"
    frames = "{dark(24)}{marker(2)}#.#.#.#.#{dark(24)}"
    readings = List.filled_by(50 * frames.size, at => {
      (low, high) = if at % 15 < 8 { (2048, 14_336) } else { (1407, 10_035) }
      if frames[at / 50] == '#' { high } else { low }
    })

    expect rows_of(decoded(plan, bytes_of(lit(readings, 2800, 2850, 8192)), "--rate 3000"))
      == ["2,face,good,3100,3550,1.033333,0.150000,9,9,0,0,"]
  })
}

test "a flash in the marker doesn't excuse a second one beside the onset or the end"
    with scenarios {
  with_tool(() => {
    plan = plan_of([30])
    steady = samples_of(simulated(plan, "--rate 6000 --flicker 0"))
    flashed = lit(steady, 6565, 6590, 14_000)
    expect rows_of(decoded(plan, bytes_of(flashed), "--rate 6000"))
      == ["1,face,good,10200,13200,1.700000,0.500000,30,30,0,0,"]
    expect rows_of(decoded(plan, bytes_of(lit(flashed, 10_165, 10_190, 14_000)), "--rate 6000"))
      == ["1,face,faulty,10165,13200,1.694167,0.505833,30,30,0,0,unclear_edge"]
    expect rows_of(decoded(plan, bytes_of(lit(flashed, 13_210, 13_235, 14_000)), "--rate 6000"))
      == ["1,face,faulty,10200,13235,1.700000,0.505833,30,30,0,0,unclear_edge"]
  })
}

test "a flash in the marker doesn't excuse a second one beside a short picture" with scenarios {
  with_tool(() => {
    plan = plan_of([9])
    clean = readings_of("{dark(24)}{marker(1)}#.#.#.#.#{dark(24)}", 3000)
    once = lit(clean, 1483, 1495, 10_240)
    expect rows_of(decoded(plan, bytes_of(once), "--rate 3000"))
      == ["1,face,good,3300,3750,1.100000,0.150000,9,9,0,0,"]
    expect rows_of(decoded(plan, bytes_of(lit(once, 3283, 3295, 10_240)), "--rate 3000"))
      == ["1,face,faulty,3283,3750,1.094333,0.155667,9,9,0,0,unclear_edge"]
    expect rows_of(decoded(plan, bytes_of(lit(once, 3755, 3767, 10_240)), "--rate 3000"))
      == ["1,face,faulty,3300,3767,1.100000,0.155667,9,9,0,0,unclear_edge"]
  })
}

test "room light that rises gently, or comes on before a marker, doesn't lose its trial"
    with scenarios {
  with_tool(() => {
    plan = plan_of([30])
    clean = samples_of(simulated(plan, "--rate 6000"))
    for readings in [
      faded_up(clean, 2100, 6000, 4000),
      lit(quartered(clean), 4500, clean.size, 3800),
    ] {
      expect rows_of(decoded(plan, bytes_of(readings), "--rate 6000"))
          .filter(row => not row.starts_with(",,unreadable,"))
        == ["1,face,good,10200,13200,1.700000,0.500000,30,30,0,0,"]
    }
  })
}

test "faint room light that rises before a marker gets no row" with scenarios {
  with_tool(() => {
    plan = plan_of([9, 10])
    frames = "{dark(60)}{marker(1)}#.#.#.#.#{dark(60)}{marker(2)}##.#.#.#.#{dark(60)}"
    clean = readings_of(frames, 600, 20_480).map(reading => reading - dark_reading + 2048)
    expect rows_of(decoded(plan, bytes_of(faded_up(clean, 1330, 600, 4096)), "--rate 600")) == [
      "1,face,good,1020,1110,1.700000,0.150000,9,9,0,0,",
      "2,toy,good,2090,2190,3.483333,0.166667,10,10,0,0,",
    ]
  })
}

test "flicker that goes fully dark isn't taken for a flash" with scenarios {
  with_tool(() => {
    var readings = readings_of("{dark(4)}{face}{dark(24)}", 1200)
    for at in 2..readings.size by 5 { readings[at] = dark_reading }
    expect decoded(plan_of([3]), bytes_of(readings), "--rate 1200") == printed(
      [header, "1,face,good,920,980,0.766667,0.050000,3,3,0,0,"],
      stderr: "1 good, 0 faulty, 0 unreadable, 0 missing\n",
    )
  })
}

test "a glint in a rest faults the picture before it, and spares the next trial" with scenarios {
  with_tool(() => {
    readings = readings_of("{dark(4)}{face}{dark(10)}##{dark(12)}{toy}{dark(24)}", 480)
    expect decoded(plan_of([3, 4]), bytes_of(readings), "--rate 480") == printed(
      [
        header,
        "1,face,faulty,368,488,0.766667,0.250000,15,3,10,0,wrong_frames dropped_frames",
        "2,toy,good,888,920,1.850000,0.066667,4,4,0,0,",
      ],
      1,
      "1 good, 1 faulty, 0 unreadable, 0 missing\n",
    )
  })
}

test "a short rest spoils neither trial" with scenarios {
  with_tool(() => {
    readings = readings_of("{dark(4)}{face}{dark(10)}{toy}{dark(24)}", 480)
    expect decoded(plan_of([3, 4]), bytes_of(readings), "--rate 480") == printed(
      [
        header,
        "1,face,good,368,392,0.766667,0.050000,3,3,0,0,",
        "2,toy,good,776,808,1.616667,0.066667,4,4,0,0,",
      ],
      stderr: "2 good, 0 faulty, 0 unreadable, 0 missing\n",
    )
  })
}

test "a dim marker that begins just as a silence is declared is still read" with scenarios {
  with_tool(() => {
    readings = readings_of("{dark(4)}{face}{dark(19)}", 480, 300)
      + List.filled(5, dark_reading)
      + readings_of("{toy}{dark(24)}", 480, 300)
    expect decoded(plan_of([3, 4]), bytes_of(readings), "--rate 480").stderr
      == "2 good, 0 faulty, 0 unreadable, 0 missing\n"
  })
}

test "a picture is cut off by a marker within 5 frames, and runs on through a damaged one"
    with scenarios {
  with_tool(() => {
    hurried = readings_of("{dark(4)}{face}{dark(4)}{toy}{dark(24)}", 480)
    expect decoded(plan_of([3, 4]), bytes_of(hurried), "--rate 480").stdout.lines()[1..] == [
      "1,face,faulty,368,,0.766667,,3,3,0,0,cut_off",
      "2,toy,good,728,760,1.516667,0.066667,4,4,0,0,",
    ]

    damaged = readings_of("{dark(4)}{face}{dark(10)}{damaged_toy}{dark(24)}", 480)
    expect decoded(plan_of([3, 4]), bytes_of(damaged), "--rate 480").stdout.lines()[1..] == [
      "1,face,faulty,368,824,0.766667,0.950000,57,3,28,0,wrong_frames dropped_frames",
      "2,toy,missing,,,,,,4,,,",
    ]
  })
}

test "a picture has its end after a rest of 5 frames, unless the recording stops there"
    with scenarios {
  with_tool(() => {
    readings = readings_of("{dark(4)}{face}{dark(4)}{toy}{dark(5)}{house}{dark(10)}", 600)
    expect decoded(plan_of([3, 4, 5]), bytes_of(readings), "--rate 600") == printed(
      [
        header,
        "1,face,faulty,460,,0.766667,,3,3,0,0,cut_off",
        "2,toy,good,910,950,1.516667,0.066667,4,4,0,0,",
        "3,house,faulty,1460,,2.433333,,5,5,0,0,cut_off",
      ],
      1,
      "1 good, 2 faulty, 0 unreadable, 0 missing\n",
    )
  })
}

test "a patch that stays light leaves its picture with no end, and spares the next trial"
    with scenarios {
  with_tool(() => {
    readings = readings_of("{dark(4)}{face}{"#".repeat(40)}{dark(24)}{toy}{dark(24)}", 600)
    expect decoded(plan_of([3, 4]), bytes_of(readings), "--rate 600") == printed(
      [
        header,
        "1,face,faulty,460,,0.766667,,2,3,0,0,wrong_frames stuck_light",
        "2,toy,good,1510,1550,2.516667,0.066667,4,4,0,0,",
      ],
      1,
      "1 good, 1 faulty, 0 unreadable, 0 missing\n",
    )
  })
}

test "a trial that blinks by less than --min-step is missing" with scenarios {
  with_tool(() => {
    plan = plan_of([3, 4])
    readings =
      readings_of("{dark(4)}{face}{dark(24)}", 600, 1028) + readings_of("{toy}{dark(24)}", 600)
    expect decoded(plan, bytes_of(readings), "--rate 600 --min-step 2000") == printed(
      [header, "2,toy,good,1110,1150,1.850000,0.066667,4,4,0,0,", "1,face,missing,,,,,,3,,,"],
      1,
      "1 good, 0 faulty, 0 unreadable, 1 missing\n",
    )
  })
}

test "faint hum doesn't fail a faultless session" with scenarios {
  with_tool(() => {
    clean = readings_of("{dark(30)}{face}{dark(40)}{toy}{dark(40)}", 600)
    readings = hummed(clean, 0, clean.size, 514, rate: 600)
    expect decoded(plan_of([3, 4]), bytes_of(readings), "--rate 600") == printed(
      [
        header,
        "1,face,good,720,750,1.200000,0.050000,3,3,0,0,",
        "2,toy,good,1530,1570,2.550000,0.066667,4,4,0,0,",
      ],
      stderr: "2 good, 0 faulty, 0 unreadable, 0 missing\n",
    )
  })
}

test "faint blinks get no row, but a damaged marker and a dim trial do" with scenarios {
  with_tool(() => {
    readings = readings_of("{dark(4)}{face}{dark(24)}", 480)
      + readings_of("##..##{dark(24)}", 480, blink_height / 8)
      + readings_of("{damaged_toy}{dark(24)}", 480)
      + readings_of("{house}{dark(24)}", 480, blink_height / 8)
    expect decoded(plan_of([3, 4, 5]), bytes_of(readings), "--rate 480") == printed(
      [
        header,
        "1,face,good,368,392,0.766667,0.050000,3,3,0,0,",
        ",,unreadable,824,1176,1.716667,,,,,,",
        "3,house,good,1736,1776,3.616667,0.083333,5,5,0,0,",
        "2,toy,missing,,,,,,4,,,",
      ],
      1,
      "2 good, 0 faulty, 1 unreadable, 1 missing\n",
    )
  })
}

test "a recording that stops early still gets its report" with scenarios {
  with_tool(() => {
    recording = simulated(usual_plan, "--rate 1200")
    expect decoded(usual_plan, recording[..2 * 4200], "--rate 1200") == printed(
      [
        header,
        good_face,
        `2,"toy, red",faulty,4120,,3.433333,,3,5,0,0,wrong_frames cut_off`,
        "3,house,missing,,,,,,12,,,",
      ],
      1,
      "1 good, 1 faulty, 0 unreadable, 1 missing\n",
    )
    expect decoded(usual_plan, [], "--rate 1200").stderr
      == "0 good, 0 faulty, 0 unreadable, 3 missing\n"

    torn = decoded(usual_plan, recording[..recording.size - 1], "--rate 1200")
    expect torn.exit_code == 2
      and torn.stdout == decoded(usual_plan, recording, "--rate 1200").stdout
    expect torn.stderr.ends_with(
      "flashmark: session: the recording ends in the middle of a sample\n"
    )
  })
}

test "half a sample after a good session still exits with 2" with scenarios {
  with_tool(() => {
    plan = plan_of([3])
    whole = bytes_of(readings_of("{dark(4)}{face}{dark(24)}", 600))
    expect decoded(plan, concat([whole, "."]), "--rate 600") == printed(
      [header, "1,face,good,460,490,0.766667,0.050000,3,3,0,0,"],
      2,
      "1 good, 0 faulty, 0 unreadable, 0 missing\n"
        + "flashmark: session: the recording ends in the middle of a sample\n",
    )
  })
}

test "the report is that of the sensor's channel alone, either way up" (
  seed: u32,
  is_inverted: Bool,
) with scenarios {
  with_tool(() => {
    var rng = random.new(seed)
    alone = simulated(usual_plan, "--rate 1200 --smudge 1 --drop 2=3")
    var tracks = List.filled_by(rng.between(1, 7), _ => samples_of(rng.bytes(alone.size)))
    index = rng.below(tracks.size)
    tracks[index] = samples_of(alone).map(sample => if is_inverted { -sample } else { sample })
    options = "--channels {tracks.size} --sensor {index + 1}"
      + if is_inverted { " --invert" } else { "" }
    expect decoded(usual_plan, interleaved(tracks), "--rate 1200 {options}")
      == decoded(usual_plan, alone, "--rate 1200")
  })
}

test "a recording that stops partway through a set gets the report for its whole sets"
    with scenarios {
  extra = each(1..6)
  with_tool(() => {
    light = samples_of(simulated(usual_plan, "--rate 1200"))
    whole = decoded(usual_plan, bytes_of(light)[..2 * 4200], "--rate 1200")
    expect decoded(
      usual_plan,
      interleaved([light, light, light])[..6 * 4200 + extra],
      "--rate 1200 --channels 3",
    )
      == CommandResult {
        ..whole,
        exit_code: 2,
        stderr: "{whole.stderr}flashmark: session: the recording ends partway through a set of channels\n",
      }
  })
}

test "a channel that isn't there is refused" with scenarios {
  with_tool(() => {
    expect decoded(usual_plan, [], "--rate 1200 --sensor 2")
      == refusal("there's no channel 2, as the recording has only 1")
    for options in ["--sensor 0", "--channels 0", "--channels 65536", "--channels 3 --sensor 4"] {
      result = decoded(usual_plan, [], "--rate 1200 {options}")
      expect result.exit_code == 2 and result.stdout == ""
    }

    expect decoded(
      usual_plan,
      List.filled(4 * 65_535, u8(0)),
      "--rate 1200 --channels 65535 --sensor 65535",
    ) == decoded(usual_plan, [], "--rate 1200")
  })
}

fn marker(number: TrialNumber) -> Text {
  code.marker_frames(number).map(is_light => if is_light { "#" } else { "." }).join("")
}

// Returns the readings of these trials, whose pictures blink these frames, between rests of 24.
fn session(trials: [(TrialNumber, Str)], rate: Int) -> List<Int> {
  var frames = ""
  for (number, picture) in trials { frames.add("{dark(24)}{marker(number)}{picture}") }
  readings_of(frames + dark(24), rate)
}

fn upside_down(readings: [Int]) -> List<Int> {
  readings.map(reading => 2 * dark_reading + blink_height - reading)
}

// Each pulse is its first sample and its length.
fn pulsed(size: Size, pulses: [(Int, Int)], high: Int = 31_354) -> List<Int> {
  var line = List.filled(size, 8224)
  for (start, length) in pulses { line[start..start + length].fill(high) }
  line
}

test "a WAV file's other chunks and channels don't move an onset" with scenarios {
  with_tool(() => {
    plan = plan_of([5, 4])
    light = upside_down(session([(1, "#.#.#"), (2, "##.#")], 600))
    file = riff([
      chunk("fmt ", plain_format(600, 2)),
      chunk("JUNK", "odd"),
      chunk("data", interleaved([pulsed(light.size, [(300, 40), (900, 10)]), light])),
      chunk("JUNK", ".".repeat(120) + "^".repeat(140)),
    ])
    expect decoded(plan, file, "--sensor 2 --invert") == printed(
      [
        header,
        "1,face,good,660,710,1.100000,0.083333,5,5,0,0,",
        "2,toy,good,1330,1370,2.216667,0.066667,4,4,0,0,",
      ],
      stderr: "2 good, 0 faulty, 0 unreadable, 0 missing\n",
    )
  })
}

test "a WAV file that stops early gets the report for its whole sets" with scenarios {
  with_tool(() => {
    raw = simulated(usual_plan, "--rate 1200")
    whole = decoded(usual_plan, raw[..2 * 4200], "--rate 1200")
    expect decoded(usual_plan, wav_file(1200, [samples_of(raw)])[..44 + 2 * 4200])
      == CommandResult {
        ..whole,
        exit_code: 2,
        stderr: "{whole.stderr}flashmark: session: the recording ends before its declared samples do\n",
      }
  })
}

test "a WAV file is refused if it's of another kind, or doesn't fit the options" with scenarios {
  with_tool(() => {
    file = wav_file(600, [readings_of(".", 600), pulsed(10, [])])
    expect decoded(usual_plan, file, "--rate 600 --channels 2")
      == decoded(usual_plan, [], "--rate 1200")
    expect decoded(usual_plan, file, "--rate 1000")
      == refusal("session: --rate is 1000, but the header says 600")
    expect decoded(usual_plan, file, "--channels 1")
      == refusal("session: --channels is 1, but the header says 2")
    expect decoded(usual_plan, file, "--sensor 3")
      == refusal("there's no channel 3, as the recording has only 2")
    expect decoded(usual_plan, file, "--refresh 76")
      == refusal("the header's rate has to be at least 8 times --refresh")
    expect decoded(usual_plan, riff([chunk_start("JUNK", 0xffff_ffff), copy file[12..]]))
      == refusal("session: the WAV header is damaged: it ends before the samples begin")

    deep = riff([chunk("fmt ", plain_format(600, 1, bits: 24)), chunk("data", ".".repeat(60))])
    expect decoded(usual_plan, deep)
      == refusal("session: this WAV file's samples aren't 16-bit PCM")
    for container in ["RIFX", "RF64", "BW64"] {
      expect decoded(usual_plan, concat([container, file[4..]]))
        == refusal("session: only RIFF WAV files can be read, and not RIFX, RF64 or BW64")
    }
  })
}

const timed_header = "{header},trigger,trigger_sample,lag_ms"

test "each picture is timed against its own trigger, and other events are no fault" with scenarios {
  with_tool(() => {
    plan = plan_of([5, 4, 3])
    light = session([(1, "#.#.#"), (2, "##.#"), (3, "#.#")], 600) + List.filled(28, dark_reading)
    line = pulsed(light.size, [(645, 3), (860, 3), (1320, 1), (2072, 60)])
    expect decoded(plan, wav_file(600, [light, line]), "--trigger 2") == printed(
      [
        timed_header,
        "1,face,good,660,710,1.100000,0.083333,5,5,0,0,,1,645,25.000",
        "2,toy,good,1330,1370,2.216667,0.066667,4,4,0,0,,3,1320,16.667",
        "3,house,good,2070,2100,3.450000,0.050000,3,3,0,0,,4,2072,-3.333",
      ],
      stderr: "3 good, 0 faulty, 0 unreadable, 0 missing\n"
        + "4 triggers, 1 unmatched, lag min -3.333 mean 12.778 max 25.000 ms\n",
    )
  })
}

test "a trigger at either end of a window counts, and one just outside it doesn't" with scenarios {
  with_tool(() => {
    plan = plan_of([3, 3, 1, 3])
    light = session([(1, "#.#"), (2, "#.#"), (3, "#"), (4, "#.#")], 600)
    line = pulsed(light.size, [(540, 3), (1189, 3), (2080, 3), (2671, 3)])
    expect decoded(plan, interleaved([light, line]), "--rate 600 --channels 2 --trigger 2")
      == printed(
        [
          timed_header,
          "1,face,good,660,690,1.100000,0.050000,3,3,0,0,,1,540,200.000",
          "2,toy,faulty,1310,1340,2.183333,0.050000,3,3,0,0,no_trigger,,,",
          "3,house,good,2040,2050,3.400000,0.016667,1,1,0,0,,3,2080,-66.667",
          "4,ball,faulty,2630,2660,4.383333,0.050000,3,3,0,0,no_trigger,,,",
        ],
        1,
        "2 good, 2 faulty, 0 unreadable, 0 missing\n"
          + "4 triggers, 2 unmatched, lag min -66.667 mean 66.667 max 200.000 ms\n",
      )
  })
}

test "a bounce counts once, a second pulse is a fault, and --invert spares the triggers"
    with scenarios {
  with_tool(() => {
    plan = plan_of([3, 3, 3])
    light = upside_down(session([(1, "#.#"), (2, "#.#"), (3, "#.#.#")], 600))
    var line = pulsed(light.size, [(0, 20), (640, 2), (646, 2), (1290, 2), (1297, 2)], 16_448)
    line[2020..2025].fill(16_191)
    file = interleaved([line, List.filled(light.size, 28_013), light])
    options = "--rate 600 --channels 3 --sensor 3 --invert --trigger 1 --trigger-level 16448"
    expect decoded(plan, file, options) == printed(
      [
        timed_header,
        "1,face,good,660,690,1.100000,0.050000,3,3,0,0,,1,640,33.333",
        "2,toy,faulty,1310,1340,2.183333,0.050000,3,3,0,0,many_triggers,,,",
        "3,house,faulty,2040,2090,3.400000,0.083333,5,3,0,0,wrong_frames no_trigger,,,",
      ],
      1,
      "1 good, 2 faulty, 0 unreadable, 0 missing\n"
        + "3 triggers, 2 unmatched, lag min 33.333 mean 33.333 max 33.333 ms\n",
    )
  })
}

test "a faulty picture has its lag, and an unreadable or missing one has none" with scenarios {
  with_tool(() => {
    plan = plan_of([3, 3, 5, 3])
    damaged = "#####.#.###.#.#.#...#...###.#.#...#.....#.#"
    trials: List<Text> = ["", face, damaged, "{marker(3)}#..#.#", "{marker(4)}#.#", dark(3)]
    light = readings_of(trials.join(dark(24)), 600)[..2999]
    line = pulsed(light.size, [(650, 3), (1318, 3), (2030, 3), (2687, 3)])
    file = riff([
      chunk("fmt ", plain_format(600, 2)),
      chunk_start("data", 0),
      interleaved([light, line]),
    ])
    expect decoded(plan, file, "--rate 600 --channels 2 --trigger 2") == printed(
      [
        timed_header,
        "1,face,good,660,690,1.100000,0.050000,3,3,0,0,,1,650,16.667",
        ",,unreadable,930,1360,1.550000,,,,,,,,,",
        "3,house,faulty,2060,2120,3.433333,0.100000,6,5,1,0,wrong_frames dropped_frames,3,2030,50.000",
        "4,ball,good,2700,2730,4.500000,0.050000,3,3,0,0,,4,2687,21.667",
        "2,toy,missing,,,,,,3,,,,,,",
      ],
      1,
      "2 good, 1 faulty, 1 unreadable, 1 missing\n"
        + "4 triggers, 1 unmatched, lag min 16.667 mean 19.167 max 21.667 ms\n",
    )
  })
}

test "a recording with no triggers that stops early still gets its report" with scenarios {
  with_tool(() => {
    plan = plan_of([5, 4])
    light = session([(1, "#.#.#"), (2, "##.#")], 600)
    expect decoded(plan, wav_file(600, [light, pulsed(light.size, [])])[..3824], "--trigger 2")
      == printed(
        [
          timed_header,
          "1,face,faulty,660,710,1.100000,0.083333,5,5,0,0,no_trigger,,,",
          "2,toy,missing,,,,,,4,,,,,,",
        ],
        2,
        "0 good, 1 faulty, 0 unreadable, 1 missing\n"
          + "0 triggers, 0 unmatched\n"
          + "flashmark: session: the recording ends before its declared samples do\n",
      )
  })
}

// A slow model of the triggers, for a display at 60 Hz. It shares no code with the program.
fn model_triggers(line: [Int], rate: Int) -> List<Int> {
  var half = 0, found = List<Int>()
  while half * 2 * 60 < rate { half += 1 }
  for at in half..line.size {
    if line[at] >= 10_000 and line[at - half..at].all(sample => sample < 10_000) { found.push(at) }
  }

  found
}

fn model_ms(samples: Int, rate: Int) -> Text {
  micros = (2_000_000 * samples.abs() + rate) / (2 * rate)
  sign = if samples < 0 and micros > 0 { "-" } else { "" }
  "{sign}{micros / 1000}.{(micros % 1000).zero_pad(3)}"
}

// Works out the result with --trigger and --allow from the one without them.
fn model_result(untimed: CommandResult, line: [Int], rate: Int, allowed: [Text]) -> CommandResult {
  found = model_triggers(line, rate)
  var rows = List<List<Text>>(), matched = Set<Int>(), lags = List<Int>()
  for text in untimed.stdout.lines()[1..] {
    var cells = "{text},,,".split(',').map(cell => "{cell}")
    if cells[2] is "good" | "faulty" and cells[3].to_int() is some(onset) {
      near = found.filter(at => -12 * rate <= 60 * (at - onset) <= 4 * rate)
      if near is [at] {
        cells[12] = "{found.count(other => other <= at)}"
        (cells[13], cells[14]) = ("{at}", model_ms(onset - at, rate))
        matched.add(at)
      } else {
        fault = if near.is_empty() { "no_trigger" } else { "many_triggers" }
        cells[11] = if cells[2] == "good" { fault } else { "{cells[11]} {fault}" }
        cells[2] = "faulty"
      }

      is_excused = cells[11].split(' ').all(fault => allowed.any(name => name == fault))
      if is_excused and cells[7] == cells[8] { cells[2] = "good" }
      if cells[2] == "good" and near is [at] { lags.push(onset - at) }
    }

    rows.push(cells)
  }

  statuses: List<Text> = ["good", "faulty", "unreadable", "missing"]
  var summary = statuses.map(status => "{rows.count(row => row[2] == status)} {status}").join(", ")
  summary.add("\n{found.size} triggers, {found.size - matched.size} unmatched")
  if lags.min() is some(least) and lags.max() is some(most) {
    mean = model_ms(lags.sum(), rate * lags.size)
    summary.add(", lag min {model_ms(least, rate)} mean {mean} max {model_ms(most, rate)} ms")
  }

  CommandResult {
    exit_code: if rows.all(row => row[2] == "good") { 0 } else { 1 },
    stdout: "{timed_header}\n" + rows.map(row => "{row.join(",")}\n").join(""),
    stderr: "{summary}\n",
  }
}

// Returns pulses that bounce, with one at or near each end of some windows.
fn random_line(size: Size, onsets: [Int], rate: Int, edit rng: random.Rng) -> List<Int> {
  var starts = List.filled_by(rng.below(1 << rng.below(8)), _ => Int(rng.below(size)))
  for onset in onsets {
    for frames in [-12, 4] {
      if rng.below(2) == 0 { starts.push(onset + frames * rate / 60 + rng.between(-1, 1)) }
    }
  }

  var line = List.filled_by(size, _ => [-32_768, 0, 9999][rng.below(3)])
  for start in starts {
    for at in [start, start + rng.below(rate / 90)] {
      if at < size { line[at] = [10_000, 32_767][rng.below(2)] }
    }
  }

  line
}

test "any triggers give the model's report, however the recording arrives" (seed: u32)
    with scenarios {
  set_time_limit(120s)
  with_tool(() => {
    var rng = random.new(seed)
    rate = [480, 601, 1003, 2048, 3200][rng.below(5)]
    plan = plan_of(List.filled_by(4, _ => rng.between(1, 60)))
    recorded = samples_of(
      simulated(plan, "--rate {rate} {["", "--smudge 2", "--drop 3=0", "--rest 24"][rng.below(4)]}")
    )

    // A dim patch's onsets are noticed latest.
    dimming = [1, 40][rng.below(2)]
    light = recorded.first_items(rng.below(3 * recorded.size)).map(sample => sample / dimming)
    untimed = decoded(plan, bytes_of(light), "--rate {rate}")
    onsets = untimed.stdout.lines().filter_map(row => (try row.split(',').get(3)).to_int())
    line = random_line(light.size, onsets, rate, edit rng)
    (file, expected) = (wav_file(rate, [light, line]), model_result(untimed, line, rate, []))
    expect decoded(plan, file, "--trigger 2") == expected

    process = start_command("decode plan.csv - --trigger 2")
    for piece in file.chunks(rng.between(rate / 60, rate / 5)) {
      process.type_bytes(piece)
      _ = tasks.sleep(1ms)
    }

    process.close_input()
    expect process.wait_for_exit(1m) == expected.exit_code
    expect process.stdout() == expected.stdout
  })
}

test "the trigger needs a channel of its own, and a level that a sample can have" with scenarios {
  with_tool(() => {
    for options in ["1", "2 --sensor 2", "0", "3", "2 --trigger-level 32768"] {
      result = decoded(usual_plan, [], "--rate 1200 --channels 2 --trigger {options}")
      expect result.exit_code == 2 and result.stdout == "" and result.stderr != ""
    }

    for level in [-32_768, 32_767] {
      expect decoded(
        usual_plan,
        [],
        "--rate 1200 --channels 2 --trigger 2 --trigger-level {level}",
      ).exit_code == 1
    }
  })
}

test "a picture whose fault is allowed is good, and still lists it" with scenarios {
  with_tool(() => {
    plan = plan_of([4, 5, 6])
    light = session([(3, "##.#.#"), (1, "##.#"), (2, "#.#.#")], 600)
    expect decoded(plan, bytes_of(light), "--rate 600 --allow out_of_order") == printed(
      [
        header,
        "3,house,good,700,760,1.166667,0.100000,6,6,0,0,",
        "1,face,good,1420,1460,2.366667,0.066667,4,4,0,0,out_of_order",
        "2,toy,good,2080,2130,3.466667,0.083333,5,5,0,0,",
      ],
      stderr: "3 good, 0 faulty, 0 unreadable, 0 missing\n",
    )
  })
}

test "several faults can be allowed, even twice, or if they never come up" with scenarios {
  with_tool(() => {
    plan = plan_of([4, 5])
    options = "--allow repeated --allow no_trigger --allow out_of_order --allow repeated"
    light = session([(2, "#.#.#"), (1, "##.#"), (2, "#.#.#")], 600)
    expect decoded(plan, bytes_of(light), "--rate 600 {options}") == printed(
      [
        header,
        "2,toy,good,620,670,1.033333,0.083333,5,5,0,0,",
        "1,face,good,1330,1370,2.216667,0.066667,4,4,0,0,out_of_order",
        "2,toy,good,1990,2040,3.316667,0.083333,5,5,0,0,repeated",
      ],
      stderr: "3 good, 0 faulty, 0 unreadable, 0 missing\n",
    )
  })
}

test "a picture with any other fault stays faulty, and lists them all" with scenarios {
  with_tool(() => {
    plan = plan_of([4, 5, 6])
    light = session([(3, "##.#.#"), (2, "#.#.#"), (1, "##..#"), (1, "##.#")], 600)
    expect decoded(plan, bytes_of(light), "--rate 600 --allow out_of_order") == printed(
      [
        header,
        "3,house,good,700,760,1.166667,0.100000,6,6,0,0,",
        "2,toy,good,1380,1430,2.300000,0.083333,5,5,0,0,out_of_order",
        "1,face,faulty,2090,2140,3.483333,0.083333,5,4,1,0,out_of_order wrong_frames dropped_frames",
        "1,face,faulty,2800,2840,4.666667,0.066667,4,4,0,0,repeated",
      ],
      1,
      "2 good, 2 faulty, 0 unreadable, 0 missing\n",
    )
  })
}

test "an allowed repeat doesn't make up for a missing trial" with scenarios {
  with_tool(() => {
    plan = plan_of([4, 5])
    light = session([(1, "##.#"), (1, "##.#")], 600)
    expect decoded(plan, bytes_of(light), "--rate 600 --allow repeated") == printed(
      [
        header,
        "1,face,good,660,700,1.100000,0.066667,4,4,0,0,",
        "1,face,good,1360,1400,2.266667,0.066667,4,4,0,0,repeated",
        "2,toy,missing,,,,,,5,,,",
      ],
      1,
      "2 good, 0 faulty, 0 unreadable, 1 missing\n",
    )
  })
}

test "a picture without the plan's count of frames is faulty, whatever is allowed" with scenarios {
  with_tool(() => {
    plan = plan_of([4, 5])
    everything = Fault.all.map(fault => "--allow {fault.name}").join(" ")
    light = session([(1, "#.#"), (2, "#...#"), (3, "#.#")], 600)
    expect decoded(plan, bytes_of(light), "--rate 600 {everything}") == printed(
      [
        header,
        "1,face,faulty,660,690,1.100000,0.050000,3,4,0,0,wrong_frames",
        "2,toy,good,1310,1360,2.183333,0.083333,5,5,2,0,dropped_frames",
        "3,,faulty,2060,2090,3.433333,0.050000,3,,,0,unplanned",
      ],
      1,
      "1 good, 2 faulty, 0 unreadable, 0 missing\n",
    )
  })
}

const with_triggers = "--rate 600 --channels 2 --trigger 2"

test "the summary has the lags of the rows whose faults are allowed" with scenarios {
  with_tool(() => {
    plan = plan_of([4, 5, 6])
    light = session([(1, "##.#"), (1, "##.#"), (3, "##.#.#"), (2, "#.#.#")], 600)
    file = interleaved([light, pulsed(light.size, [(654, 3), (1345, 3), (2720, 3)])])
    expect decoded(plan, file, "{with_triggers} --allow repeated --allow no_trigger") == printed(
      [
        timed_header,
        "1,face,good,660,700,1.100000,0.066667,4,4,0,0,,1,654,10.000",
        "1,face,good,1360,1400,2.266667,0.066667,4,4,0,0,repeated,2,1345,25.000",
        "3,house,good,2100,2160,3.500000,0.100000,6,6,0,0,no_trigger,,,",
        "2,toy,faulty,2780,2830,4.633333,0.083333,5,5,0,0,out_of_order,3,2720,100.000",
      ],
      1,
      "3 good, 1 faulty, 0 unreadable, 0 missing\n"
        + "3 triggers, 0 unmatched, lag min 10.000 mean 17.500 max 25.000 ms\n",
    )
  })
}

test "the summary has no lags if no good row has one" with scenarios {
  with_tool(() => {
    plan = plan_of([4])
    light = session([(1, "##.#")], 600)
    file = interleaved([light, pulsed(light.size, [(620, 3), (645, 3)])])
    expect decoded(plan, file, "{with_triggers} --allow many_triggers") == printed(
      [timed_header, "1,face,good,660,700,1.100000,0.066667,4,4,0,0,many_triggers,,,"],
      stderr: "1 good, 0 faulty, 0 unreadable, 0 missing\n2 triggers, 2 unmatched\n",
    )
  })
}

test "any allowed faults give the model's report, for any order of trials" (seed: u32)
    with scenarios {
  with_tool(() => {
    var rng = random.new(seed), light = readings_of(dark(24), 1200)
    plan = plan_of([5, 5, 5])
    for _ in 0..6 {
      light.extend(readings_of(marker(rng.between(1, 4)), 1200))
      onset = light.size
      picture = ["#.#.#", "#.#.#", "#...#", "#.#", "#.#..{"#".repeat(30)}"][rng.below(5)]
      light.extend(readings_of(picture + dark([4, 24, 24][rng.below(3)]), 1200))

      // A flash can make an edge or a count unclear, or be a glitch.
      flash = onset + rng.between(-10, 110)
      if rng.below(2) == 0 {
        light[flash..flash + rng.between(4, 10)].fill(dark_reading + blink_height)
      }
    }

    untimed = decoded(plan, bytes_of(light), "--rate 1200")
    onsets = untimed.stdout.lines().filter_map(row => (try row.split(',').get(3)).to_int())
    line = random_line(light.size, onsets, 1200, edit rng)
    allowed = List.filled_by(rng.below(30), _ => "{Fault.all[rng.below(Fault.all.size)].name}")
    options = allowed.map(name => "--allow {name}").join(" ")
    expect decoded(plan, wav_file(1200, [light, line]), "--rate 1200 --trigger 2 {options}")
      == model_result(untimed, line, 1200, allowed)
  })
}

test "only a fault's name can be allowed" with scenarios {
  name = each(
    "missing",
    "unreadable",
    "faulty",
    "shuffled",
    "Repeated",
    "out-of-order",
    "repeated,glitch",
    "0",
    "",
  )
  with_tool(() => {
    plan = plan_of([4])
    light = session([(1, "##.#")], 600)
    expect decoded(plan, bytes_of(light), "--rate 600 --allow={name}") == refusal(
      "--allow has to be one of unplanned, repeated, out_of_order, wrong_frames, dropped_frames, "
        + "unclear_frames, unclear_edge, glitch, stuck_light, cut_off, no_trigger, many_triggers "
        + "(see --help)"
    )
  })
}

test "a recording that can't be used is refused" with scenarios {
  with_tool(() => {
    expect run_command("decode plan.csv none.raw --rate 1200")
      == refusal("none.raw: no such file or folder")
    expect decoded(usual_plan, "RIFF....WAVEfmt ", "--rate 1200")
      == refusal("session: the WAV header is damaged: it ends before the samples begin")
    expect decoded(usual_plan, simulated(usual_plan, "--rate 1200"))
      == refusal("session: it has no WAV header, so it needs --rate")
  })
}

const unknown_header = "this isn't a RIFF WAV file, or its header is damaged"

test "a header with a damaged tag, or a Wave64 file's, is refused even with --rate" with scenarios {
  with_tool(() => {
    samples = simulated(usual_plan, "--rate 1800")
    file = riff([chunk("fmt ", plain_format(1800, 1)), chunk_start("data", 0), samples])
    wave64 = concat(["riff.", List.filled(19, u8(0)), "wave", List.filled(76, u8(0)), samples])
    expect decoded(usual_plan, file, "--rate 1800").exit_code == 0
    for bytes in [concat(["RIFG", file[4..]]), concat([file[..8], "WAVF", file[12..]]), wave64] {
      expect decoded(usual_plan, bytes, "--rate 1800") == refusal("session: {unknown_header}")
    }
  })
}

test "readings that happen to spell WAVE are raw, unless that's where a header has it"
    with scenarios {
  at = each(0..=12)
  with_tool(() => {
    var recording = simulated(usual_plan, "--rate 1200")
    as_raw = decoded(usual_plan, recording, "--rate 1200")
    recording[at..at + 4].copy_from("WAVE")
    expect decoded(usual_plan, recording, "--rate 1200")
      == if at == 8 { refusal("session: {unknown_header}") } else { as_raw }
  })
}

test "each kind of WAV header is refused, and so is either of its tags by itself" with scenarios {
  container = each("RIFF", "RIFX", "RF64", "BW64", "riff")
  with_tool(() => {
    tagged = "{container}....WAVE"
    expect decoded(usual_plan, tagged, "--rate 1200").exit_code == 2
    for at in [0, 1, 2, 3, 8, 9, 10, 11] {
      var recording = copy tagged.bytes
      recording[at] = 0
      expect decoded(usual_plan, recording, "--rate 1200") == refusal("session: {unknown_header}")
      recording[if at < 4 { at + 8 } else { at - 8 }] = 0
      expect decoded(usual_plan, recording, "--rate 1200") == decoded(usual_plan, [], "--rate 1200")
    }
  })
}

test "rows come while the recording goes on, and losing them exits with 3" with scenarios {
  with_tool(() => {
    recording = simulated(usual_plan, "--rate 1200")
    process = start_command("decode plan.csv - --rate 1200")
    process.type_bytes(recording[..2 * 2600])
    expect becomes_true(1s, () => process.stdout() == "{header}\n{good_face}\n")
    process.close_output()
    process.type_bytes(recording[2 * 2600..])
    expect process.wait_for_exit(1m) == 3
  })
}

// Returns the exit code, and how many lines were printed.
fn decoded_in_little_memory(take pipes: Pipes, options: Str) -> (u8, Int) {
  var disk = system.FakeDisk.new()
  disk.files["plan.csv"] = copy usual_plan.bytes
  arguments = "decode plan.csv - {options}".words().map(word => "{word}")
  with Stdin, Stdout = take pipes,
      Fs, Disk, FileInfo, FileControl = edit disk,
      Env = system.FakeEnv { arguments, trusts_arguments: true } {
    exit_code = tasks.isolated(limits: tasks.Limits { memory: 256 << 10 }, () => main())
    (exit_code, Stdout.lines)
  }
}

// That's 44 hours in 154 MB, so keeping even one number for each trial would go over the limit.
test "a long recording is decoded within a fixed limit on memory" {
  set_time_limit(120s)
  lights = "{dark(24)}{marker(1)}##.#.#{dark(24)}".bytes.map(frame => frame == '#')
  readings = sensor.sensed(lights, Timebase { rate: 480, refresh: 60 }, Conditions {})
  pipes = Pipes { recording: bytes_of(readings), repeats: 100_000 }
  expect decoded_in_little_memory(pipes, "--rate 480") == (1, 1 + 100_000 + 2)
}

test "200,000 triggers take no more memory, in one rest, one picture or one unreadable burst" {
  set_time_limit(120s)
  (first, repeated) = each((dark(24), ".."), (dark(24) + marker(1), "#."), (dark(24), "#."))
  (lead, light) = (readings_of(first, 480), readings_of(repeated.repeat(50), 480))
  start = riff([
    chunk("fmt ", plain_format(480, 2)),
    chunk_start("data", 0),
    interleaved([lead, pulsed(lead.size, [])]),
  ])
  line = pulsed(light.size, List.filled_by(light.size / 5, index => (5 * index, 1)))
  pipes = Pipes { start, recording: interleaved([light, line]), repeats: 1250 }
  expect decoded_in_little_memory(pipes, "--trigger 2")
    == (1, if first == dark(24) and repeated == "#." { 5 } else { 4 })
}

test "a long chunk takes no more memory, before or after the samples" {
  set_time_limit(120s)
  (format, samples) = (plain_format(480, 1), chunk("data", "abcd".repeat(200)))
  skipped = samples.size * 9999

  // Each long chunk is made of copies of the samples' own, and one more copy follows it.
  start = riff(
    each(
      [chunk("fmt ", format), chunk_start("JUNK", skipped)],
      [chunk_start("fmt ", format.size + skipped), format],
      [chunk("fmt ", format) + samples, chunk_start("JUNK", skipped)],
    )
  )
  expect decoded_in_little_memory(Pipes { start, recording: samples, repeats: 10_000 }, "")
    == (1, 4)
}
