// The recordings that `simulate` makes, and the options that it refuses.
import server/scenarios { run_command }
import /src/helpers { interleaved, samples_of }
import /src/main { refusal, simulated, usual_plan, with_tool }

test "simulate writes two bytes for each sample of each frame" with scenarios {
  with_tool(() => {
    frames = 4 * 60 + (42 + 6) + (38 + 5) + (46 + 12)
    expect simulated(usual_plan, "--rate 1200").size == frames * 20 * 2
    expect simulated(usual_plan, "--rate 1200 --drop 1=0 --drop 3=11 --skip 2=2").size
      == (frames + 1) * 20 * 2
  })
}

test "simulate refuses what it couldn't show" with scenarios {
  with_tool(() => {
    expect run_command("simulate plan.csv --rate 1200 --drop 1=6")
      == refusal("trial 1 has no frame 6")
    expect run_command("simulate plan.csv --rate 400")
      == refusal("--rate has to be at least 8 times --refresh")
    expect run_command("simulate plan.csv --rate 1200 --rest 23").exit_code == 2
    expect run_command("simulate plan.csv --rate 1200", has_terminal: true).exit_code == 2
  })
}

test "simulate --lag adds a channel that pulses for a frame before each onset" with scenarios {
  (rate, lag, lag_samples) = each(
    (1200, "0s", 0),
    (1200, "25ms", 30),
    (1200, "200ms", 240),
    (1000, "2499us", 2),
    (1000, "2500us", 3),
  )
  with_tool(() => {
    mishaps = "--smudge 1 --drop 2=3 --skip 3=0"
    light = samples_of(simulated(usual_plan, "--rate {rate} {mishaps}"))
    var line = List.filled(light.size, 0)
    for frame in [102, 206, 318] {
      start = (frame * rate).ceil_div(60) - lag_samples
      line[start..start + rate.ceil_div(60)].fill(20_000)
    }

    expect simulated(usual_plan, "--rate {rate} {mishaps} --lag {lag}")
      == interleaved([light, line])
  })
}

test "simulate refuses a lag below 0 or over 12 frames" with scenarios {
  with_tool(() => {
    expect run_command("simulate plan.csv --rate 1200 --lag -1us")
      == refusal("--lag has to be a length of time, such as 250ms, 30s or 1h30m (see --help)")
    for lag in ["200001us", "200201us --refresh 59.94", "1000000h"] {
      expect run_command("simulate plan.csv --rate 1200 --lag {lag}")
        == refusal("--lag has to be from 0 to 12 frames")
    }

    expect not simulated(usual_plan, "--rate 1200 --lag 200200us --refresh 59.94").is_empty()
  })
}
