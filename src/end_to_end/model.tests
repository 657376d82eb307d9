// A slow model of `--trigger` and `--allow`, for a display at 60 Hz, and trigger lines to try it
// on. It shares no code with the program.
import random
import server/scenarios { CommandResult }
import /src/main { timed_header }

// A slow model of the triggers, for a display at 60 Hz. It shares no code with the program.
fn model_triggers(line: [Int], rate: Int) -> List<Int> {
  var half = 0, found = List<Int>()
  while half * 2 * 60 < rate { half += 1 }
  for at in half..line.size {
    if line[at] >= 10_000 and line[at - half..at].all(sample => sample < 10_000) { found.push(at) }
  }

  found
}

fn model_ms(samples: Int, rate: Int) -> Text {
  micros = (2_000_000 * samples.abs() + rate) / (2 * rate)
  sign = if samples < 0 and micros > 0 { "-" } else { "" }
  "{sign}{micros / 1000}.{(micros % 1000).zero_pad(3)}"
}

// Works out the result with --trigger and --allow from the one without them.
pub fn model_result(
  untimed: CommandResult,
  line: [Int],
  rate: Int,
  allowed: [Text],
) -> CommandResult {
  found = model_triggers(line, rate)
  var rows = List<List<Text>>(), matched = Set<Int>(), lags = List<Int>()
  for text in untimed.stdout.lines()[1..] {
    var cells = "{text},,,".split(',').map(cell => "{cell}")
    if cells[2] is "good" | "faulty" and cells[3].to_int() is some(onset) {
      near = found.filter(at => -12 * rate <= 60 * (at - onset) <= 4 * rate)
      if near is [at] {
        cells[12] = "{found.count(other => other <= at)}"
        (cells[13], cells[14]) = ("{at}", model_ms(onset - at, rate))
        matched.add(at)
      } else {
        fault = if near.is_empty() { "no_trigger" } else { "many_triggers" }
        cells[11] = if cells[2] == "good" { fault } else { "{cells[11]} {fault}" }
        cells[2] = "faulty"
      }

      is_excused = cells[11].split(' ').all(fault => allowed.any(name => name == fault))
      if is_excused and cells[7] == cells[8] { cells[2] = "good" }
      if cells[2] == "good" and near is [at] { lags.push(onset - at) }
    }

    rows.push(cells)
  }

  statuses: List<Text> = ["good", "faulty", "unreadable", "missing"]
  var summary = statuses.map(status => "{rows.count(row => row[2] == status)} {status}").join(", ")
  summary.add("\n{found.size} triggers, {found.size - matched.size} unmatched")
  if lags.min() is some(least) and lags.max() is some(most) {
    mean = model_ms(lags.sum(), rate * lags.size)
    summary.add(", lag min {model_ms(least, rate)} mean {mean} max {model_ms(most, rate)} ms")
  }

  CommandResult {
    exit_code: if rows.all(row => row[2] == "good") { 0 } else { 1 },
    stdout: "{timed_header}\n" + rows.map(row => "{row.join(",")}\n").join(""),
    stderr: "{summary}\n",
  }
}

// Returns pulses that bounce, with one at or near each end of some windows.
pub fn random_line(size: Size, onsets: [Int], rate: Int, edit rng: random.Rng) -> List<Int> {
  var starts = List.filled_by(rng.below(1 << rng.below(8)), _ => Int(rng.below(size)))
  for onset in onsets {
    for frames in [-12, 4] {
      if rng.below(2) == 0 { starts.push(onset + frames * rate / 60 + rng.between(-1, 1)) }
    }
  }

  var line = List.filled_by(size, _ => [-32_768, 0, 9999][rng.below(3)])
  for start in starts {
    for at in [start, start + rng.below(rate / 90)] {
      if at < size { line[at] = [10_000, 32_767][rng.below(2)] }
    }
  }

  line
}
