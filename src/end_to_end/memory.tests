// The whole program's memory, on long recordings.
import system { Stdin, Stdout }
import tasks
import /src/helpers { bytes_of, chunk, chunk_start, interleaved, plain_format, riff }
import /src/main { run_main, usual_plan }
import /src/pipes { Pipes }
import /src/sensor { Conditions, sensed }
import /src/timebase { Timebase }
import ./patch { dark, marker, pulsed, readings_of }

// Returns the exit code, and how many lines were printed.
fn decoded_in_little_memory(take pipes: Pipes, options: Str) -> (u8, Int) {
  var disk = system.FakeDisk.new()
  disk.files["plan.csv"] = copy usual_plan.bytes
  arguments = "decode plan.csv - {options}".words().map(word => "{word}")
  with Stdin, Stdout = take pipes,
      Fs, Disk, FileInfo, FileControl = edit disk,
      Env = system.FakeEnv { arguments, trusts_arguments: true } {
    exit_code = tasks.isolated(limits: tasks.Limits { memory: 256 << 10 }, () => run_main())
    (exit_code, Stdout.lines)
  }
}

// That's 44 hours in 154 MB, so keeping even one number for each trial would go over the limit.
test "a long recording is decoded within a fixed limit on memory" {
  set_time_limit(120s)
  lights = "{dark(24)}{marker(1)}##.#.#{dark(24)}".bytes.map(frame => frame == '#')
  readings = sensed(lights, Timebase { rate: 480, refresh: 60 }, Conditions {})
  pipes = Pipes { recording: bytes_of(readings), repeats: 100_000 }
  expect decoded_in_little_memory(pipes, "--rate 480") == (1, 1 + 100_000 + 2)
}

test "200,000 triggers take no more memory, in one rest, one picture or one unreadable burst" {
  set_time_limit(120s)
  (first, repeated) = each((dark(24), ".."), (dark(24) + marker(1), "#."), (dark(24), "#."))
  (lead, light) = (readings_of(first, 480), readings_of(repeated.repeat(50), 480))
  start = riff([
    chunk("fmt ", plain_format(480, 2)),
    chunk_start("data", 0),
    interleaved([lead, pulsed(lead.size, [])]),
  ])
  line = pulsed(light.size, List.filled_by(light.size / 5, index => (5 * index, 1)))
  pipes = Pipes { start, recording: interleaved([light, line]), repeats: 1250 }
  expect decoded_in_little_memory(pipes, "--trigger 2")
    == (1, if first == dark(24) and repeated == "#." { 5 } else { 4 })
}

test "a long chunk takes no more memory, before or after the samples" {
  set_time_limit(120s)
  (format, samples) = (plain_format(480, 1), chunk("data", "abcd".repeat(200)))
  skipped = samples.size * 9999

  // Each long chunk is made of copies of the samples' own, and one more copy follows it.
  start = riff(
    each(
      [chunk("fmt ", format), chunk_start("JUNK", skipped)],
      [chunk_start("fmt ", format.size + skipped), format],
      [chunk("fmt ", format) + samples, chunk_start("JUNK", skipped)],
    )
  )
  expect decoded_in_little_memory(Pipes { start, recording: samples, repeats: 10_000 }, "")
    == (1, 4)
}
