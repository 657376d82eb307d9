// Room light that rises or comes on, and then stays.
import server/scenarios
import /src/helpers { bytes_of, samples_of }
import /src/lighting { faded_up, lit }
import /src/main { decoded, good_toy, plan_of, rows_of, simulated, usual_plan, with_tool }
import ./patch { dark, dark_reading, marker, quartered, readings_of }

// The room gets brighter by a sixtieth of a blink, 17 frames before trial 2's marker.
test "a little more light in the room doesn't cost the next marker" with scenarios {
  with_tool(() => {
    clean = samples_of(simulated(usual_plan, "--rate 1200"))
    expect decoded(usual_plan, bytes_of(lit(clean, 3020, clean.size, 320)), "--rate 1200").stderr
      == "3 good, 0 faulty, 0 unreadable, 0 missing\n"
  })
}

// The same, 12 frames before it.
test "a little more light in the room isn't taken for dropped frames" with scenarios {
  with_tool(() => {
    clean = samples_of(simulated(usual_plan, "--rate 1200"))
    expect decoded(usual_plan, bytes_of(lit(clean, 3120, clean.size, 320)), "--rate 1200").stdout
        .lines()[2]
      == good_toy
  })
}

test "room light that rises gently, or comes on before a marker, doesn't lose its trial"
    with scenarios {
  with_tool(() => {
    plan = plan_of([30])
    clean = samples_of(simulated(plan, "--rate 6000"))
    for readings in [
      faded_up(clean, 2100, 6000, 4000),
      lit(quartered(clean), 4500, clean.size, 3800),
    ] {
      expect rows_of(decoded(plan, bytes_of(readings), "--rate 6000"))
          .filter(row => not row.starts_with(",,unreadable,"))
        == ["1,face,good,10200,13200,1.700000,0.500000,30,30,0,0,"]
    }
  })
}

test "faint room light that rises before a marker gets no row" with scenarios {
  with_tool(() => {
    plan = plan_of([9, 10])
    frames = "{dark(60)}{marker(1)}#.#.#.#.#{dark(60)}{marker(2)}##.#.#.#.#{dark(60)}"
    clean = readings_of(frames, 600, 20_480).map(reading => reading - dark_reading + 2048)
    expect rows_of(decoded(plan, bytes_of(faded_up(clean, 1330, 600, 4096)), "--rate 600")) == [
      "1,face,good,1020,1110,1.700000,0.150000,9,9,0,0,",
      "2,toy,good,2090,2190,3.483333,0.166667,10,10,0,0,",
    ]
  })
}
