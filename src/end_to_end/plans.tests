// Plans, and the frames that `pattern` prints for them.
import server/scenarios { run_command, write_file }
import /src/helpers { bytes_of }
import /src/main { decoded, printed, refusal, usual_plan, with_tool }
import ./patch { dark, face, readings_of }

test "pattern prints each trial's frames" with scenarios {
  with_tool(() => {
    expect run_command("pattern plan.csv") == printed([
      "trial,marker,picture",
      "1,#####.#.#.#.#.#.###...#...###.#...###.....,##.#.#",
      "2,#####.#.#.#.#.#...#...###.#.#...#.....,#.#.#",
      "3,#####.#.#.#.#.#...###...###...#...###.###.....,##.#.#.#.#.#",
    ])
  })
}

test "pattern reads a spreadsheet's plan, with the lowest and the highest numbers" with scenarios {
  with_tool(() => {
    rows = [
      "picture,trial,frames,age",
      `"face, upright",4095,1,6`,
      "toy,0,2,6",
      "house,964,6,6",
      "",
    ]
    write_file("plan.csv", rows.join("\r\n"))
    expect run_command("pattern plan.csv") == printed([
      "trial,marker,picture",
      "4095,#####...###...###...###...###...###...###...#.###...#...#.....,#",
      "0,#####.#.#.#.#.#.#...#.###...###.#.....,##",
      "964,#####.#...###...###.#.###.#.#...###.#.###.....,##.#.#",
    ])
  })
}

test "a plan that can't be used is refused, with the reason" with scenarios {
  with_tool(() => {
    expect run_command("pattern none.csv") == refusal("none.csv: no such file or folder")
    write_file("twice.csv", "{usual_plan}2,9,again\n")
    expect run_command("pattern twice.csv") == refusal("twice.csv: trial 2 is planned twice")
    write_file("large.csv", "{usual_plan}4096,9,late\n")
    expect run_command("pattern large.csv")
      == refusal("large.csv: trial: must be 0 to 4095, on line 5")
  })
}

test "decode gives no report for a plan that has a trial twice" with scenarios {
  with_tool(() => {
    plan = "trial,frames,picture\n1,3,face\n1,4,toy\n"
    readings = readings_of("{dark(4)}{face}{dark(24)}", 600)
    expect decoded(plan, bytes_of(readings), "--rate 600")
      == refusal("plan.csv: trial 1 is planned twice")
  })
}
