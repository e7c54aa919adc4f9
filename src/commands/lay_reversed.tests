// When lay reverses a pattern left to right, and how it shows that.
import server/scenarios { CommandResult, run_command }
import ../main { printed, with_hall, with_tool }

test "lay reverses a pattern that cuts fewer tiles that way, and says so" with scenarios {
  with_hall(() => {
    expect printed("lay hall.txt", "#####/.#.#.\n") == [
      "#####/.#.#.\t7 tiles (2 whole, 5 cut), 0 flipped, pattern reversed",
      "\t1\t1\t#####/.#.#.",
      "\t1\t2\t.#.#./x##x#",
      "\t5\t2\t.x.x./#xxxx",
      "\t5\t3\t####x/.#.#.",
      "\t1\t4\tx####/.#.#.",
      "\t5\t4\t.#.#./#####",
      "\t2\t5\t.x.#./xxxxx",
    ]
  })
}

const reversed_plan_of_hall = """
  ┌───────────────────┐
  │░░░░░░░░░░░░░░░░░░░│
  ├───┐░░░┌───┐░░░┌───┤
  │▒▒▒│░░░│▒▒▒│░░░│▒▒▒│
  │▒▒▒└───┼───┼───┼───┴───────────┐
  │▒▒▒▒▒▒▒│   │▒▒▒│▒▒▒▒▒▒▒▒▒▒▒▒▒▒▒│
  ├───────┴───┴───┼───┐▒▒▒┌───┐▒▒▒│
  │▒▒▒▒▒▒▒▒▒▒▒▒▒▒▒│░░░│▒▒▒│░░░│▒▒▒│
  │▒▒▒┌───┐▒▒▒┌───┘░░░└───┘░░░└───┤
  │▒▒▒│▒▒▒│▒▒▒│░░░░░░░░░░░░░░░░░░░│
  └───┴───┴───┴───────────────────┘
  """

test "a plan shows a reversed pattern as it lies in the room" with scenarios {
  with_hall(() => {
    expect run_command("lay hall.txt --plan", input: "#####/.#.#.\n") == CommandResult {
      stdout: "#####/.#.#.\t7 tiles (2 whole, 5 cut), 0 flipped, pattern reversed\n"
        + "{reversed_plan_of_hall}\n",
    }
  })
}

test "the hall drawn backwards needs no reversing" with scenarios {
  with_tool(() => {
    scenarios.write_file("other.txt", "...#####\n...#####\n#####.##\n########\n########\n")
    expect printed("lay other.txt", "#####/.#.#.\n") == [
      "#####/.#.#.\t7 tiles (2 whole, 5 cut), 0 flipped",
      "\t4\t1\t#####/.#.#.",
      "\t4\t2\t.x.x./xxxx#",
      "\t6\t2\t.#.#./#x##x",
      "\t1\t3\tx####/.#.#.",
      "\t2\t4\t.#.#./#####",
      "\t5\t4\t####x/.#.#.",
      "\t7\t5\t.#.x./xxxxx",
    ]
  })
}

test "lay decides for each shape whether to reverse its pattern" with scenarios {
  with_hall(() => {
    expect printed("lay hall.txt", "#.../####/#...\n#../###/#..\n") == [
      "#.../####/#...\t9 tiles (1 whole, 8 cut), 0 flipped, pattern reversed",
      "\t1\t1\tx.../xx##/x...",
      "\t3\t1\t...#/x###/...x",
      "\t4\t1\t#.../##xx/#...",
      "\t5\t1\t...x/xxxx/...#",
      "\t1\t3\t...#/xxx#/...#",
      "\t2\t3\t#.../####/#...",
      "\t5\t3\t...x/####/...#",
      "\t6\t4\t...#/####/...x",
      "\t7\t4\t#.../##xx/x...",
      "#../###/#..\t11 tiles (3 whole, 8 cut), 0 flipped",
      "\t1\t1\txxx/.x./.#.",
      "\t2\t1\t.x./.#./###",
      "\t3\t1\t###/.#./.#.",
      "\t5\t2\t.#./.#./###",
      "\t1\t3\t##x/.#./.#.",
      "\t6\t3\t###/.#./.#.",
      "\t1\t4\t.x./.x./xx#",
      "\t3\t4\t.#./.#./xxx",
      "\t8\t4\t.#./.#./xxx",
      "\t1\t5\txx#/.x./.x.",
      "\t4\t5\t###/.x./.x.",
    ]
  })
}

test "without mirrors, a shape that isn't mirror-symmetric is never reversed" with scenarios {
  with_hall(() => {
    expect printed("lay hall.txt", "####/#...\n") == [
      "####/#...\t10 tiles (3 whole, 7 cut), 0 flipped",
      "\t1\t1\t...x/####",
      "\t5\t1\t...#/####",
      "\t1\t2\t...#/xxx#",
      "\t2\t3\t...#/xx##",
      "\t4\t3\t...x/x###",
      "\t7\t3\t...#/####",
      "\t8\t3\t...x/#xxx",
      "\t3\t4\t...#/x###",
      "\t8\t4\t...#/####",
      "\t4\t5\t...#/xxxx",
    ]
  })
}

test "with mirrors, lay reverses the patterns of one copy too" with scenarios {
  with_hall(() => {
    expect printed("lay hall.txt -m", "####/#...\n.##/##.\n..#/###/#..\n") == [
      "####/#...\t10 tiles (4 whole, 6 cut), 10 flipped, pattern reversed",
      "\t1\t1\txxxx/...#\tflipped",
      "\t2\t1\t####/...#\tflipped",
      "\t1\t2\t####/...#\tflipped",
      "\t1\t3\tx##x/...#\tflipped",
      "\t5\t3\t####/...#\tflipped",
      "\t1\t4\txx##/...#\tflipped",
      "\t4\t4\t####/...#\tflipped",
      "\t1\t5\txxx#/...x\tflipped",
      "\t3\t5\t####/...x\tflipped",
      "\t8\t5\t#xxx/...x\tflipped",
      ".##/##.\t12 tiles (4 whole, 8 cut), 12 flipped, pattern reversed",
      "\t1\t1\t##./.##\tflipped",
      "\t3\t1\txx./.##\tflipped",
      "\t5\t1\t#x./.xx\tflipped",
      "\t1\t2\tx#./.##\tflipped",
      "\t4\t2\t##./.##\tflipped",
      "\t4\t3\tx#./.##\tflipped",
      "\t7\t3\t##./.#x\tflipped",
      "\t1\t4\txx./.x#\tflipped",
      "\t2\t4\t##./.##\tflipped",
      "\t6\t4\t##./.##\tflipped",
      "\t1\t5\t##./.xx\tflipped",
      "\t5\t5\t##./.xx\tflipped",
      "..#/###/#..\t11 tiles (3 whole, 8 cut), 0 flipped",
      "\t1\t1\txx./.x./.##",
      "\t3\t1\t##./.#./.##",
      "\t5\t1\txx./.#./.#x",
      "\t1\t2\txx./.x./.x#",
      "\t2\t2\t##./.x./.##",
      "\t1\t3\t##./.#./.##",
      "\t6\t3\t##./.#./.##",
      "\t8\t3\txx./.#./.#x",
      "\t1\t4\tx#./.#./.xx",
      "\t5\t4\t##./.#./.xx",
      "\t4\t5\t##./.x./.xx",
    ]
  })
}

test "a reversed layout's tiles are flipped by the usual rule" with scenarios {
  with_hall(() => {
    expect printed(
      "lay hall.txt --mirrors",
      ".###/##../.#..\n#####/#..#.\n#####/.#.#.\n###/#.#/##.\n",
    )
      == [
        ".###/##../.#..\t8 tiles (2 whole, 6 cut), 8 flipped, pattern reversed",
        "\t1\t1\t.x../xx../.x##\tflipped",
        "\t3\t1\t.x../xx../.###\tflipped",
        "\t1\t2\tx##./..#x/..#.\tflipped",
        "\t3\t2\t###./..##/..#.\tflipped",
        "\t1\t3\t.#../x#../.###\tflipped",
        "\t4\t3\t.#../##../.###\tflipped",
        "\t7\t3\t.#../##../.##x\tflipped",
        "\t8\t3\txxx./..#x/..#.\tflipped",
        "#####/#..#.\t8 tiles (1 whole, 7 cut), 4 flipped",
        "\t1\t1\txx/#./#./##/#.\tflipped",
        "\t2\t1\t####x/#..#.",
        "\t3\t2\t##/x./#./##/x.\tflipped",
        "\t4\t3\t#####/#..#.",
        "\t2\t4\t.#/##/.x/.x/xx\tflipped",
        "\t5\t4\t##/#./x./xx/x.\tflipped",
        "\t8\t4\t.x..x/#xxxx",
        "\t6\t5\t###xx/x..x.",
        "#####/.#.#.\t7 tiles (2 whole, 5 cut), 0 flipped, pattern reversed",
        "\t1\t1\t#####/.#.#.",
        "\t1\t2\t.#.#./x##x#",
        "\t5\t2\t.x.x./#xxxx",
        "\t5\t3\t####x/.#.#.",
        "\t1\t4\tx####/.#.#.",
        "\t5\t4\t.#.#./#####",
        "\t2\t5\t.x.#./xxxxx",
        "###/#.#/##.\tcannot tile: no ring fits",
      ]
  })
}

test "a plain rectangle is never laid reversed" with scenarios {
  with_tool(() => {
    expect printed("lay 6x4 -m", "####/#...\n#####/.#.#.\n") == [
      "####/#...\t8 tiles (3 whole, 5 cut), 0 flipped",
      "\t1\t1\t####/#...",
      "\t5\t1\txxxx/#...",
      "\t6\t1\t#xxx/#...",
      "\t2\t2\t####/#...",
      "\t1\t3\txxx#/x...",
      "\t3\t3\t####/#...",
      "\t1\t4\txx##/x...",
      "\t4\t4\t###x/x...",
      "#####/.#.#.\t6 tiles (1 whole, 5 cut), 0 flipped",
      "\t1\t1\t.x.#./xxx##",
      "\t2\t1\t#####/.#.#.",
      "\t4\t2\t.#.#./####x",
      "\t1\t3\txxx##/.x.#.",
      "\t2\t4\t.x.#./xxxxx",
      "\t3\t4\t####x/.x.x.",
    ]
  })
}
