import server/scenarios { CommandResult, run_command }
import ../general/general
import ../input/notation
import ../layouts/plain_laying
import ../main { printed, with_hall, with_tool }
import ../samples { drawn }
import ../verdict { Limits, default_limits }

test "lay prints the totals, and a line for each tile" with scenarios {
  with_tool(() => {
    expect printed("lay 4x3", "#./##\n") == [
      "#./##\t6 tiles (2 whole, 4 cut), 0 flipped",
      "\t1\t1\t##/#.",
      "\t3\t1\txx/#.",
      "\t4\t1\t#x/#.",
      "\t2\t2\t##/#.",
      "\t1\t3\tx#/x.",
      "\t3\t3\t##/x.",
    ]
  })
}

test "lay answers for each shape in order, and breaks ties by the drawings" with scenarios {
  input = "###/\n#/#/#\n##/\n##/##\n###/#.#/##.\n######/######/######\n"
  with_tool(() => {
    expect printed("lay 3x2", input) == [
      "###/\t2 tiles (2 whole, 0 cut), 0 flipped",
      "\t1\t1\t###/",
      "\t1\t2\t###/",
      "#/#/#\t2 tiles (2 whole, 0 cut), 0 flipped",
      "\t1\t1\t###/",
      "\t1\t2\t###/",
      "##/\t3 tiles (3 whole, 0 cut), 0 flipped",
      "\t1\t1\t#/#",
      "\t2\t1\t#/#",
      "\t3\t1\t#/#",
      "##/##\t2 tiles (1 whole, 1 cut), 0 flipped",
      "\t1\t1\t##/##",
      "\t3\t1\t#x/#x",
      "###/#.#/##.\tcannot tile: no ring fits",
      "######/######/######\t1 tile (0 whole, 1 cut), 0 flipped",
      "\t1\t1\t###/###/xxx/xxx/xxx/xxx",
    ]
  })
}

test "lay reads a room with an alcove and a pillar from a file" with scenarios {
  with_hall(() => {
    scenarios.write_file("u.txt", "###\n#.#\n")
    expect printed("lay hall.txt u.txt") == [
      "###/#.#\t10 tiles (3 whole, 7 cut), 0 flipped",
      "\t1\t1\tx##/x.#",
      "\t3\t1\tx.x/###",
      "\t1\t2\tx.#/xx#",
      "\t3\t2\t###/x.#",
      "\t2\t3\t#.#/###",
      "\t6\t3\t###/#.#",
      "\t1\t4\txx#/x.#",
      "\t5\t4\t#.#/###",
      "\t2\t5\t###/x.x",
      "\t8\t5\t#.x/xxx",
    ]
  })
}

const plan_of_hall = """
  ┌───────┬───────────┐
  │▒▒▒▒▒▒▒│▒▒▒▒▒▒▒▒▒▒▒│
  ├───┐▒▒▒├───────────┤
  │▒▒▒│▒▒▒│▒▒▒▒▒▒▒▒▒▒▒│
  │▒▒▒├───┼───┬───┐▒▒▒├───────────┐
  │▒▒▒│░░░│   │░░░│▒▒▒│░░░░░░░░░░░│
  ├───┤░░░└───┘░░░├───┤░░░┌───┐░░░│
  │▒▒▒│░░░░░░░░░░░│░░░│░░░│░░░│░░░│
  │▒▒▒├───────────┤░░░└───┘░░░├───┤
  │▒▒▒│▒▒▒▒▒▒▒▒▒▒▒│░░░░░░░░░░░│▒▒▒│
  └───┴───────────┴───────────┴───┘
  """

test "lay draws a plan in place of the tile lines" with scenarios {
  with_hall(() => {
    arguments = each("lay hall.txt --plan", "--plan lay hall.txt")
    expect run_command(arguments, input: "###/#.#\n###/#.#/##.\n") == CommandResult {
      stdout: "###/#.#\t10 tiles (3 whole, 7 cut), 0 flipped\n{plan_of_hall}\n"
        + "###/#.#/##.\tcannot tile: no ring fits\n",
    }
  })
}

test "lay marks the flipped tiles, and a mirror-symmetric shape has none" with scenarios {
  with_tool(() => {
    expect printed("lay 7x5 --mirrors", "#####/#..#.\n##..##/.####./.#..#.\n") == [
      "#####/#..#.\t8 tiles (1 whole, 7 cut), 3 flipped",
      "\t1\t1\t.x..x/x####",
      "\t5\t1\t.x/xx/.x/.#/##\tflipped",
      "\t6\t1\t.x/##/.#/.#/##\tflipped",
      "\t1\t2\txxx##/x..#.",
      "\t3\t2\t.#..#/#####",
      "\t1\t4\tx####/x..#.",
      "\t5\t4\t.#..x/####x",
      "\t1\t5\t##/x./x./xx/x.\tflipped",
      "##..##/.####./.#..#.\t7 tiles (1 whole, 6 cut), 0 flipped",
      "\t1\t1\t..x/xxx/.#./.#./x##/..#",
      "\t2\t1\t..x/xxx/.x./.x./###/..#",
      "\t5\t1\txx..xx/.###x./.#..x.",
      "\t2\t2\t##..##/.####./.#..#.",
      "\t7\t3\t..x/#xx/.x./.x./xxx/..x",
      "\t1\t4\tx#..##/.####./.x..x.",
      "\t7\t4\t..#/###/.x./.x./xxx/..x",
    ]
  })
}

test "lay gives a shape with no pattern its line from screen" with scenarios {
  with_tool(() => {
    expect printed("lay 1000x1000 --copies 2 --rings 1", "#####/#..#.\n###/#.#/##.\n") == [
      "#####/#..#.\tundecided: found 1 ring, and no patch of up to 2 copies",
      "###/#.#/##.\tcannot tile: no ring fits",
    ]
  })
}

// The shortcuts fill this shape's board with another pattern.
test "lay uses the general search's patch, as draw does" with scenarios {
  set_time_limit(120s)
  shape = drawn("#.##/###./#.#./..#.")
  found = general.decide(shape, :allowed, Limits { ..default_limits, budget: samples.ample })
  patch = found.patch() else panic("it tiles")
  lines = plain_laying.best_layout(drawn("####/####/###."), shape, :allowed, patch).lines
  with_tool(() => {
    scenarios.write_file("room", "####/####/###.")
    expect printed("lay -m room", notation.one_line(shape))[1..] == lines.map(line => {
      "\t{line.column}\t{line.row}\t{line.drawing}{if line.is_flipped { "\tflipped" } else { "" }}"
    })
  })
}

test "a room such as 3x2 is a rectangle, even if a file has that name" with scenarios {
  with_tool(() => {
    scenarios.write_file("3x2", "#\n")
    expect printed("lay 3x2", "##/\n")
      == ["##/\t3 tiles (3 whole, 0 cut), 0 flipped", "\t1\t1\t#/#", "\t2\t1\t#/#", "\t3\t1\t#/#"]
  })
}
