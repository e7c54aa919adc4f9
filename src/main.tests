// These tests run the real main on a simulated machine.
import server/scenarios { CommandResult, run_command }
import ./general/general
import ./layouts/plain_laying
import ./samples { drawn, enlarged }

fn with_tool(scene: fn()) { scenarios.run(main, autostart: false, scene) }

test "list counts a mirror image as another shape, unless mirrors are allowed" with scenarios {
  with_tool(() => {
    expect run_command("list 3") == CommandResult { stdout: "##/#.\n###/\n" }
    expect run_command("list 4").stdout.lines().size == 7
    expect run_command("list 4 --mirrors").stdout.lines().size == 5
    expect run_command("list 0").exit_code == 2
  })
}

test "screen prints a line for each shape, and then the totals" with scenarios {
  input = "##\n#\n\n...#./.####/##.../#....\n#####/#...#\n###/#.#/###\n"
  with_tool(() => {
    scenarios.write_file("shapes", input)
    result = run_command(each("screen -m", "screen -m -", "-m screen shapes"), input: input)
    expect result.stdout.lines() == [
      "##/#.\ttiles by slides, in a patch of 1 copy",
      "...#./.####/##.../#....\ttiles by packing, in a patch of 4 copies",
      "#####/#...#\tcannot tile: it takes 1 ring and no more",
      "###/#.#/###\tcannot tile: no ring fits",
    ]
    expect result.stderr
      == "4 screened: 2 can tile (1 by outline, 1 by packing), 2 cannot, 0 undecided\n"
    expect result.exit_code == 0
  })
}

fn answer(options: Str, shape: Str) -> Text {
  run_command("screen {options}", input: shape).stdout.trim_prefix(shape).trim()
}

test "the options reach the searches" with scenarios {
  with_tool(() => {
    expect answer("", "#####/#..#.").starts_with("cannot tile")
    expect answer("--mirrors", "#####/#..#.")
      == "tiles by flips and half turns, in a patch of 4 copies"
    expect answer("-m --copies 3 --rings 2", "...#./.####/##.../#....")
      == "undecided: found 2 rings, and no patch of up to 3 copies"
    expect answer("--effort 0", "###/#.#/###") == "undecided: found 0 rings (out of effort)"
  })
}

test "a low effort settles what the shortcuts can settle with it" with scenarios {
  set_time_limit(120s)
  with_tool(() => {
    expect answer("--effort 1", "######/#..#..") == "cannot tile: it takes 1 ring and no more"
    expect answer("--effort 1", "..##/..#./####/.#..")
      == "cannot tile: it takes 2 rings and no more"
    expect answer("-m --effort 1000", "##.##/####./####./..#..")
      == "tiles by packing, in a patch of 20 copies"

    drawing = run_command("draw --effort 1", input: "######/#..#..").stdout
    expect drawing.starts_with("######/#..#..  cannot tile: it takes 1 ring and no more\n")
    expect drawing.contains("░")
  })
}

test "a low effort still stops the shortcuts, and keeps what they found" with scenarios {
  set_time_limit(120s)
  with_tool(() => {
    expect answer(
      "-m --copies 0 --effort 10",
      "#########################/##########..#############",
    ) == "undecided: found 1 ring (out of effort)"
    expect answer("-m --effort 1", "##.##/####./####./..#..").ends_with(" copies (out of effort)")
    expect answer("--effort 0", "#/") == "undecided: found 0 rings (out of effort)"
  })
}

// The general search runs out of effort on this shape's first ring.
test "a ring that only the shortcuts find is reported for an undecided shape" with scenarios {
  set_time_limit(120s)
  shape = "#########################/#.......#...............#"
  with_tool(() => {
    expect answer("-m --copies 0 --rings 2", shape) == "cannot tile: it takes 1 ring and no more"
    expect answer("-m --copies 0 --rings 1", shape) == "undecided: found 1 ring"
  })
}

test "shapes too large for the shortcuts keep their own verdicts among small ones" with scenarios {
  (flipper, holed) =
    (notation.one_line(enlarged(drawn("#####/#..#."), 7)), "{"#".repeat(31)}/#.#/###")
  input = "{flipper}\n###/#.#/###\n{holed}\n##/\n"
  with_tool(() => {
    expect run_command("screen -m", input: input).stdout.lines() == [
      "{flipper}\ttiles by flips and half turns, in a patch of 4 copies",
      "###/#.#/###\tcannot tile: no ring fits",
      "{notation.one_line(drawn(holed))}\tcannot tile: no ring fits",
      "##/\ttiles by slides, in a patch of 1 copy",
    ]
    expect answer("--copies 0 --rings 0", flipper) == "undecided: found 0 rings"
  })
}

test "a very long shape and the next get their verdicts at a high effort" with scenarios {
  set_time_limit(120s)
  long = "{"#".repeat(100_000)}/#.#/###"
  with_tool(() => {
    expect answers("screen --copies 0 --effort 100000000", ["##/", long, "###/#.#"]) == [
      "tiles by slides, in a patch of 1 copy",
      no_ring,
      "tiles by half turns, in a patch of 2 copies",
    ]
  })
}

// A solid square that lacks its middle.
fn pierced(side: Int) -> Text {
  (before, after) = (side / 2, side - side / 2 - 1)
  row = "#".repeat(side)
  "{row}/".repeat(before) + "{"#".repeat(before)}.{"#".repeat(after)}" + "/{row}".repeat(after)
}

// Returns what follows each shape's name.
fn answers(arguments: Str, shapes: [Text]) -> List<Text> {
  result = run_command(arguments, input: shapes.join("\n"))
  lines = result.stdout.lines()
  expect result.exit_code == 0 and lines.size == shapes.size
  List.filled_by(
    lines.size,
    i => copy lines[i].trim_prefix("{notation.one_line(drawn(shapes[i]))}\t"),
  )
}

const no_ring: Text = "cannot tile: no ring fits"

test "a large shape with a hole can't tile, even at the least effort" with scenarios {
  set_time_limit(120s)
  (long, wide) = ("#".repeat(1200), "#".repeat(40))
  frame = "{wide}/{"#{".".repeat(38)}#/".repeat(38)}{wide}"
  with_tool(() => {
    expect answers("screen -m --effort 1", [frame, pierced(40), "###/#.#/##."])
      == [no_ring, no_ring, no_ring]
    expect answers("lay 6x6 --effort 1", [pierced(50)]) == [no_ring]
    expect answers("screen", ["{long}/#.#/###", "{long}/#.#/##", "{"#".repeat(200)}/#.#"])
      == [no_ring, no_ring, "tiles by half turns, in a patch of 2 copies"]
  })
}

test "a shape with a hole stays undecided with no effort or no rings" with scenarios {
  (options, length, verdict) = each(
    ("--effort 0", 1200, "undecided: found 0 rings (out of effort)"),
    ("--rings 0 --copies 2", 40, "undecided: found 0 rings, and no patch of up to 2 copies"),
  )
  with_tool(() => {
    expect answers("screen {options}", ["{"#".repeat(length)}/#.#/###", "###/#.#/###"])
      == [verdict, verdict]
  })
}

test "bad input is refused before anything is printed" with scenarios {
  with_tool(() => {
    expect run_command("screen", input: "#/\n#.#/") == CommandResult {
      exit_code: 2,
      stderr: "tiles: line 2: the shape's squares aren't all joined edge to edge\n",
    }

    expect run_command("screen x")
      == CommandResult { exit_code: 2, stderr: "tiles: \"x\": no such file or folder\n" }
    expect run_command("screen --rings -1").exit_code == 2
  })
}

test "a shape whose box is too large is refused, but margins don't count" with scenarios {
  message = "the shape's box has more than 100000000 places"
  with_tool(() => {
    expect run_command("screen", input: "##/\n{"#".repeat(10_001)}{"/#".repeat(9999)}\n")
      == CommandResult { exit_code: 2, stderr: "tiles: line 2: {message}\n" }
    expect run_command("draw", input: "##\n\n{"#".repeat(10_000)}{"\n#".repeat(10_000)}\n")
      == CommandResult { exit_code: 2, stderr: "tiles: line 3: {message}\n" }
    expect run_command("screen", input: "{".".repeat(10_001)}{"/.".repeat(10_001)}##\n").stdout
      == "##/\ttiles by slides, in a patch of 1 copy\n"
  })
}

test "draw shows a repeating patch" with scenarios {
  with_tool(() => {
    drawing = run_command("draw", input: "#").stdout
    expect drawing.starts_with("#/  tiles by slides, in a patch of 1 copy\n┌───┬───┬")
    expect drawing.ends_with("┘\nThe shaded patch repeats every 1 right, and every 1 down.\n\n")
  })
}

test "draw gives a shape that's over 1,000 wide or high its verdict, and no picture"
    with scenarios {
  (row, column) = ("#".repeat(1001), "#/".repeat(1000) + "#")
  (holed, excuse) =
    (notation.one_line(drawn("{row}/#.#/###")), "The shape is too large to draw.\n\n")
  with_tool(() => {
    result = run_command("draw", input: "{row}/\n{column}\n{row}/#.#/###\n{".".repeat(1001)}##/\n")
    expect result == CommandResult {
      stdout: "{row}/  tiles by slides, in a patch of 1 copy\n{excuse}"
        + "{column}  tiles by slides, in a patch of 1 copy\n{excuse}"
        + "{holed}  cannot tile: no ring fits\n{excuse}"
        + run_command("draw", input: "##/").stdout,
    }
  })
}

test "a shape of exactly 1,000 is the largest that's drawn, whatever its verdict" with scenarios {
  (unit, options) = (each("#", "#/"), each("", "--effort 0"))
  with_tool(() => {
    expect run_command("draw {options}", input: unit.repeat(1000)).stdout.contains("█")
    expect run_command("draw {options}", input: unit.repeat(1001)).stdout.lines()[1..]
      == ["The shape is too large to draw.", ""]
  })
}

test "draw shows the deepest surround, whether or not the shape is decided" with scenarios {
  with_tool(() => {
    one_ring = run_command("draw -m", input: "#####/#...#").stdout
    expect one_ring.contains("░") and not one_ring.contains("▒")
    two_rings = run_command("draw -m --copies 0 --rings 2", input: "...#./.####/##.../#....").stdout
    expect two_rings.contains("undecided: found 2 rings\n") and two_rings.contains("▒")
  })
}

const drawing_of_two_rings = """
  ..##/..#./####/.#..  cannot tile: it takes 2 rings and no more
                      ┌───┐   ┌───┐
                      │▒▒▒│   │▒▒▒│
                      │▒▒▒└───┘▒▒▒│   ┌───┐   ┌───┐
                      │▒▒▒▒▒▒▒▒▒▒▒│   │▒▒▒│   │▒▒▒│
                      └───────┐▒▒▒└───┤▒▒▒└───┘▒▒▒│       ┌───────┐
                              │▒▒▒▒▒▒▒│▒▒▒▒▒▒▒▒▒▒▒│       │▒▒▒▒▒▒▒│
      ┌───┐               ┌───┤▒▒▒┌───┴───┬───┐▒▒▒└───┐   │▒▒▒┌───┘
      │▒▒▒│               │▒▒▒│▒▒▒│░░░░░░░│░░░│▒▒▒▒▒▒▒│   │▒▒▒│
  ┌───┘▒▒▒│       ┌───────┘▒▒▒└───┤░░░┌───┘░░░│▒▒▒┌───┴───┘▒▒▒└───┐
  │▒▒▒▒▒▒▒│       │▒▒▒▒▒▒▒▒▒▒▒▒▒▒▒│░░░│░░░░░░░│▒▒▒│▒▒▒▒▒▒▒▒▒▒▒▒▒▒▒│
  └───┐▒▒▒└───────┼───┐▒▒▒┌───────┘░░░└───┐░░░└───┴───┐▒▒▒┌───────┘
      │▒▒▒▒▒▒▒▒▒▒▒│   │▒▒▒│░░░░░░░░░░░░░░░│░░░░░░░░░░░│▒▒▒│
      │▒▒▒┌───┐▒▒▒├───┘▒▒▒├───┐░░░┌───────┤░░░┌───┐░░░├───┴───┐
      │▒▒▒│▒▒▒│▒▒▒│▒▒▒▒▒▒▒│░░░│░░░│███████│░░░│░░░│░░░│▒▒▒▒▒▒▒│
  ┌───┴───┘▒▒▒└───┼───────┘░░░└───┤███┌───┴───┘░░░└───┤▒▒▒┌───┘
  │▒▒▒▒▒▒▒▒▒▒▒▒▒▒▒│░░░░░░░░░░░░░░░│███│░░░░░░░░░░░░░░░│▒▒▒│
  └───┐▒▒▒┌───┬───┴───┐░░░┌───────┘███└───┐░░░┌───────┘▒▒▒└───┐
      │▒▒▒│   │▒▒▒▒▒▒▒│░░░│███████████████│░░░│▒▒▒▒▒▒▒▒▒▒▒▒▒▒▒│
  ┌───┘▒▒▒│   │▒▒▒┌───┘░░░├───┐███┌───┬───┘░░░├───┐▒▒▒┌───────┘
  │▒▒▒▒▒▒▒│   │▒▒▒│░░░░░░░│░░░│███│░░░│░░░░░░░│▒▒▒│▒▒▒│
  └───┬───┴───┘▒▒▒└───┬───┤░░░└───┘░░░├───────┘▒▒▒└───┤
      │▒▒▒▒▒▒▒▒▒▒▒▒▒▒▒│▒▒▒│░░░░░░░░░░░│▒▒▒▒▒▒▒▒▒▒▒▒▒▒▒│
      └───┐▒▒▒┌───────┘▒▒▒└───┬───┐░░░└───┐▒▒▒┌───────┘
          │▒▒▒│▒▒▒▒▒▒▒▒▒▒▒▒▒▒▒│▒▒▒│░░░░░░░│▒▒▒│
          └───┴───┐▒▒▒┌───┬───┘▒▒▒│░░░┌───┘▒▒▒│
                  │▒▒▒│   │▒▒▒▒▒▒▒│░░░│▒▒▒▒▒▒▒│
              ┌───┘▒▒▒│   └───┐▒▒▒└───┴───┬───┘
              │▒▒▒▒▒▒▒│       │▒▒▒▒▒▒▒▒▒▒▒│
              └───────┘       │▒▒▒┌───┐▒▒▒│
                              │▒▒▒│   │▒▒▒│
                              └───┘   └───┘
  """

test "draw shows the rings that the verdict counts, and no other copy" with scenarios {
  with_tool(() => {
    expect run_command("draw", input: "..##/..#./####/.#..\n")
      == CommandResult { stdout: "{drawing_of_two_rings}\n\n" }
  })
}

test "a byte order mark is ignored at the start of the input, and nowhere else" with scenarios {
  with_tool(() => {
    expect run_command("screen", input: "\u{feff}##\r\n#\r\n").stdout.starts_with("##/#.\ttiles")
    expect run_command("screen", input: "#/\n\u{feff}#/\n").exit_code == 2
  })
}

test "a mistake far into a long input names its line, and nothing is printed" with scenarios {
  with_tool(() => {
    expect run_command("screen", input: "##\n#\n\n#/\n".repeat(10_000) + "/\nx\n")
      == CommandResult { exit_code: 2, stderr: "tiles: line 40001: the shape has no squares\n" }
  })
}

// Returns the lines that a command prints, and expects it to succeed quietly.
fn laid(arguments: Str, input: Str) -> List<Text> {
  result = run_command(arguments, input: input)
  expect result.exit_code == 0 and result.stderr == "" and result.stdout.ends_with("\n")
  result.stdout.lines().map(line => copy line)
}

test "lay prints the totals, and a line for each tile" with scenarios {
  with_tool(() => {
    expect laid("lay 4x3", "#./##\n") == [
      "#./##\t6 tiles (2 whole, 4 cut), 0 flipped",
      "\t1\t1\t##/#.",
      "\t3\t1\txx/#.",
      "\t4\t1\t#x/#.",
      "\t2\t2\t##/#.",
      "\t1\t3\tx#/x.",
      "\t3\t3\t##/x.",
    ]
  })
}

test "lay answers for each shape in order, and breaks ties by the drawings" with scenarios {
  input = "###/\n#/#/#\n##/\n##/##\n###/#.#/##.\n######/######/######\n"
  with_tool(() => {
    expect laid("lay 3x2", input) == [
      "###/\t2 tiles (2 whole, 0 cut), 0 flipped",
      "\t1\t1\t###/",
      "\t1\t2\t###/",
      "#/#/#\t2 tiles (2 whole, 0 cut), 0 flipped",
      "\t1\t1\t###/",
      "\t1\t2\t###/",
      "##/\t3 tiles (3 whole, 0 cut), 0 flipped",
      "\t1\t1\t#/#",
      "\t2\t1\t#/#",
      "\t3\t1\t#/#",
      "##/##\t2 tiles (1 whole, 1 cut), 0 flipped",
      "\t1\t1\t##/##",
      "\t3\t1\t#x/#x",
      "###/#.#/##.\tcannot tile: no ring fits",
      "######/######/######\t1 tile (0 whole, 1 cut), 0 flipped",
      "\t1\t1\t###/###/xxx/xxx/xxx/xxx",
    ]
  })
}

const hall = "\n  #####\n  #####\n  ##.#####\n  ########\n  ########\n"

test "lay reads a room with an alcove and a pillar from a file" with scenarios {
  with_tool(() => {
    scenarios.write_file("hall.txt", hall)
    scenarios.write_file("u.txt", "###\n#.#\n")
    expect laid("lay hall.txt u.txt", "") == [
      "###/#.#\t10 tiles (3 whole, 7 cut), 0 flipped",
      "\t1\t1\tx##/x.#",
      "\t3\t1\tx.x/###",
      "\t1\t2\tx.#/xx#",
      "\t3\t2\t###/x.#",
      "\t2\t3\t#.#/###",
      "\t6\t3\t###/#.#",
      "\t1\t4\txx#/x.#",
      "\t5\t4\t#.#/###",
      "\t2\t5\t###/x.x",
      "\t8\t5\t#.x/xxx",
    ]
  })
}

const plan_of_hall = """
  ┌───────┬───────────┐
  │▒▒▒▒▒▒▒│▒▒▒▒▒▒▒▒▒▒▒│
  ├───┐▒▒▒├───────────┤
  │▒▒▒│▒▒▒│▒▒▒▒▒▒▒▒▒▒▒│
  │▒▒▒├───┼───┬───┐▒▒▒├───────────┐
  │▒▒▒│░░░│   │░░░│▒▒▒│░░░░░░░░░░░│
  ├───┤░░░└───┘░░░├───┤░░░┌───┐░░░│
  │▒▒▒│░░░░░░░░░░░│░░░│░░░│░░░│░░░│
  │▒▒▒├───────────┤░░░└───┘░░░├───┤
  │▒▒▒│▒▒▒▒▒▒▒▒▒▒▒│░░░░░░░░░░░│▒▒▒│
  └───┴───────────┴───────────┴───┘
  """

test "lay draws a plan in place of the tile lines" with scenarios {
  with_tool(() => {
    scenarios.write_file("hall.txt", hall)
    arguments = each("lay hall.txt --plan", "--plan lay hall.txt")
    expect run_command(arguments, input: "###/#.#\n###/#.#/##.\n") == CommandResult {
      stdout: "###/#.#\t10 tiles (3 whole, 7 cut), 0 flipped\n{plan_of_hall}\n"
        + "###/#.#/##.\tcannot tile: no ring fits\n",
    }
  })
}

test "the other commands refuse --plan" with scenarios {
  with_tool(() => {
    expect run_command(each("draw --plan", "--plan screen", "list 3 --plan"), input: "#/")
      == refusal("--plan is only for lay (see --help)")
  })
}

test "lay marks the flipped tiles, and a mirror-symmetric shape has none" with scenarios {
  with_tool(() => {
    expect laid("lay 7x5 --mirrors", "#####/#..#.\n##..##/.####./.#..#.\n") == [
      "#####/#..#.\t8 tiles (1 whole, 7 cut), 3 flipped",
      "\t1\t1\t.x..x/x####",
      "\t5\t1\t.x/xx/.x/.#/##\tflipped",
      "\t6\t1\t.x/##/.#/.#/##\tflipped",
      "\t1\t2\txxx##/x..#.",
      "\t3\t2\t.#..#/#####",
      "\t1\t4\tx####/x..#.",
      "\t5\t4\t.#..x/####x",
      "\t1\t5\t##/x./x./xx/x.\tflipped",
      "##..##/.####./.#..#.\t7 tiles (1 whole, 6 cut), 0 flipped",
      "\t1\t1\t..x/xxx/.#./.#./x##/..#",
      "\t2\t1\t..x/xxx/.x./.x./###/..#",
      "\t5\t1\txx..xx/.###x./.#..x.",
      "\t2\t2\t##..##/.####./.#..#.",
      "\t7\t3\t..x/#xx/.x./.x./xxx/..x",
      "\t1\t4\tx#..##/.####./.x..x.",
      "\t7\t4\t..#/###/.x./.x./xxx/..x",
    ]
  })
}

test "lay gives a shape with no pattern its line from screen" with scenarios {
  with_tool(() => {
    expect laid("lay 1000x1000 --copies 2 --rings 1", "#####/#..#.\n###/#.#/##.\n") == [
      "#####/#..#.\tundecided: found 1 ring, and no patch of up to 2 copies",
      "###/#.#/##.\tcannot tile: no ring fits",
    ]
  })
}

fn refusal(message: Str) -> CommandResult {
  CommandResult { exit_code: 2, stderr: "tiles: {message}\n" }
}

test "lay refuses a bad room before it looks at the shapes" with scenarios {
  with_tool(() => {
    scenarios.write_file("two.txt", "###\n###\n\n##\n")
    expect run_command("lay two.txt", input: "#x\n")
      == refusal("room: expected one drawing, but found 2")
    expect run_command("lay 1001x1 missing") == refusal("room: it's more than 1000 wide or high")
    name = each("3X2", "-", "-3x2")
    expect run_command("lay {name}", input: "#/")
      == refusal("room: \"{name}\": no such file or folder")
  })
}

test "lay refuses a shape that's too large, and prints no answers" with scenarios {
  with_tool(() => {
    expect run_command("lay 5x5", input: "##/\n{"#".repeat(51)}/\n")
      == refusal("line 2: the shape is too large to lay")
    expect run_command("lay 5x5", input: "##/\n".repeat(10_000) + "#\n".repeat(51) + "\nx")
      == refusal("line 10001: the shape is too large to lay")
  })
}

// The shortcuts fill this shape's board with another pattern.
test "lay uses the general search's patch, as draw does" with scenarios {
  set_time_limit(120s)
  shape = drawn("#.##/###./#.#./..#.")
  found = general.decide(shape, :allowed, Limits { copies: 32, rings: 5, budget: samples.ample })
  patch = found.patch() else panic("it tiles")
  lines = plain_laying.best_layout(drawn("####/####/###."), shape, :allowed, patch).lines
  with_tool(() => {
    scenarios.write_file("room", "####/####/###.")
    expect laid("lay -m room", notation.one_line(shape))[1..] == lines.map(line => {
      "\t{line.column}\t{line.row}\t{line.drawing}{if line.is_flipped { "\tflipped" } else { "" }}"
    })
  })
}

test "lay reverses a pattern that cuts fewer tiles that way, and says so" with scenarios {
  with_tool(() => {
    scenarios.write_file("hall.txt", hall)
    expect laid("lay hall.txt", "#####/.#.#.\n") == [
      "#####/.#.#.\t7 tiles (2 whole, 5 cut), 0 flipped, pattern reversed",
      "\t1\t1\t#####/.#.#.",
      "\t1\t2\t.#.#./x##x#",
      "\t5\t2\t.x.x./#xxxx",
      "\t5\t3\t####x/.#.#.",
      "\t1\t4\tx####/.#.#.",
      "\t5\t4\t.#.#./#####",
      "\t2\t5\t.x.#./xxxxx",
    ]
  })
}

const reversed_plan_of_hall = """
  ┌───────────────────┐
  │░░░░░░░░░░░░░░░░░░░│
  ├───┐░░░┌───┐░░░┌───┤
  │▒▒▒│░░░│▒▒▒│░░░│▒▒▒│
  │▒▒▒└───┼───┼───┼───┴───────────┐
  │▒▒▒▒▒▒▒│   │▒▒▒│▒▒▒▒▒▒▒▒▒▒▒▒▒▒▒│
  ├───────┴───┴───┼───┐▒▒▒┌───┐▒▒▒│
  │▒▒▒▒▒▒▒▒▒▒▒▒▒▒▒│░░░│▒▒▒│░░░│▒▒▒│
  │▒▒▒┌───┐▒▒▒┌───┘░░░└───┘░░░└───┤
  │▒▒▒│▒▒▒│▒▒▒│░░░░░░░░░░░░░░░░░░░│
  └───┴───┴───┴───────────────────┘
  """

test "a plan shows a reversed pattern as it lies in the room" with scenarios {
  with_tool(() => {
    scenarios.write_file("hall.txt", hall)
    expect run_command("lay hall.txt --plan", input: "#####/.#.#.\n") == CommandResult {
      stdout: "#####/.#.#.\t7 tiles (2 whole, 5 cut), 0 flipped, pattern reversed\n"
        + "{reversed_plan_of_hall}\n",
    }
  })
}

test "the hall drawn backwards needs no reversing" with scenarios {
  with_tool(() => {
    scenarios.write_file("other.txt", "...#####\n...#####\n#####.##\n########\n########\n")
    expect laid("lay other.txt", "#####/.#.#.\n") == [
      "#####/.#.#.\t7 tiles (2 whole, 5 cut), 0 flipped",
      "\t4\t1\t#####/.#.#.",
      "\t4\t2\t.x.x./xxxx#",
      "\t6\t2\t.#.#./#x##x",
      "\t1\t3\tx####/.#.#.",
      "\t2\t4\t.#.#./#####",
      "\t5\t4\t####x/.#.#.",
      "\t7\t5\t.#.x./xxxxx",
    ]
  })
}

test "lay decides for each shape whether to reverse its pattern" with scenarios {
  with_tool(() => {
    scenarios.write_file("hall.txt", hall)
    expect laid("lay hall.txt", "#.../####/#...\n#../###/#..\n") == [
      "#.../####/#...\t9 tiles (1 whole, 8 cut), 0 flipped, pattern reversed",
      "\t1\t1\tx.../xx##/x...",
      "\t3\t1\t...#/x###/...x",
      "\t4\t1\t#.../##xx/#...",
      "\t5\t1\t...x/xxxx/...#",
      "\t1\t3\t...#/xxx#/...#",
      "\t2\t3\t#.../####/#...",
      "\t5\t3\t...x/####/...#",
      "\t6\t4\t...#/####/...x",
      "\t7\t4\t#.../##xx/x...",
      "#../###/#..\t11 tiles (3 whole, 8 cut), 0 flipped",
      "\t1\t1\txxx/.x./.#.",
      "\t2\t1\t.x./.#./###",
      "\t3\t1\t###/.#./.#.",
      "\t5\t2\t.#./.#./###",
      "\t1\t3\t##x/.#./.#.",
      "\t6\t3\t###/.#./.#.",
      "\t1\t4\t.x./.x./xx#",
      "\t3\t4\t.#./.#./xxx",
      "\t8\t4\t.#./.#./xxx",
      "\t1\t5\txx#/.x./.x.",
      "\t4\t5\t###/.x./.x.",
    ]
  })
}

test "without mirrors, a shape that isn't mirror-symmetric is never reversed" with scenarios {
  with_tool(() => {
    scenarios.write_file("hall.txt", hall)
    expect laid("lay hall.txt", "####/#...\n") == [
      "####/#...\t10 tiles (3 whole, 7 cut), 0 flipped",
      "\t1\t1\t...x/####",
      "\t5\t1\t...#/####",
      "\t1\t2\t...#/xxx#",
      "\t2\t3\t...#/xx##",
      "\t4\t3\t...x/x###",
      "\t7\t3\t...#/####",
      "\t8\t3\t...x/#xxx",
      "\t3\t4\t...#/x###",
      "\t8\t4\t...#/####",
      "\t4\t5\t...#/xxxx",
    ]
  })
}

test "with mirrors, lay reverses the patterns of one copy too" with scenarios {
  with_tool(() => {
    scenarios.write_file("hall.txt", hall)
    expect laid("lay hall.txt -m", "####/#...\n.##/##.\n..#/###/#..\n") == [
      "####/#...\t10 tiles (4 whole, 6 cut), 10 flipped, pattern reversed",
      "\t1\t1\txxxx/...#\tflipped",
      "\t2\t1\t####/...#\tflipped",
      "\t1\t2\t####/...#\tflipped",
      "\t1\t3\tx##x/...#\tflipped",
      "\t5\t3\t####/...#\tflipped",
      "\t1\t4\txx##/...#\tflipped",
      "\t4\t4\t####/...#\tflipped",
      "\t1\t5\txxx#/...x\tflipped",
      "\t3\t5\t####/...x\tflipped",
      "\t8\t5\t#xxx/...x\tflipped",
      ".##/##.\t12 tiles (4 whole, 8 cut), 12 flipped, pattern reversed",
      "\t1\t1\t##./.##\tflipped",
      "\t3\t1\txx./.##\tflipped",
      "\t5\t1\t#x./.xx\tflipped",
      "\t1\t2\tx#./.##\tflipped",
      "\t4\t2\t##./.##\tflipped",
      "\t4\t3\tx#./.##\tflipped",
      "\t7\t3\t##./.#x\tflipped",
      "\t1\t4\txx./.x#\tflipped",
      "\t2\t4\t##./.##\tflipped",
      "\t6\t4\t##./.##\tflipped",
      "\t1\t5\t##./.xx\tflipped",
      "\t5\t5\t##./.xx\tflipped",
      "..#/###/#..\t11 tiles (3 whole, 8 cut), 0 flipped",
      "\t1\t1\txx./.x./.##",
      "\t3\t1\t##./.#./.##",
      "\t5\t1\txx./.#./.#x",
      "\t1\t2\txx./.x./.x#",
      "\t2\t2\t##./.x./.##",
      "\t1\t3\t##./.#./.##",
      "\t6\t3\t##./.#./.##",
      "\t8\t3\txx./.#./.#x",
      "\t1\t4\tx#./.#./.xx",
      "\t5\t4\t##./.#./.xx",
      "\t4\t5\t##./.x./.xx",
    ]
  })
}

test "a reversed layout's tiles are flipped by the usual rule" with scenarios {
  with_tool(() => {
    scenarios.write_file("hall.txt", hall)
    expect laid("lay hall.txt --mirrors", ".###/##../.#..\n#####/#..#.\n#####/.#.#.\n###/#.#/##.\n")
      == [
        ".###/##../.#..\t8 tiles (2 whole, 6 cut), 8 flipped, pattern reversed",
        "\t1\t1\t.x../xx../.x##\tflipped",
        "\t3\t1\t.x../xx../.###\tflipped",
        "\t1\t2\tx##./..#x/..#.\tflipped",
        "\t3\t2\t###./..##/..#.\tflipped",
        "\t1\t3\t.#../x#../.###\tflipped",
        "\t4\t3\t.#../##../.###\tflipped",
        "\t7\t3\t.#../##../.##x\tflipped",
        "\t8\t3\txxx./..#x/..#.\tflipped",
        "#####/#..#.\t8 tiles (1 whole, 7 cut), 4 flipped",
        "\t1\t1\txx/#./#./##/#.\tflipped",
        "\t2\t1\t####x/#..#.",
        "\t3\t2\t##/x./#./##/x.\tflipped",
        "\t4\t3\t#####/#..#.",
        "\t2\t4\t.#/##/.x/.x/xx\tflipped",
        "\t5\t4\t##/#./x./xx/x.\tflipped",
        "\t8\t4\t.x..x/#xxxx",
        "\t6\t5\t###xx/x..x.",
        "#####/.#.#.\t7 tiles (2 whole, 5 cut), 0 flipped, pattern reversed",
        "\t1\t1\t#####/.#.#.",
        "\t1\t2\t.#.#./x##x#",
        "\t5\t2\t.x.x./#xxxx",
        "\t5\t3\t####x/.#.#.",
        "\t1\t4\tx####/.#.#.",
        "\t5\t4\t.#.#./#####",
        "\t2\t5\t.x.#./xxxxx",
        "###/#.#/##.\tcannot tile: no ring fits",
      ]
  })
}

test "a plain rectangle is never laid reversed" with scenarios {
  with_tool(() => {
    expect laid("lay 6x4 -m", "####/#...\n#####/.#.#.\n") == [
      "####/#...\t8 tiles (3 whole, 5 cut), 0 flipped",
      "\t1\t1\t####/#...",
      "\t5\t1\txxxx/#...",
      "\t6\t1\t#xxx/#...",
      "\t2\t2\t####/#...",
      "\t1\t3\txxx#/x...",
      "\t3\t3\t####/#...",
      "\t1\t4\txx##/x...",
      "\t4\t4\t###x/x...",
      "#####/.#.#.\t6 tiles (1 whole, 5 cut), 0 flipped",
      "\t1\t1\t.x.#./xxx##",
      "\t2\t1\t#####/.#.#.",
      "\t4\t2\t.#.#./####x",
      "\t1\t3\txxx##/.x.#.",
      "\t2\t4\t.x.#./xxxxx",
      "\t3\t4\t####x/.x.x.",
    ]
  })
}

test "the defaults are the ones that README.md gives" with scenarios {
  with_tool(() => {
    help = run_command("--help").stdout
    expect ["32", "5", "10000"].all(value => help.contains("({value} by default)"))
  })
}
