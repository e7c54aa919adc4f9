// Bad input, bad rooms and bad options.
import server/scenarios { run_command }
import ../main { refusal, with_tool }

test "bad input is refused before anything is printed" with scenarios {
  with_tool(() => {
    expect run_command("screen", input: "#/\n#.#/")
      == refusal("line 2: the shape's squares aren't all joined edge to edge")

    expect run_command("screen x") == refusal("\"x\": no such file or folder")
    expect run_command("screen --rings -1").exit_code == 2
  })
}

test "of several bad shapes, the first is named by the line where it starts" with scenarios {
  with_tool(() => {
    expect run_command("screen", input: "##/\n\n#.\n.#\n\n#x\n")
      == refusal("line 3: the shape's squares aren't all joined edge to edge")
  })
}

test "a shape whose box is too large is refused, but margins don't count" with scenarios {
  message = "the shape's box has more than 100000000 places"
  with_tool(() => {
    expect run_command("screen", input: "##/\n{"#".repeat(10_001)}{"/#".repeat(9999)}\n")
      == refusal("line 2: {message}")
    expect run_command("draw", input: "##\n\n{"#".repeat(10_000)}{"\n#".repeat(10_000)}\n")
      == refusal("line 3: {message}")
    expect run_command("screen", input: "{".".repeat(10_001)}{"/.".repeat(10_001)}##\n").stdout
      == "##/\ttiles by slides, in a patch of 1 copy\n"
  })
}

test "a byte order mark is ignored at the start of the input, and nowhere else" with scenarios {
  with_tool(() => {
    expect run_command("screen", input: "\u{feff}##\r\n#\r\n").stdout.starts_with("##/#.\ttiles")
    expect run_command("screen", input: "#/\n\u{feff}#/\n").exit_code == 2
  })
}

test "a mistake far into a long input names its line, and nothing is printed" with scenarios {
  with_tool(() => {
    expect run_command("screen", input: "##\n#\n\n#/\n".repeat(10_000) + "/\nx\n")
      == refusal("line 40001: the shape has no squares")
  })
}

test "the other commands refuse --plan" with scenarios {
  with_tool(() => {
    expect run_command(each("draw --plan", "--plan screen", "list 3 --plan"), input: "#/")
      == refusal("--plan is only for lay (see --help)")
  })
}

test "lay refuses a bad room before it looks at the shapes" with scenarios {
  with_tool(() => {
    scenarios.write_file("two.txt", "###\n###\n\n##\n")
    expect run_command("lay two.txt", input: "#x\n")
      == refusal("room: expected one drawing, but found 2")
    expect run_command("lay 1001x1 missing") == refusal("room: it's more than 1000 wide or high")
    name = each("3X2", "-", "-3x2")
    expect run_command("lay {name}", input: "#/")
      == refusal("room: \"{name}\": no such file or folder")
  })
}

test "lay refuses a shape that's too large, and prints no answers" with scenarios {
  with_tool(() => {
    expect run_command("lay 5x5", input: "##/\n{"#".repeat(51)}/\n")
      == refusal("line 2: the shape is too large to lay")
    expect run_command("lay 5x5", input: "##/\n".repeat(10_000) + "#\n".repeat(51) + "\nx")
      == refusal("line 10001: the shape is too large to lay")
  })
}
