// Helpers for the tests in commands/, which run the real main on a simulated machine.
import server/scenarios { CommandResult, run_command }
import ./samples { drawn }

pub fn with_tool(scene: fn()) { scenarios.run(main, autostart: false, scene) }

// The file hall.txt has a room with an alcove and a pillar.
pub fn with_hall(scene: fn()) {
  with_tool(() => {
    scenarios.write_file("hall.txt", "\n  #####\n  #####\n  ##.#####\n  ########\n  ########\n")
    scene()
  })
}

// Returns the lines that a command prints, and expects it to succeed quietly.
pub fn printed(arguments: Str, input: Str = "") -> List<Text> {
  result = run_command(arguments, input: input)
  expect result.exit_code == 0 and result.stderr == "" and result.stdout.ends_with("\n")
  result.stdout.lines().map(line => copy line)
}

// Returns what follows each shape's name.
pub fn answers(arguments: Str, shapes: [Text]) -> List<Text> {
  result = run_command(arguments, input: shapes.join("\n"))
  lines = result.stdout.lines()
  expect result.exit_code == 0 and lines.size == shapes.size
  List.filled_by(lines.size, i => {
    name = notation.one_line(drawn(shapes[i]))
    copy (lines[i].strip_prefix("{name}\t") else panic("a line starts with its shape's name"))
  })
}

// Returns what `screen` says of one shape.
pub fn answer(options: Str, shape: Text) -> Text { answers("screen {options}", [shape])[0] }

// What a command that's refused comes to.
pub fn refusal(message: Str) -> CommandResult {
  CommandResult { exit_code: 2, stderr: "tiles: {message}\n" }
}

test "the defaults are the ones that README.md gives" with scenarios {
  with_tool(() => {
    help = run_command("--help").stdout
    expect ["32", "5", "10000"].all(value => help.contains("({value} by default)"))
  })
}
