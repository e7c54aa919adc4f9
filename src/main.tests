// These tests run the real main on a simulated machine.
import server/scenarios { CommandResult, run_command }

fn with_tool(scene: fn()) { scenarios.run(main, autostart: false, scene) }

test "list counts a mirror image as another shape, unless mirrors are allowed" with scenarios {
  with_tool(() => {
    expect run_command("list 3") == CommandResult { stdout: "##/#.\n###/\n" }
    expect run_command("list 4").stdout.lines().size == 7
    expect run_command("list 4 --mirrors").stdout.lines().size == 5
    expect run_command("list 0").exit_code == 2
  })
}
