import server/scenarios { run_command }
import ../main { printed, with_tool }

test "list counts a mirror image as another shape, unless mirrors are allowed" with scenarios {
  with_tool(() => {
    expect printed("list 3") == ["##/#.", "###/"]
    expect printed("list 4").size == 7
    expect printed("list 4 --mirrors").size == 5
    expect run_command("list 0").exit_code == 2
  })
}

test "list prints the shapes in a fixed order" with scenarios {
  with_tool(() => {
    expect printed("list 4")
      == ["###/#..", "##/##", ".##/##.", "###/.#.", "####/", "###/..#", "##./.##"]
    expect printed("list 5 --mirrors") == [
      "###/##.", "###/#../#..", ".###/##..", "####/#...", "###/#.#", ".##/##./#..", "####/.#..",
      "#####/", ".#./###/.#.", "#../###/#..", ".#./###/#..", "..#/###/#..",
    ]
  })
}
