// What a low or a high --effort does to a verdict.
import server/scenarios { run_command }
import ../main { answer, answers, with_tool }

test "a low effort settles what the shortcuts can settle with it" with scenarios {
  set_time_limit(120s)
  with_tool(() => {
    expect answer("--effort 1", "######/#..#..") == "cannot tile: it takes 1 ring and no more"
    expect answer("--effort 1", "..##/..#./####/.#..")
      == "cannot tile: it takes 2 rings and no more"
    expect answer("-m --effort 1000", "##.##/####./####./..#..")
      == "tiles by packing, in a patch of 20 copies"

    drawing = run_command("draw --effort 1", input: "######/#..#..").stdout
    expect drawing.starts_with("######/#..#..  cannot tile: it takes 1 ring and no more\n")
    expect drawing.contains("░")
  })
}

test "a low effort still stops the shortcuts, and keeps what they found" with scenarios {
  set_time_limit(120s)
  with_tool(() => {
    expect answer(
      "-m --copies 0 --effort 10",
      "#########################/##########..#############",
    ) == "undecided: found 1 ring (out of effort)"
    expect answer("-m --effort 1", "##.##/####./####./..#..").ends_with(" copies (out of effort)")
    expect answer("--effort 0", "#/") == "undecided: found 0 rings (out of effort)"
  })
}

// The general search runs out of effort on this shape's first ring.
test "a ring that only the shortcuts find is reported for an undecided shape" with scenarios {
  set_time_limit(120s)
  shape = "#########################/#.......#...............#"
  with_tool(() => {
    expect answer("-m --copies 0 --rings 2", shape) == "cannot tile: it takes 1 ring and no more"
    expect answer("-m --copies 0 --rings 1", shape) == "undecided: found 1 ring"
  })
}

test "a very long shape and the next get their verdicts at a high effort" with scenarios {
  set_time_limit(120s)
  long = "{"#".repeat(100_000)}/#.#/###"
  with_tool(() => {
    expect answers("screen --copies 0 --effort 100000000", ["##/", long, "###/#.#"]) == [
      "tiles by slides, in a patch of 1 copy",
      "cannot tile: no ring fits",
      "tiles by half turns, in a patch of 2 copies",
    ]
  })
}
