import server/scenarios { run_command }
import ../input/notation
import ../main { answer, answers, with_tool }
import ../samples { drawn, enlarged }

const no_ring: Text = "cannot tile: no ring fits"

// A solid square that lacks its middle.
fn pierced(side: Int) -> Text {
  (before, after) = (side / 2, side - side / 2 - 1)
  row = "#".repeat(side)
  "{row}/".repeat(before) + "{"#".repeat(before)}.{"#".repeat(after)}" + "/{row}".repeat(after)
}

test "screen prints a line for each shape, and then the totals" with scenarios {
  input = "##\n#\n\n...#./.####/##.../#....\n#####/#...#\n###/#.#/###\n"
  with_tool(() => {
    scenarios.write_file("shapes", input)
    result = run_command(each("screen -m", "screen -m -", "-m screen shapes"), input: input)
    expect result.stdout.lines() == [
      "##/#.\ttiles by slides, in a patch of 1 copy",
      "...#./.####/##.../#....\ttiles by packing, in a patch of 4 copies",
      "#####/#...#\tcannot tile: it takes 1 ring and no more",
      "###/#.#/###\tcannot tile: no ring fits",
    ]
    expect result.stderr
      == "4 screened: 2 can tile (1 by outline, 1 by packing), 2 cannot, 0 undecided\n"
    expect result.exit_code == 0
  })
}

test "the options reach the searches" with scenarios {
  with_tool(() => {
    expect answer("", "#####/#..#.").starts_with("cannot tile")
    expect answer("--mirrors", "#####/#..#.")
      == "tiles by flips and half turns, in a patch of 4 copies"
    expect answer("-m --copies 3 --rings 2", "...#./.####/##.../#....")
      == "undecided: found 2 rings, and no patch of up to 3 copies"
    expect answer("--effort 0", "###/#.#/###") == "undecided: found 0 rings (out of effort)"
  })
}

test "shapes too large for the shortcuts keep their own verdicts among small ones" with scenarios {
  (flipper, holed) =
    (notation.one_line(enlarged(drawn("#####/#..#."), 7)), "{"#".repeat(31)}/#.#/###")
  with_tool(() => {
    expect answers("screen -m", [flipper, "###/#.#/###", holed, "##/"]) == [
      "tiles by flips and half turns, in a patch of 4 copies",
      no_ring,
      no_ring,
      "tiles by slides, in a patch of 1 copy",
    ]
    expect answer("--copies 0 --rings 0", flipper) == "undecided: found 0 rings"
  })
}

test "a large shape with a hole can't tile, even at the least effort" with scenarios {
  set_time_limit(120s)
  (long, wide) = ("#".repeat(1200), "#".repeat(40))
  frame = "{wide}/{"#{".".repeat(38)}#/".repeat(38)}{wide}"
  with_tool(() => {
    expect answers("screen -m --effort 1", [frame, pierced(40), "###/#.#/##."])
      == [no_ring, no_ring, no_ring]
    expect answers("lay 6x6 --effort 1", [pierced(50)]) == [no_ring]
    expect answers("screen", ["{long}/#.#/###", "{long}/#.#/##", "{"#".repeat(200)}/#.#"])
      == [no_ring, no_ring, "tiles by half turns, in a patch of 2 copies"]
  })
}

test "a shape with a hole stays undecided with no effort or no rings" with scenarios {
  (options, length, verdict) = each(
    ("--effort 0", 1200, "undecided: found 0 rings (out of effort)"),
    ("--rings 0 --copies 2", 40, "undecided: found 0 rings, and no patch of up to 2 copies"),
  )
  with_tool(() => {
    expect answers("screen {options}", ["{"#".repeat(length)}/#.#/###", "###/#.#/###"])
      == [verdict, verdict]
  })
}

test "screen names each kind of verdict, for a file as Windows would save it" with scenarios {
  file = "\u{feff}  .####\r\n  ###..\r\n  ##...\r\n\r\n"
    + ".####/.#.##/##...\r\n####/#..#/##../.#..\r\n.####/####./.#...\r\n"
    + ".####/###../..#../..#..\r\n#####/##..#/.#...\r\n####/##.#/.##.\r\n"
    + ".####/.#.#./.#.../##...\r\n..###/####./..#../..#..\r\n"
  with_tool(() => {
    scenarios.write_file("shapes.txt", file)
    result = run_command("screen -m shapes.txt")
    expect result.stdout.lines() == [
      ".####/###../##...\ttiles by slides, in a patch of 1 copy",
      ".####/.#.##/##...\ttiles by quarter turns, in a patch of 4 copies",
      "####/#..#/##../.#..\ttiles by packing, in a patch of 4 copies",
      ".####/####./.#...\ttiles by half turns, in a patch of 2 copies",
      ".####/###../..#../..#..\ttiles by flips and half turns, in a patch of 4 copies",
      "#####/##..#/.#...\ttiles by flips, in a patch of 2 copies",
      "####/##.#/.##.\tcannot tile: no ring fits",
      ".####/.#.#./.#.../##...\tcannot tile: it takes 2 rings and no more",
      "..###/####./..#../..#..\tcannot tile: it takes 1 ring and no more",
    ]
    expect result.stderr
      == "9 screened: 6 can tile (5 by outline, 1 by packing), 3 cannot, 0 undecided\n"
    expect result.exit_code == 0
  })
}
