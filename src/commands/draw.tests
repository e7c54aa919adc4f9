import server/scenarios { CommandResult, run_command }
import ../input/notation
import ../main { with_tool }
import ../samples { drawn }

test "draw shows a repeating patch" with scenarios {
  with_tool(() => {
    drawing = run_command("draw", input: "#").stdout
    expect drawing.starts_with("#/  tiles by slides, in a patch of 1 copy\n┌───┬───┬")
    expect drawing.ends_with("┘\nThe shaded patch repeats every 1 right, and every 1 down.\n\n")
  })
}

test "draw shows the deepest surround, whether or not the shape is decided" with scenarios {
  with_tool(() => {
    one_ring = run_command("draw -m", input: "#####/#...#").stdout
    expect one_ring.contains("░") and not one_ring.contains("▒")
    two_rings = run_command("draw -m --copies 0 --rings 2", input: "...#./.####/##.../#....").stdout
    expect two_rings.contains("undecided: found 2 rings\n") and two_rings.contains("▒")
  })
}

const drawing_of_two_rings = """
  ..##/..#./####/.#..  cannot tile: it takes 2 rings and no more
                      ┌───┐   ┌───┐
                      │▒▒▒│   │▒▒▒│
                      │▒▒▒└───┘▒▒▒│   ┌───┐   ┌───┐
                      │▒▒▒▒▒▒▒▒▒▒▒│   │▒▒▒│   │▒▒▒│
                      └───────┐▒▒▒└───┤▒▒▒└───┘▒▒▒│       ┌───────┐
                              │▒▒▒▒▒▒▒│▒▒▒▒▒▒▒▒▒▒▒│       │▒▒▒▒▒▒▒│
      ┌───┐               ┌───┤▒▒▒┌───┴───┬───┐▒▒▒└───┐   │▒▒▒┌───┘
      │▒▒▒│               │▒▒▒│▒▒▒│░░░░░░░│░░░│▒▒▒▒▒▒▒│   │▒▒▒│
  ┌───┘▒▒▒│       ┌───────┘▒▒▒└───┤░░░┌───┘░░░│▒▒▒┌───┴───┘▒▒▒└───┐
  │▒▒▒▒▒▒▒│       │▒▒▒▒▒▒▒▒▒▒▒▒▒▒▒│░░░│░░░░░░░│▒▒▒│▒▒▒▒▒▒▒▒▒▒▒▒▒▒▒│
  └───┐▒▒▒└───────┼───┐▒▒▒┌───────┘░░░└───┐░░░└───┴───┐▒▒▒┌───────┘
      │▒▒▒▒▒▒▒▒▒▒▒│   │▒▒▒│░░░░░░░░░░░░░░░│░░░░░░░░░░░│▒▒▒│
      │▒▒▒┌───┐▒▒▒├───┘▒▒▒├───┐░░░┌───────┤░░░┌───┐░░░├───┴───┐
      │▒▒▒│▒▒▒│▒▒▒│▒▒▒▒▒▒▒│░░░│░░░│███████│░░░│░░░│░░░│▒▒▒▒▒▒▒│
  ┌───┴───┘▒▒▒└───┼───────┘░░░└───┤███┌───┴───┘░░░└───┤▒▒▒┌───┘
  │▒▒▒▒▒▒▒▒▒▒▒▒▒▒▒│░░░░░░░░░░░░░░░│███│░░░░░░░░░░░░░░░│▒▒▒│
  └───┐▒▒▒┌───┬───┴───┐░░░┌───────┘███└───┐░░░┌───────┘▒▒▒└───┐
      │▒▒▒│   │▒▒▒▒▒▒▒│░░░│███████████████│░░░│▒▒▒▒▒▒▒▒▒▒▒▒▒▒▒│
  ┌───┘▒▒▒│   │▒▒▒┌───┘░░░├───┐███┌───┬───┘░░░├───┐▒▒▒┌───────┘
  │▒▒▒▒▒▒▒│   │▒▒▒│░░░░░░░│░░░│███│░░░│░░░░░░░│▒▒▒│▒▒▒│
  └───┬───┴───┘▒▒▒└───┬───┤░░░└───┘░░░├───────┘▒▒▒└───┤
      │▒▒▒▒▒▒▒▒▒▒▒▒▒▒▒│▒▒▒│░░░░░░░░░░░│▒▒▒▒▒▒▒▒▒▒▒▒▒▒▒│
      └───┐▒▒▒┌───────┘▒▒▒└───┬───┐░░░└───┐▒▒▒┌───────┘
          │▒▒▒│▒▒▒▒▒▒▒▒▒▒▒▒▒▒▒│▒▒▒│░░░░░░░│▒▒▒│
          └───┴───┐▒▒▒┌───┬───┘▒▒▒│░░░┌───┘▒▒▒│
                  │▒▒▒│   │▒▒▒▒▒▒▒│░░░│▒▒▒▒▒▒▒│
              ┌───┘▒▒▒│   └───┐▒▒▒└───┴───┬───┘
              │▒▒▒▒▒▒▒│       │▒▒▒▒▒▒▒▒▒▒▒│
              └───────┘       │▒▒▒┌───┐▒▒▒│
                              │▒▒▒│   │▒▒▒│
                              └───┘   └───┘
  """

test "draw shows the rings that the verdict counts, and no other copy" with scenarios {
  with_tool(() => {
    expect run_command("draw", input: "..##/..#./####/.#..\n")
      == CommandResult { stdout: "{drawing_of_two_rings}\n\n" }
  })
}

test "draw gives a shape that's over 1,000 wide or high its verdict, and no picture"
    with scenarios {
  (row, column) = ("#".repeat(1001), "#/".repeat(1000) + "#")
  (holed, excuse) =
    (notation.one_line(drawn("{row}/#.#/###")), "The shape is too large to draw.\n\n")
  with_tool(() => {
    result = run_command("draw", input: "{row}/\n{column}\n{row}/#.#/###\n{".".repeat(1001)}##/\n")
    expect result == CommandResult {
      stdout: "{row}/  tiles by slides, in a patch of 1 copy\n{excuse}"
        + "{column}  tiles by slides, in a patch of 1 copy\n{excuse}"
        + "{holed}  cannot tile: no ring fits\n{excuse}"
        + run_command("draw", input: "##/").stdout,
    }
  })
}

test "a shape of exactly 1,000 is the largest that's drawn, whatever its verdict" with scenarios {
  (unit, options) = (each("#", "#/"), each("", "--effort 0"))
  with_tool(() => {
    expect run_command("draw {options}", input: unit.repeat(1000)).stdout.contains("█")
    expect run_command("draw {options}", input: unit.repeat(1001)).stdout.lines()[1..]
      == ["The shape is too large to draw.", ""]
  })
}

const drawing_of_packing = """
  ...#./.####/##.../#....  tiles by packing, in a patch of 4 copies
  ┌───┬───────────────┬───┬───┬───────────────┬───────┬───────┬───────┬───┬───┐
  │   │               │   │   │               │       │       │       │   │   │
  ├───┘   ┌───────┬───┴───┘   └───┐   ┌───┬───┴───────┘   ┌───┘   ┌───┘   ├───┤
  │       │       │               │   │   │               │       │       │   │
  │   ┌───┘   ┌───┘   ┌───────┬───┴───┘   └───┐   ┌───┬───┴───────┘   ┌───┘   │
  │   │       │       │       │               │   │███│               │       │
  ├───┤   ┌───┤   ┌───┘   ┌───┘   ┌───────┬───┴───┘███└───┐   ┌───┬───┴───────┤
  │   │   │   │   │       │       │       │███████████████│   │   │           │
  ├───┘   │   └───┤   ┌───┤   ┌───┘   ┌───┘███┌───────┬───┴───┘   └───┐   ┌───┤
  │       │       │   │   │   │       │███████│░░░░░░░│               │   │   │
  ├───┐   │   ┌───┘   │   └───┤   ┌───┤███┌───┘░░░┌───┘   ┌───────┬───┴───┘   │
  │   │   │   │       │       │   │░░░│███│░░░░░░░│       │       │           │
  │   ├───┘   ├───┐   │   ┌───┘   │░░░└───┤░░░┌───┤   ┌───┘   ┌───┘   ┌───────┤
  │   │       │   │   │   │       │░░░░░░░│░░░│   │   │       │       │       │
  ├───┘   ┌───┘   ├───┘   ├───┐   │░░░┌───┘░░░│   └───┤   ┌───┤   ┌───┘   ┌───┤
  │       │       │       │   │   │░░░│░░░░░░░│       │   │   │   │       │   │
  ├───────┘   ┌───┘   ┌───┘   ├───┘░░░├───┐░░░│   ┌───┘   │   └───┤   ┌───┤   │
  │           │       │       │░░░░░░░│░░░│░░░│   │       │       │   │   │   │
  │   ┌───┬───┴───────┘   ┌───┘░░░┌───┘░░░├───┘   ├───┐   │   ┌───┘   │   └───┤
  │   │   │               │░░░░░░░│░░░░░░░│       │   │   │   │       │       │
  ├───┘   └───┐   ┌───┬───┴───────┘░░░┌───┘   ┌───┘   ├───┘   ├───┐   │   ┌───┤
  │           │   │   │░░░░░░░░░░░░░░░│       │       │       │   │   │   │   │
  ├───────┬───┴───┘   └───┐░░░┌───┬───┴───────┘   ┌───┘   ┌───┘   ├───┘   ├───┤
  │       │               │░░░│   │               │       │       │       │   │
  │   ┌───┘   ┌───────┬───┴───┘   └───┐   ┌───┬───┴───────┘   ┌───┘   ┌───┘   │
  │   │       │       │               │   │   │               │       │       │
  ├───┤   ┌───┘   ┌───┘   ┌───────┬───┴───┘   └───┐   ┌───┬───┴───────┘   ┌───┤
  │   │   │       │       │       │               │   │   │               │   │
  └───┴───┴───────┴───────┴───────┴───────────────┴───┴───┴───────────────┴───┘
  The shaded patch repeats every 3 right and 1 down, and every 2 right and 10 up.
  """

test "draw shows a patch that's found by packing, and its repeats" with scenarios {
  with_tool(() => {
    expect run_command("draw -m -", input: "...#./.####/##.../#....\n")
      == CommandResult { stdout: "{drawing_of_packing}\n\n" }
  })
}

const drawing_of_one_ring = """
  ...#./.####/##.../#....  undecided: found 1 ring, and no patch of up to 1 copy
                      ┌───────┐
                      │░░░░░░░│
              ┌───────┼───┐░░░└───┐   ┌───┐
              │░░░░░░░│   │░░░░░░░│   │░░░│
              └───┐░░░└───┼───┐░░░│   │░░░└───┐
                  │░░░░░░░│   │░░░│   │░░░░░░░│
                  └───┐░░░│   │░░░└───┤░░░┌───┘
                      │░░░│   │░░░░░░░│░░░│
                      │░░░└───┤░░░┌───┘░░░│
                      │░░░░░░░│░░░│░░░░░░░│
              ┌───────┤░░░┌───┼───┘░░░┌───┤
              │░░░░░░░│░░░│███│░░░░░░░│░░░│
          ┌───┘░░░┌───┴───┘███└───┬───┘░░░│
          │░░░░░░░│███████████████│░░░░░░░│
          │░░░┌───┘███┌───────────┘░░░┌───┘
          │░░░│███████│░░░░░░░░░░░░░░░│
      ┌───┘░░░│███┌───┼───┐░░░┌───────┘
      │░░░░░░░│███│░░░│░░░│░░░│
      └───┐░░░├───┘░░░│░░░└───┤
          │░░░│░░░░░░░│░░░░░░░│
  ┌───────┴───┘░░░┌───┤░░░┌───┘
  │░░░░░░░░░░░░░░░│   │░░░│
  └───┐░░░┌───────┼───┘░░░│
      │░░░│       │░░░░░░░│
      └───┘   ┌───┘░░░┌───┘
              │░░░░░░░│
              └───────┘
  """

test "draw shows the ring that it found around an undecided shape" with scenarios {
  with_tool(() => {
    expect run_command("draw -m --copies 1 --rings 1", input: "...#./.####/##.../#....\n")
      == CommandResult { stdout: "{drawing_of_one_ring}\n\n" }
  })
}
