import ../samples { all_shapes, drawn, enlarged, grown }

fn spelled(text: Str) -> Text? {
  outline = try Outline.of(drawn(text))
  List.filled_by(outline.word.size, at => ["R", "D", "L", "U"][outline.word.step(at)]).join("")
}

test "an outline goes clockwise" {
  expect spelled("#") == "RDLU"
  expect spelled(".#./###") == "RDRDLLLURU"
}

test "each corner is a step from the one before, twice around" (choices: [u8; 12], scale: u8) {
  shape = enlarged(grown(choices), 1 + scale % 8)
  outline = Outline.of(shape) else return
  var corner = shape.squares[0]
  for at in 0..2 * outline.word.size {
    expect outline.corner(at) == corner
    corner = corner.plus(directions[outline.word.step(at)])
  }
}

test "a shape with a hole has none, even if only corners seal it" {
  expect spelled("###/#.#/###") is none
  expect spelled(each("##./#.#/###", ".##/#.#/###", "###/#.#/.##", "###/#.#/##.")) is none
}

test "six shapes of eight squares have holes" {
  expect all_shapes(8, :allowed).count(shape => Outline.of(shape) is none) == 6
}
