import ./samples { all_shapes, drawn }

fn spelled(text: Str) -> Text? {
  outline = try Outline.of(drawn(text))
  List.filled_by(outline.word.size, at => ["R", "D", "L", "U"][outline.word.step(at)]).join("")
}

test "an outline goes clockwise" {
  expect spelled("#") == "RDLU"
  expect spelled(".#./###") == "RDRDLLLURU"
}

test "a shape with a hole has none, even if only corners seal it" {
  expect spelled("###/#.#/###") is none
  expect spelled(each("##./#.#/###", ".##/#.#/###", "###/#.#/.##", "###/#.#/##.")) is none
}

test "six shapes of eight squares have holes" {
  expect all_shapes(8, :allowed).count(shape => Outline.of(shape) is none) == 6
}
