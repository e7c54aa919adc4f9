import ./samples { grown }

fn reread(text: Str) -> List<Text> { read_shapes(text).map(shape => one_line(shape)) }

test "drawings and one-line shapes can be mixed" {
  expect reread("\n  #\n ###\n\n\n##/#\n###/\n....\n.#\n.#") == [".#./###", "##/#.", "###/", "#/#"]
  expect reread("##\r\n#\r\n \r\n#\r\n") == ["##/#.", "#/"]
  expect reread("\n \n").is_empty()
}

test "a mistake names its line" {
  expect read_shapes("#\n\n##\n#x") fails Mistake { line_number: 4, .. }
  expect read_shapes("#/\n#/#/é") fails Mistake { line_number: 2, .. }
  expect read_shapes("#\n\n..") fails Mistake {
    line_number: 3,
    message: "the shape has no squares",
  }
}

test "squares that only meet at a corner aren't one shape" {
  expect read_shapes("#.\n.#") fails Mistake { line_number: 1, .. }
  expect read_shapes("#//#") fails Mistake { line_number: 1, .. }
}

test "what's written reads back the same" (first: List<u8>, second: List<u8>) {
  shapes: List<Shape> = [grown(first), grown(second)]
  expect read_shapes(shapes.map(shape => one_line(shape)).join("\n")) == shapes
}

test "an L with arms of 200,000 is refused" {
  expect read_shapes("#".repeat(200_000) + "/#".repeat(199_999)) fails Mistake { .. }
}
