import ../samples { grown }

fn reread(text: Str) -> List<Text> { read_shapes(text).map(shape => one_line(shape)) }

test "drawings and one-line shapes can be mixed" {
  expect reread("\n  #\n ###\n\n\n##/#\n###/\n....\n.#\n.#") == [".#./###", "##/#.", "###/", "#/#"]
  expect reread("##\r\n#\r\n \r\n#\r\n") == ["##/#.", "#/"]
  expect reread("\n \n").is_empty()
}

test "a mistake names its line" {
  expect read_shapes("#\n\n##\n#x") fails Mistake { line_number: 4, .. }
  expect read_shapes("#/\n#/#/é") fails Mistake { line_number: 2, .. }
  expect read_shapes("#\n\n..") fails Mistake {
    line_number: 3,
    message: "the shape has no squares",
  }
}

test "squares that only meet at a corner aren't one shape" {
  expect read_shapes("#.\n.#") fails Mistake { line_number: 1, .. }
  expect read_shapes("#//#") fails Mistake { line_number: 1, .. }
}

test "what's written reads back the same" (first: List<u8>, second: List<u8>) {
  shapes: List<Shape> = [grown(first), grown(second)]
  expect read_shapes(shapes.map(shape => one_line(shape)).join("\n")) == shapes
}

const too_large = "the shape's box has more than 100000000 places"

fn ell(width: Size, height: Size) -> Text { "#".repeat(width) + "/#".repeat(height - 1) }

test "an L with arms of 200,000 is refused" {
  expect read_shapes(ell(200_000, 200_000)) fails Mistake { .. }
}

type Width = Int where 2000 <= it <= 50_000

test "a shape is refused just when its box is too large, whatever its margins" (
  drawn_width: Width,
  margin: u8,
  is_on_one_line: Bool,
) {
  width = each(10_000, drawn_width)
  height = 100_000_000 / width + each(0, 1)
  row_break = (if is_on_one_line { "./" } else { ".\n" }) + ".".repeat(margin % 4)
  text = "#/\n\n" + "{"./".repeat(Int(margin) + 1)}{ell(width, height)}/.".replace("/", row_break)
  if width * height > 100_000_000 {
    expect read_shapes(text) fails Mistake { line_number: 3, message: too_large }
  } else {
    expect read_shapes(text).map(shape => (shape.width, shape.height)) == [(1, 1), (width, height)]
  }
}

test "another mistake in a shape goes before the size of its box" {
  expect read_shapes("{ell(10_001, 10_001)}.#") fails Mistake {
    line_number: 1,
    message: "the shape's squares aren't all joined edge to edge",
  }

  expect read_shapes("{ell(10_001, 10_001)}x".replace("/", "\n")) fails Mistake {
    line_number: 10_001,
    message: "draw a square as # and an empty place as a period or a space",
  }
}

test "a shape to lay may be up to 50 wide and high, whatever its margins" {
  expect read_shapes("./{ell(50, 50)}{".".repeat(60)}/.", :laying).size == 1
  too_long = each(ell(51, 2), ell(2, 51).replace("/", "\n"))
  expect read_shapes(too_long).size == 1
  expect read_shapes("#/\n{too_long}\n\nx", :laying) fails Mistake {
    line_number: 2,
    message: "the shape is too large to lay",
  }
}

test "any other mistake in a shape goes before its being too large to lay" {
  expect read_shapes(ell(10_001, 10_000), :laying) fails Mistake { message: too_large, .. }
  expect read_shapes("{ell(51, 51)}.#", :laying) fails Mistake {
    line_number: 1,
    message: "the shape's squares aren't all joined edge to edge",
  }
}
