import sim
import ../samples { grown }
import ../shapes/shape { Shape }

// Cuts the text as main does, but into pieces of about this size.
fn read_in_pieces(text: [u8], piece_size: Size, purpose: Purpose) -> List<Shape> {
  var whole = Intake.new(), at = 0
  while at < text.size {
    size = last_cut(text[at..].first_items(piece_size)) else (text.size - at)
    whole.append(Intake.of(copy text[at..at + size], purpose))
    at += size
  }

  stock = whole.finish()
  var shapes = List<Shape>()
  for batch in stock.batches(2) {
    stock.each_in(batch, entry => match entry {
      :small(bitmap) => shapes.push(bitmap.shape())
      :large(shape) => shapes.push(shape)
    })
  }

  shapes
}

fn expect_same_as_plain(text: [u8], piece_size: Size) {
  purpose = each(Purpose.all)
  plain = notation.read_shapes(text.utf8_lossy(), purpose) catch mistake {
    _ = read_in_pieces(text, piece_size, purpose) catch found {
      expect found == mistake
      return
    }

    panic("the mistake was missed")
  }

  expect read_in_pieces(text, piece_size, purpose) == plain
}

test "any text is read as the plain reader reads it" (count: u8, piece_size: u8) {
  var text = List<u8>()
  for _ in 0..count % 40 {
    text.extend(match Sim.below(40) {
      0 => sim.one_of(["\r", "\t", "x", "\u{feff}", "\u{a0}", "\0"])
      1..=4 => sim.one_of([".", " ", "/"])
      5..=16 => sim.one_of(["\n", "\n#", "\r\n", "\n\n", "/#"])
      else => "#"
    })
  }

  expect_same_as_plain(text, piece_size)
}

test "shapes in either form are read as the plain reader reads them" (
  shapes: List<List<u8>>,
  piece_size: u8,
) {
  var text = ""
  for choices in shapes {
    line = notation.one_line(grown(choices))
    text += sim.one_of(["{line}\n", "./{line}/\r\n", " .{line.replace("/", "\n  ")}\n\n"])
  }

  expect_same_as_plain(text, piece_size)
}

test "shapes on both sides of the largest bitmap and the largest to lay are read" {
  size = each(8, 9, 29, 30, 31, 32, 33, 50, 51)
  (row, column) = ("#".repeat(size), "#/".repeat(size - 1) + "#")
  shape = each("{row}/", column, "{row}/{column[2..]}", "{".".repeat(size - 1)}#/")
  expect_same_as_plain("#/\n{shape}\n{shape.replace("/", "\n")}\n\n##/\n{each("", "#.#")}", 1000)
}
