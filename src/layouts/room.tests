import ../samples { grown }

test "digits, x and digits make a rectangle" {
  expect Room.rectangle(each("3x2", "003x02", "{"0".repeat(30)}3x2")) == Room.drawn("###\n###")
  expect Room.rectangle("1000x1000")?.has(Point(999, 999)) == true
}

test "any other name isn't a rectangle" {
  expect Room.rectangle(
    each("", "x", "3x", "x2", "3X2", "3x2x1", "+3x2", "3x-2", " 3x2", "0x2.txt")
  ) is none
}

test "a rectangle has to be from 1 to 1,000 wide and high" {
  expect Room.rectangle(each("0x5", "5x00")) fails BadRoom { reason: "it has no squares" }
  expect Room.rectangle(each("1001x1", "1x1001", "{"9".repeat(30)}x1")) fails BadRoom {
    reason: "it's more than 1000 wide or high",
  }
}

test "a drawn room has the drawing's squares, and no others" (choices: [u8; 12]) {
  shape = grown(choices)
  room = Room.drawn(notation.one_line(shape))
  for y in -1..=shape.height {
    for x in -1..=shape.width { expect room.has(Point(x, y)) == shape.has(Point(x, y)) }
  }
}

test "margins, line endings and a byte order mark don't count" {
  margin = ".".repeat(1001)
  expect Room.drawn(each("\u{feff}\r\n  ##\r\n  #\r\n\r\n", "{margin}/{margin}##/{margin}#"))
    == Room.drawn("##/#")
}

test "a file has to hold exactly one good shape" {
  expect Room.drawn("\n") fails BadRoom { reason: "expected one drawing, but found 0" }
  expect Room.drawn("##\n\n#") fails BadRoom { reason: "expected one drawing, but found 2" }
  expect Room.drawn("\n#.#") fails BadRoom {
    reason: "line 2: the shape's squares aren't all joined edge to edge",
  }
}

test "a drawn room may be up to 1,000 wide and high" {
  expect Room.drawn("#".repeat(1000) + "/#".repeat(999)).has(Point(0, 999))
  expect Room.drawn(
    each("#".repeat(1001), "#\n".repeat(1001), "#".repeat(1_000_001))
  ) fails BadRoom { reason: "it's more than 1000 wide or high" }
}
