import ../input/notation
import ../samples { drawn, grown }
import ../shapes/geometry { Orientation, origin, unmoved }

const turned = Move { orientation: Orientation { turns: 2 }, offset: Point(3, 2) }
const mirrored = Move { ..turned, orientation: Orientation { turns: 3, is_mirrored: true } }

fn corners(room: Str, mirrors: Mirrors, moves: [Move]) -> Flooring? {
  Flooring.checked(Room.drawn(room), drawn("##/#"), mirrors, moves)
}

test "a tile is cut if it hangs over a wall or a pillar" {
  expect corners("###/###", :forbidden, [unmoved, turned])?.totals()
    == Totals { tiles: 2, whole: 2, cut: 0, flipped: 0 }
  expect corners(each("##/##", "###/#.#"), :forbidden, [unmoved, turned])?.totals()
    == Totals { tiles: 2, whole: 1, cut: 1, flipped: 0 }
}

test "a tile's first square is the first that's in the room" {
  flooring = corners("##./###", :forbidden, [unmoved, turned]) else panic("it's covered")
  expect flooring.tiles.map(tile => tile.first) == [origin, Point(1, 1)]
}

test "a gap, an overlap or a tile outside the room is refused" {
  expect corners("###/###", :allowed, [unmoved]) is none
  expect corners("###/###", :allowed, [unmoved, turned, turned]) is none
  expect corners("###/###", :allowed, [unmoved, turned, unmoved.slid(Point(3, 0))]) is none
}

test "a mirror image has to be allowed, and is only flipped if no turn gives it" {
  expect corners("###/###", :forbidden, [unmoved, mirrored]) is none
  expect corners("###/###", :allowed, [unmoved, mirrored])?.totals().flipped == 0
  upside_down = Move {
    orientation: Orientation { turns: 0, is_mirrored: true },
    offset: Point(0, 1),
  }

  expect Flooring.checked(Room.drawn("##/"), drawn("###/#.."), :allowed, [upside_down])?.totals()
    == Totals { tiles: 1, whole: 0, cut: 1, flipped: 1 }
}

test "a drawing marks the squares that are cut off" {
  expect drawing(Room.drawn("##/##"), drawn("##/#"), turned).utf8() == ".x/#x"
  expect drawing(Room.drawn("###/#.#"), drawn("####/"), unmoved.slid(Point(0, 1))).utf8() == "#x#x/"
}

test "a whole tile is drawn as its name" (choices: [u8; 9]) {
  shape = grown(choices)
  expect drawing(Room.of(shape), shape, unmoved).utf8() == notation.one_line(shape)
}
