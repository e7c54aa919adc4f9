import ../samples { drawn }
import ../shapes/geometry { Orientation, Point, unmoved }

const rectangle = Board { width: 3, height: 2, shift: 0 }
const turned = Move { orientation: Orientation { turns: 2 }, offset: Point(3, 2) }

fn is_patch(mirrors: Mirrors, copies: [Move]) -> Bool {
  Patch.checked(drawn("##/#"), mirrors, rectangle, copies) is not none
}

test "copies that fill the board are a patch, even if they hang over its edges" {
  expect is_patch(:forbidden, [unmoved, turned])
  expect is_patch(:forbidden, [unmoved.slid(Point(1, 1)), turned.slid(Point(-2, 5))])
}

test "a gap or an overlap is refused" {
  expect not is_patch(:allowed, [])
  expect not is_patch(:allowed, [unmoved])
  expect not is_patch(:allowed, [unmoved, turned.slid(Point(1, 0))])
  expect not is_patch(:allowed, [unmoved, turned, turned])
}

test "the first copy has to lie as the shape was drawn" {
  expect not is_patch(:allowed, [turned, unmoved])
}

test "a copy can't wrap around onto itself" {
  expect Patch.checked(drawn("####/"), :allowed, Board { width: 2, height: 2, shift: 0 }, [unmoved])
    is none
}

test "a mirror image is refused unless it's allowed" {
  flipped = Move { ..turned, orientation: Orientation { turns: 3, is_mirrored: true } }
  expect is_patch(:allowed, [unmoved, flipped])
  expect not is_patch(:forbidden, [unmoved, flipped])
}

fn boards_for_one(shape: Str) -> List<(Int, Int, Int)> {
  boards = one_copy_patches(drawn(shape)).map(patch => patch.board)
  boards.map(board => (board.width, board.height, board.shift))
}

test "every pattern of one copy is found" {
  expect boards_for_one("###/") == [(3, 1, 0), (3, 1, 1), (3, 1, 2)]
  expect boards_for_one("##/##") == [(4, 1, 2), (2, 2, 0), (2, 2, 1)]
  expect boards_for_one("##/#.") == [(3, 1, 1)]
  expect boards_for_one("###/#.#").is_empty()
}
