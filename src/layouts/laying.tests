import ../general/general
import ../general/general_boards
import ../samples { ample, drawn, grown }
import ../verdict { Limits }
import ./plain_laying { Layout, Line }

fn expect_same_as_plain(floor: Shape, shape: Shape, mirrors: Mirrors, patch: Patch) {
  room = Room.of(floor)
  laid = lay(room, shape, mirrors, patch)
  lines = laid.tiles.map(tile => Line {
    row: tile.first.y + 1,
    column: tile.first.x + 1,
    drawing: flooring.drawing(room, shape, tile.move).utf8_lossy(),
    is_flipped: tile.is_flipped,
  })

  expect Layout { lines, is_reversed: laid.is_reversed }
    == plain_laying.best_layout(floor, shape, mirrors, patch)
}

type ShapeSize = Int where 0 <= it <= 7
type RoomSize = Int where 0 <= it <= 24

test "a room is laid as the plain version lays it" (
  room_choices: [u8; 24],
  room_size: RoomSize,
  shape_choices: [u8; 7],
  shape_size: ShapeSize,
  mirrors: Mirrors,
) {
  shape = grown(shape_choices[..shape_size])
  found = general.decide(shape, mirrors, Limits { copies: 4, rings: 1, budget: ample })
  if found is :tiles_by_outline(patch, _) | :tiles_by_board(patch) {
    expect_same_as_plain(grown(room_choices[..room_size]), shape, mirrors, patch)
  }
}

const rooms = ["#/", "#/#/#/#/#/#/#", "####/####/####/####", "#####../##.####/#######/.#.#.##"]

test "patches of many copies, with mirror images, are laid as the plain version lays them" {
  var budget = ample
  shape = drawn(each("###/#..", "#####/#..#.", "...#./.####/##.../#...."))
  patch = general_boards.find_patch(shape, :allowed, 4, edit budget) else panic("it tiles")
  expect_same_as_plain(drawn(each(rooms)), shape, :allowed, patch)
}

test "shapes with many patterns of one copy are laid as the plain version lays them" {
  shape = drawn(each("#/", "##/", "#/#/#/#", "##/##", "###/###", ".##/##."))
  expect_same_as_plain(drawn(each(rooms)), shape, :allowed, one_copy_patches(shape)[0])
}

test "a pattern is only reversed without mirrors if the shape is mirror-symmetric" {
  (name, is_symmetric) =
    each(("#####/.#.#.", true), ("#.../####/#...", true), ("####/#...", false), (".##/##.", false))

  (hall, shape) = (drawn("#####/#####/##.#####/########/########"), drawn(name))
  mirrors = each(Mirrors.all)
  found = general.decide(shape, mirrors, Limits { copies: 4, rings: 1, budget: ample })
  patch = found.patch() else panic("it tiles")
  expect lay(Room.of(hall), shape, mirrors, patch).is_reversed
    == (is_symmetric or mirrors == :allowed)
  expect_same_as_plain(hall, shape, mirrors, patch)
}
