import ../samples { drawn }
import ../shapes/geometry { Point }

test "a shape that isn't mirror-symmetric is only reversed with mirrors" {
  shape = drawn("####/#...")
  expect Reversal.of(shape, :forbidden).facings() == Mirrors.forbidden.orientations()
  expect Reversal.of(shape, :allowed).facings() == Mirrors.allowed.orientations()
}

test "a mirror-symmetric shape is reversed with tiles that are only turned" {
  shape = drawn(each("#####/.#.#.", "#.../####/#...", "##/#."))
  reversal = Reversal.of(shape, each(Mirrors.all))
  expect reversal.facings().size == 8

  tile = Move { orientation: each(reversal.facings()), offset: Point(3, -7) }
  move = reversal.move_for(tile)
  expect not move.orientation.is_mirrored
  expect Set.of(shape.placed(move)) == Set.of(shape.placed(tile))
}
