import ./samples { all_shapes, drawn, grown }

test "squares may come in any order, from anywhere, and twice" {
  expect Shape.new([Point(-4, 8), Point(-5, 7), Point(-4, 7), Point(-4, 8)]) == drawn("##/.#")
}

test "a symmetric shape has fewer poses" {
  (text, turned, mirrored) =
    each(("##/##", 1, 1), ("##./.##", 2, 4), ("###/.#.", 4, 4), ("###/#", 4, 8))
  expect drawn(text).poses(:forbidden).size == turned
  expect drawn(text).poses(:allowed).size == mirrored
}

test "a shape flips onto itself just if its mirror images add no pose" {
  for shape in all_shapes(each(1..=7), :forbidden) {
    adds_no_pose = shape.poses(:allowed).size == shape.poses(:forbidden).size
    expect shape.is_mirror_symmetric() == adds_no_pose
    if shape.mirror_symmetry() is some(flip) {
      expect flip.orientation.is_mirrored and Set.of(shape.placed(flip)) == Set.of(shape.squares)
    }
  }
}

test "a pose's move lays the shape on the pose" (choices: List<u8>, mirrors: Mirrors) {
  shape = grown(choices)
  expect shape.poses(mirrors)[0] == Pose { shape, halo: shape.halo(), move: geometry.unmoved }
  for pose in shape.poses(mirrors) {
    expect Set.of(shape.placed(pose.move)) == Set.of(pose.shape.squares)
    expect Set.of(pose.halo) == Set.of(pose.shape.halo())
  }
}

test "all the copies are placed as each one is" (
  choices: List<u8>,
  a: Orientation,
  b: Orientation,
  x: i8,
) {
  shape = grown(choices)
  moves = [
    Move { orientation: a, offset: Point(x, 3) },
    Move { orientation: b, offset: Point(-2, x) },
  ]
  expect shape.all_placed(moves) == moves.flat_map(move => shape.placed(move))
}

test "a halo has the corners and the holes" {
  expect drawn("#").halo().size == 8
  expect drawn("###/#.#/###").halo().size == 17
}
