import random
import ../samples { all_shapes, drawn, flooded, grown }

test "squares may come in any order, from anywhere, and twice" {
  expect Shape.new([Point(-4, 8), Point(-5, 7), Point(-4, 7), Point(-4, 8)]) == drawn("##/.#")
}

fn expect_accepted_if_joined(squares: [Point]) {
  if flooded(squares[0], place => squares.has(place)).size == squares.size {
    expect Shape.new(squares) succeeds
  } else {
    expect Shape.new(squares) fails :in_pieces
  }
}

fn squares_of(bits: u64, width: Int) -> List<Point> {
  List
    .filled_by(64, i => Point(i % width, i / width))
    .filter(at => (bits >> (at.y * width + at.x)) & 1 == 1)
}

test "squares in a small box are one shape just if a plain flood reaches them all" {
  width = each(3, 4, 5)
  for bits in 1..1 << 15 { expect_accepted_if_joined(squares_of(u64(bits), width)) }
}

test "squares in a larger box are one shape just if a plain flood reaches them all" (seed: u16) {
  var rng = random.new(seed)
  places = List.filled_by(100, i => Point(i % 10, i / 10))
  expect_accepted_if_joined(places.filter(place => place == Point(5, 5) or rng.below(4) > 0))
}

test "a symmetric shape has fewer poses" {
  (text, turned, mirrored) =
    each(("##/##", 1, 1), ("##./.##", 2, 4), ("###/.#.", 4, 4), ("###/#", 4, 8))
  expect drawn(text).poses(:forbidden).size == turned
  expect drawn(text).poses(:allowed).size == mirrored
}

test "a shape flips onto itself just if its mirror images add no pose" {
  for shape in all_shapes(each(1..=7), :forbidden) {
    adds_no_pose = shape.poses(:allowed).size == shape.poses(:forbidden).size
    expect shape.is_mirror_symmetric() == adds_no_pose
    if shape.mirror_symmetry() is some(flip) {
      expect flip.orientation.is_mirrored and Set.of(shape.placed(flip)) == Set.of(shape.squares)
    }
  }
}

test "a pose's move lays the shape on the pose" (choices: List<u8>, mirrors: Mirrors) {
  shape = grown(choices)
  expect shape.poses(mirrors)[0] == Pose { shape, halo: shape.halo(), move: geometry.unmoved }
  for pose in shape.poses(mirrors) {
    expect Set.of(shape.placed(pose.move)) == Set.of(pose.shape.squares)
    expect Set.of(pose.halo) == Set.of(pose.shape.halo())
  }
}

test "all the copies are placed as each one is" (
  choices: List<u8>,
  a: Orientation,
  b: Orientation,
  x: i8,
) {
  shape = grown(choices)
  moves = [
    Move { orientation: a, offset: Point(x, 3) },
    Move { orientation: b, offset: Point(-2, x) },
  ]
  expect shape.all_placed(moves) == moves.flat_map(move => shape.placed(move))
}

test "a halo has the corners and the holes" {
  expect drawn("#").halo().size == 8
  expect drawn("###/#.#/###").halo().size == 17
}
