import ../input/notation
import ../samples { all_shapes }

test "it lists what the plain version does, in the same order" {
  (size, mirrors) = (each(1..=10), each(Mirrors.all))
  var branches = Branches.new(size, mirrors), lines = List<u8>()
  while branches.next() is some(branch) { lines.append(branch.lines()) }
  expect lines.utf8()
    == all_shapes(size, mirrors).map(shape => notation.one_line(shape) + "\n").join("")
}

// These are sequences A000105 and A000988 in the OEIS.
test "it finds as many shapes as are known" {
  size = each(1..=8)
  expect all_shapes(size, :allowed).size == [1, 1, 2, 5, 12, 35, 108, 369][size - 1]
  expect all_shapes(size, :forbidden).size == [1, 1, 2, 7, 18, 60, 196, 704][size - 1]
}

test "no shape is a copy of another" {
  mirrors = each(Mirrors.all)
  poses = all_shapes(6, mirrors).flat_map(shape => shape.poses(mirrors))
  expect poses.size == 216 and Set.of(poses.map(pose => pose.shape.squares)).size == 216
}
