import ../general/general_rings
import ../samples { all_shapes, ample, carved, plain_has_hole }
import ../shapes/geometry { Mirrors }

test "it finds a hole just when a plain flood does, in every shape of up to 10 squares" {
  set_time_limit(120s)
  for shape in all_shapes(each(1..=10), :forbidden) {
    expect is_found_in(shape) == plain_has_hole(shape)
  }
}

test "the ring search agrees that a shape with a hole takes no ring" (
  rows: [(u8, u8); 8],
  mirrors: Mirrors,
) {
  shape = carved(rows)
  var budget = ample
  if is_found_in(shape) {
    expect general_rings.find_surround(shape, mirrors, 1, edit budget) is none
  }
}
