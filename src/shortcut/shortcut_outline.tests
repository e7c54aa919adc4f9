import ../evidence/symmetry
import ../samples { all_shapes, ample, enlarged, grown }
import ../shapes/outline { Outline }
import ../shapes/shape { Shape }

fn expect_same_as_general(edit matcher: Matcher, shape: Shape) {
  found = matcher.find(Bitmap.of(shape) else return)
  outline = Outline.of(shape) else {
    expect found is :has_hole | :too_long
    return
  }

  expect (found is :too_long) == (outline.word.size > max_size)
  if found is :too_long { return }
  if general_outline.find_match(shape, outline, :forbidden, ample) is some(general)
      and general.criterion != :quarter_turns {
    :matched(matched) = found else panic("the match was missed")
    expect matched.criterion == general.criterion
    expect symmetry.generated_patch(shape, :forbidden, matched.moves) == general.patch
  } else {
    expect found is :unmatched
    for mirrors in Mirrors.all {
      expect general_outline.first_match(shape, outline, mirrors, ample, matcher.suspects(mirrors))
        == general_outline.find_match(shape, outline, mirrors, ample)
    }
  }
}

test "it finds the general matcher's patch for every pose of up to 9 squares" {
  set_time_limit(120s)
  var matcher = Matcher.new()
  for shape in all_shapes(each(1..=9), :allowed) {
    for pose in shape.poses(:allowed) { expect_same_as_general(edit matcher, pose.shape) }
  }
}

// Enlarging keeps a tiling, so these have matches on outlines up to and past the longest.
test "it finds the general matcher's patch on long outlines" {
  set_time_limit(120s)
  var matcher = Matcher.new()
  scale = each(3, 4, 5)
  for shape in all_shapes(8, :allowed) {
    expect_same_as_general(edit matcher, enlarged(shape, scale))
  }
}

test "it finds the general matcher's patch" (choices: [u8; 40], size: u8) {
  var matcher = Matcher.new()
  expect_same_as_general(edit matcher, grown(choices[..size % 41]))
}
