import ../samples { grown }

// Returns each copy's offset and pose.
fn copies_in(stamp: Stamp) -> List<(Int, Int)> {
  var copies = List<(Int, Int)>()
  for run in stamp {
    for bit in 0..64 {
      if (run.bits >> bit) & 1 == 1 { copies.push((run.offset + bit / 8, bit % 8)) }
    }
  }

  copies
}

test "a swept stamp has each copy that overlaps the body, once" (choices: [u8; 15], size: u8) {
  poses = grown(choices[..size % 16]).poses(:allowed)
  bodies = poses.map(pose => pose.shape.squares.map(square => 50 * square.y + square.x))
  var expected = Set<(Int, Int)>()
  for pose, body in bodies {
    for offset in body {
      for shared in bodies[0] { expected.add((shared - offset, pose)) }
    }
  }

  expect copies_in(swept(covering(bodies), bodies[0])) == expected.keys().sorted()
}
