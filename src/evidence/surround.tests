import ../samples { drawn }
import ../shapes/geometry { Orientation }

fn at(square: Point, ring: Size) -> Member { Member { move: unmoved.slid(square), ring } }
fn one_ring() -> List<Member> { touching.map(step => at(step, 1)) + [center] }

fn is_surround(mirrors: Mirrors, depth: Size, members: [Member]) -> Bool {
  Surround.checked(drawn("#"), mirrors, depth, members) is not none
}

test "eight squares make one ring around a square, and not two" {
  expect is_surround(:forbidden, 1, one_ring())
  expect not is_surround(:forbidden, 2, one_ring())
}

test "a missing copy, an overlap or a copy from too far out is refused" {
  expect not is_surround(:allowed, 1, one_ring() + [at(Point(1, 1), 1)])
  expect not is_surround(:allowed, 1, one_ring()[1..] + [at(touching[0], 2)])

  var members = one_ring()
  _ = members.remove(each(0..9))
  expect not is_surround(:allowed, 1, members)
}

test "a mirror image is refused unless it's allowed" {
  var members = one_ring()
  members[0].move.orientation = Orientation { turns: 1, is_mirrored: true }
  expect is_surround(:allowed, 1, members)
  expect not is_surround(:forbidden, 1, members)
}

test "a spare copy is refused, whatever ring it's said to be in" {
  spare = at(each(Point(2, 0), Point(40, 0)), each(1, 2))
  expect not is_surround(:allowed, 1, one_ring() + [spare])
}

test "a second center is refused, even with a ring of its own" {
  other = one_ring().map(member => Member { ..member, move: member.move.slid(Point(9, 0)) })
  expect not is_surround(:allowed, 1, one_ring() + other)
}

// Around one square, ring n is all the squares that are n steps away, and no others.
test "a square has just one surround of each depth" {
  (depth, ring) = (each(0..=3), each(0..=5))
  around = List.filled_by(121, i => Point(i % 11 - 5, i / 11 - 5))
  rings = around
    .map(square => at(square, max(square.x.abs(), square.y.abs())))
    .filter(member => member.ring <= depth)
  for square in around {
    changed = at(square, ring)
    others = rings.filter(member => member.move != changed.move)
    expect is_surround(:allowed, depth, others + [changed]) == rings.has(changed)
  }
}
