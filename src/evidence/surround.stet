// A shape with rings of copies around it. The ring search only proposes copies, and nothing becomes
// a Surround without passing the check here.
import ../budget { move_bytes, point_bytes, word_bytes }
import ../shapes/geometry { Bounds, Mirrors, Move, Point, Spot, origin, touching, unmoved }
import ../shapes/shape { Shape, moves_make_copies }

// The shape itself is ring 0.
pub data Member { move: Move, ring: Size }

pub const member_bytes = move_bytes + word_bytes

pub const center = Member { move: unmoved, ring: 0 }

pub type Surround { pub readonly depth: Size, pub readonly members: List<Member> }

pub fn Surround.bare() -> Surround {
  claim result.depth == 0 and result.members == [center]

  Surround { depth: 0, members: [center] }
}

pub spec fn Surround.is_sound(self, shape: Shape, mirrors: Mirrors) -> Bool {
  @members.has(center)
    and has_no_overlap(pieces_of(shape, @members))
    and is_closed(pieces_of(shape, @members), @depth)
    and (every member in @members { is_in_a_ring(shape, member, @members, @depth) })
    and (mirrors == :allowed
      or every member in @members { not member.move.orientation.is_mirrored })
    and every member in @members { shape.has_copy(shape.image(member.move), mirrors) }
}

pub fn Surround.checked(
  shape: Shape,
  mirrors: Mirrors,
  depth: Size,
  members: [Member],
) -> Surround? {
  claim if result is some(surround) {
    surround.depth == depth and surround.is_sound(shape, mirrors)
  }

  if not members.has(center) { return none }
  if not members.all(member => mirrors.permits(member.move.orientation)) { return none }
  if not forms_rings(members, pieces_of(shape, members), depth, box_around(shape, members)) {
    return none
  }

  prove every member in members { shape.has_copy(shape.image(member.move), mirrors) } by {
    moves_make_copies(shape, member.move, mirrors)
  }

  Surround { depth, members }
}

// One square of one copy.
data Piece { square: Point, ring: Size, member_index: Size }

// The check takes a piece for each square of each copy, and a slot for each place around them.
pub const piece_bytes = point_bytes + 2 * word_bytes
pub const slot_bytes = 4

fn pieces_of(shape: Shape, members: [Member]) -> List<Piece> {
  claim result.map(piece => (piece.square.spot(), piece.ring))
    == members.flat_map(member => shape.image(member.move).map(square => (square, member.ring)))
  claim every piece in result {
    members.get(piece.member_index) is some(member)
      and member.ring == piece.ring
      and shape.image(member.move).has(piece.square.spot())
  }

  var pieces = List<Piece>()
  pieces.reserve(members.size * shape.squares.size)
  for member_index, member in members {
    // Without this, only the prover's longest search finds the proof.
    invariant pieces.map(piece => (piece.square.spot(), piece.ring))
      == members[..member_index].flat_map(
        done => shape.image(done.move).map(square => (square, done.ring))
      )

    shape.each_placed(member.move, square => pieces.push(Piece {
      square,
      ring: member.ring,
      member_index,
    }))
  }

  pieces
}

spec fn has_no_overlap(pieces: [Piece]) -> Bool {
  every j in 0..pieces.size {
    every i in 0..j { pieces[i].square != pieces[j].square }
  }
}

// Whatever touches an inner ring is covered, by the next ring at the latest.
spec fn is_closed(pieces: [Piece], depth: Int) -> Bool {
  every inner in pieces {
    inner.ring >= depth or every step in touching {
      any outer in pieces {
        outer.square.x == inner.square.x + step.x
          and outer.square.y == inner.square.y + step.y
          and outer.ring <= inner.ring + 1
      }
    }
  }
}

// Ring 0 is the shape alone, and any other copy touches the ring just inside its own.
spec fn is_in_a_ring(shape: Shape, member: Member, members: [Member], depth: Int) -> Bool {
  member == center
    or (1 <= member.ring <= depth and any inner in pieces_of(shape, members) {
      inner.ring == member.ring - 1 and any step in touching {
        shape.image(member.move)
          .has(Spot { x: inner.square.x + step.x, y: inner.square.y + step.y })
      }
    })
}

// A box around the copies and the squares that touch them. The check is sound for any box, since it
// looks at the piece that it finds in a slot.
fn box_around(shape: Shape, members: [Member]) -> Bounds {
  var low = origin, high = origin
  for member in members {
    for corner in [member.move.offset, member.move.corner(Point(shape.width, shape.height))] {
      low = Point(min(low.x, corner.x), min(low.y, corner.y))
      high = Point(max(high.x, corner.x), max(high.y, corner.y))
    }
  }

  Bounds { corner: low.minus(Point(1, 1)), width: high.x - low.x + 2, height: high.y - low.y + 2 }
}

inline fn slot(box: Bounds, square: Point) -> Int {
  (square.y - box.corner.y) * box.width + square.x - box.corner.x
}

// One of that member's pieces touches the ring just inside its own, and that's an inner ring.
spec fn is_attached(pieces: [Piece], member_index: Int, depth: Int) -> Bool {
  any inner in pieces {
    inner.ring < depth and any outer in pieces {
      outer.member_index == member_index and outer.ring == inner.ring + 1 and any step in touching {
        outer.square.x == inner.square.x + step.x and outer.square.y == inner.square.y + step.y
      }
    }
  }
}

fn forms_rings(members: [Member], pieces: [Piece], depth: Size, box: Bounds) -> Bool {
  claim if result { has_no_overlap(pieces) and is_closed(pieces, depth) }
  claim if result {
    every i, member in members { member == center or is_attached(pieces, i, depth) }
  }

  // Each slot has the position of its piece plus one, or 0 if it's empty.
  var owners = List.filled(box.width * box.height, u32(0))
  for at, piece in pieces {
    if owners[slot(box, piece.square)] != 0 { return false }
    owners[slot(box, piece.square)] = u32(at + 1)
  }

  // Going around each inner ring meets all the copies that belong in the next one.
  var belongs = members.map(member => member == center)
  for inner in pieces {
    invariant belongs.size == members.size and every i, member in members {
      not belongs[i] or member == center or is_attached(pieces, i, depth)
    }

    if inner.ring >= depth { continue }
    for step in touching {
      beside = inner.square.plus(step)
      outer = pieces.get(Int(owners[slot(box, beside)]) - 1) else return false
      if outer.square != beside or outer.ring > inner.ring + 1 { return false }
      if outer.ring == inner.ring + 1 { belongs[outer.member_index] = true }
    }
  }

  not belongs.has(false)
}
