// A shape with rings of copies around it. The ring search only proposes copies, and nothing becomes
// a Surround without passing the check here.
import ./geometry { Mirrors, Move, Point, touching, unmoved }
import ./shape { Shape }

// The shape itself is ring 0.
pub data Member { move: Move, ring: Size }

pub const center = Member { move: unmoved, ring: 0 }

pub type Surround { pub readonly depth: Size, pub readonly members: List<Member> }

pub fn Surround.bare() -> Surround { Surround { depth: 0, members: [center] } }

pub spec fn Surround.is_sound(self, shape: Shape, mirrors: Mirrors) -> Bool {
  @members.has(center)
    and has_no_overlap(pieces_of(shape, @members))
    and is_closed(pieces_of(shape, @members), @depth)
    and (mirrors == :allowed
      or every member in @members { not member.move.orientation.is_mirrored })
}

pub fn Surround.checked(
  shape: Shape,
  mirrors: Mirrors,
  depth: Size,
  members: [Member],
) -> Surround? {
  claim if result is some(surround) {
    surround.depth == depth and surround.is_sound(shape, mirrors)
  }

  if not members.has(center) { return none }
  if not members.all(member => mirrors.permits(member.move.orientation)) { return none }
  if not forms_rings(pieces_of(shape, members), depth) { return none }
  Surround { depth, members }
}

// One square of one copy.
data Piece { square: Point, ring: Size }

fn pieces_of(shape: Shape, members: [Member]) -> List<Piece> {
  members.flat_map(member => shape.placed(member.move)
    .map(square => Piece { square, ring: member.ring }))
}

spec fn has_no_overlap(pieces: [Piece]) -> Bool {
  every j in 0..pieces.size {
    every i in 0..j { pieces[i].square != pieces[j].square }
  }
}

// Whatever touches an inner ring is covered, by the next ring at the latest.
spec fn is_closed(pieces: [Piece], depth: Int) -> Bool {
  every inner in pieces {
    inner.ring >= depth or every step in touching {
      any outer in pieces {
        outer.square.x == inner.square.x + step.x
          and outer.square.y == inner.square.y + step.y
          and outer.ring <= inner.ring + 1
      }
    }
  }
}

fn forms_rings(pieces: [Piece], depth: Size) -> Bool {
  claim if result { has_no_overlap(pieces) and is_closed(pieces, depth) }

  var index_of = Map<Point, Int>()
  for at, piece in pieces {
    invariant every i in 0..at { index_of.get(pieces[i].square) == i }
    invariant every square, i in index_of { 0 <= i < at and pieces[i].square == square }

    if index_of.has(piece.square) { return false }
    index_of[piece.square] = at
  }

  pieces.all(
    inner => inner.ring >= depth or touching.all(step => {
      index_of.get(inner.square.plus(step)) is some(i) and pieces[i].ring <= inner.ring + 1
    })
  )
}
