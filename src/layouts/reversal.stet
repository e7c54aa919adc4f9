// Whether a shape's patterns may be reversed left to right, which mirrors every tile.
import ../shapes/geometry { Mirrors, Move, Orientation }
import ../shapes/shape { Shape }

pub type Reversal =
  | forbidden
  | by_mirror_images
  | by_turns(flip: Move)  // This flips the shape onto itself, so each mirrored tile is also a turn.

pub fn Reversal.of(shape: Shape, mirrors: Mirrors) -> Reversal {
  if shape.mirror_symmetry() is some(flip) { return :by_turns(flip) }
  if mirrors == :allowed { :by_mirror_images } else { :forbidden }
}

// The ways that a pattern may face. The mirrored ones are the turns of it reversed.
pub fn Reversal.facings(self) -> List<Orientation> {
  geometry.orientations(with_mirrored: self != :forbidden)
}

// Returns the move that lays one of a pattern's tiles, on the same squares.
pub fn Reversal.move_for(self, tile: Move) -> Move {
  if self is :by_turns(flip) and tile.orientation.is_mirrored { tile.after(flip) } else { tile }
}
