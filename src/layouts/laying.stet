// Chooses the layout of a room, for a shape that tiles.
import ../evidence/patch { Patch, is_filled_by_one, one_copy_patches }
import ../evidence/pattern { Pattern }
import ../shapes/geometry { Mirrors, Move, Orientation, Point, unmoved }
import ../shapes/shape { Shape }
import ./flooring { Flooring }
import ./placing { Placing, none_cuts_fewer }
import ./reversal { Reversal }
import ./room { Room }

// No slide or turn cuts fewer tiles: of the pattern that `draw` shows, or, if its patch has one
// copy, of any pattern whose patch has one. Nor does one of those reversed, unless its tiles would
// be mirror images that aren't allowed.
pub spec fn has_fewest_cuts(
  laid: Flooring,
  room: Room,
  shape: Shape,
  mirrors: Mirrors,
  shown: Patch,
) -> Bool {
  spec cut = laid.tiles.count(tile => tile.is_cut)
  every facing: Orientation {
    if not facing.is_mirrored or mirrors == :allowed or shape.is_mirror_symmetric() {
      none_cuts_fewer(cut, room, shape, shown, facing)
        and (shown.copies.size != 1 or every other: Patch {
          if other.copies == [unmoved] and is_filled_by_one(other.board, shape) {
            none_cuts_fewer(cut, room, shape, other, facing)
          }
        })
    }
  }
}

pub fn lay(room: Room, shape: Shape, mirrors: Mirrors, shown: Patch) -> Flooring {
  claim result.is_sound(room, shape, mirrors)
  claim has_fewest_cuts(result, room, shape, mirrors, shown)

  var patches: List<Patch> = [shown]
  if shown.copies.size == 1 { patches.append(one_copy_patches(shape)) }

  reversal = Reversal.of(shape, mirrors)
  best = placing.find_best(room, shape, reversal, patches)
  patterns = patches.map(patch => Pattern.new(shape, patch))
  moves = lay_earliest(room, shape, reversal, patterns, best.placings)
  laid = Flooring.checked(room, shape, mirrors, moves, best.score.is_reversed)
    else panic("a pattern covers any room")
  if laid.totals().cut != best.score.cut { panic("a placing's score counts its cut tiles") }
  laid
}

// Lays the tiles in the order of their lines, and drops each rival at the first one where another's
// drawing is earlier. Those that are left agree on every tile so far, and so on the next square.
fn lay_earliest(
  room: Room,
  shape: Shape,
  reversal: Reversal,
  patterns: [Pattern],
  take rivals: List<Placing>,
) -> List<Move> {
  var is_bare = room.rows, tiles = List<Move>()
  for y in 0..room.height {
    for x in 0..room.width {
      if not is_bare[y][x] { continue }
      first = Point(x, y)
      if rivals.size > 1 { keep_earliest(edit rivals, room, shape, patterns, first) }
      tile = reversal.move_for(tile_of(rivals[0], patterns, first))
      shape.each_placed(tile, square => if room.has(square) { is_bare[square.y][square.x] = false })
      tiles.push(tile)
    }
  }

  tiles
}

fn keep_earliest(
  edit rivals: List<Placing>,
  room: Room,
  shape: Shape,
  patterns: [Pattern],
  first: Point,
) {
  // In a small room, a million rivals may share a few thousand tiles.
  var drawings = Map<Move, List<u8>>()
  for rival in rivals {
    tile = tile_of(rival, patterns, first)
    _ = drawings.get_or_insert_by(tile, () => flooring.drawing(room, shape, tile))
  }

  earliest = drawings.values().min() else panic("there's a rival")
  drawings.retain((_, drawing) => drawing == earliest)
  rivals.retain(rival => drawings.has(tile_of(rival, patterns, first)))
}

fn tile_of(placing: Placing, patterns: [Pattern], square: Point) -> Move {
  patterns[placing.patch_index].tile_at(square, placing.slide, placing.facing)
}
