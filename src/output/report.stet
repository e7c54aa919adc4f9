// Verdicts and layouts in words and pictures.
import ../layouts/flooring { Flooring, Tile, Totals }
import ../layouts/room { Room }
import ../shapes/geometry { Point }
import ../shapes/shape { Shape }
import ../verdict { Verdict }
import ./picture

spec fn first_words(verdict: Verdict) -> [u8] {
  match verdict {
    :tiles_by_outline(_, _) | :tiles_by_board(_) => "tiles by "
    :cannot_tile(_) => "cannot tile: "
    :undecided(_) => "undecided: "
  }
}

pub fn add_summary(edit out: List<u8>, verdict: Verdict) {
  claim (old out + first_words(verdict)).is_prefix_of(out)

  match verdict {
    :tiles_by_outline(patch, criterion) => add_tiling(edit out, criterion.title, patch.copies.size)
    :tiles_by_board(patch) => add_tiling(edit out, "packing", patch.copies.size)
    :cannot_tile(deepest) => match deepest.depth {
      0 => out.extend("cannot tile: no ring fits")
      1 => out.extend("cannot tile: it takes 1 ring and no more")
      else => out.extend("cannot tile: it takes {deepest.depth} rings and no more")
    }
    :undecided(progress) => {
      out.extend("undecided: found {progress.deepest.depth.with_noun("ring", "rings")}")
      if progress.copies > 0 {
        out.extend(", and no patch of up to {progress.copies.with_noun("copy", "copies")}")
      }

      match progress.stop {
        some(:out_of_effort) => out.extend(" (out of effort)")
        some(:too_large) => out.extend(" (too large)")
        none => {}
      }
    }
  }
}

fn add_tiling(edit out: List<u8>, method: Str, copy_count: Int) {
  out.extend("tiles by ")
  out.extend(method)
  out.extend(", in a patch of ")
  out.extend_number(copy_count, 10)
  out.extend(if copy_count == 1 { " copy" } else { " copies" })
}

const max_drawn_side = 1000

// Adds the repeating patch or the deepest surround, in whole lines.
pub fn add_evidence(edit out: List<u8>, shape: Shape, verdict: Verdict) {
  claim if picture.is_drawable(shape) {
    picture.add_patch(_, shape, _) called or picture.add_surround(_, shape, _) called
  }

  if shape.longer_side() > max_drawn_side { return out.extend("The shape is too large to draw.\n") }

  match verdict {
    :tiles_by_outline(patch, _) | :tiles_by_board(patch) => {
      (first, second) = patch.board.shortest_repeats()
      picture.add_patch(edit out, shape, patch)
      out.extend("The shaded patch repeats every {repeat(first)}, and every {repeat(second)}.\n")
    }
    :cannot_tile(deepest) => picture.add_surround(edit out, shape, deepest)
    :undecided(progress) => picture.add_surround(edit out, shape, progress.deepest)
  }
}

// A pattern repeats both ways along a vector, so this never has to say "left".
fn repeat(vector: Point) -> Text {
  if vector.x == 0 { return "{vector.y.abs()} down" }
  if vector.y == 0 { return "{vector.x.abs()} right" }
  slope = if vector.x.sign() == vector.y.sign() { "down" } else { "up" }
  "{vector.x.abs()} right and {vector.y.abs()} {slope}"
}

expect repeat(Point(-3, 1)) == "3 right and 1 up" and repeat(Point(-3, -1)) == "3 right and 1 down"

// What follows a layout's totals.
pub type View = tile_lines | plan

pub fn add_layout(edit out: List<u8>, room: Room, shape: Shape, laid: Flooring, view: View) {
  claim before add_totals(_, totals) { totals == laid.totals() }
  claim add_totals.calls.size == 1

  // Each tile that's counted is listed once, and nothing else is.
  claim add_tile.calls.size == if view == :plan { 0 } else { laid.tiles.size }
  claim before add_tile(_, _, _, tile) { laid.tiles.get(add_tile.calls.size) == tile }

  // A plan is drawn from the tiles that are counted.
  claim if view == :plan { picture.add_plan(_, room, shape, laid) called }

  add_totals(edit out, laid.totals())
  match view {
    :tile_lines => for tile in laid.tiles { add_tile(edit out, room, shape, tile) }
    :plan => picture.add_plan(edit out, room, shape, laid)
  }
}

fn add_totals(edit out: List<u8>, totals: Totals) {
  tiles = if totals.tiles == 1 { "1 tile" } else { "{totals.tiles} tiles" }
  out.extend("{tiles} ({totals.whole} whole, {totals.cut} cut), {totals.flipped} flipped")
  out.extend(if totals.is_reversed { ", pattern reversed\n" } else { "\n" })
}

fn add_tile(edit out: List<u8>, room: Room, shape: Shape, tile: Tile) {
  out.extend("\t{tile.first.x + 1}\t{tile.first.y + 1}\t")
  out.extend(flooring.drawing(room, shape, tile.move))
  out.extend(if tile.is_flipped { "\tflipped\n" } else { "\n" })
}

pub data Tally { by_outline: Int = 0, by_board: Int = 0, cannot_tile: Int = 0, undecided: Int = 0 }

pub fn Tally.add(edit self, verdict: Verdict) {
  match verdict {
    :tiles_by_outline(_, _) => @by_outline += 1
    :tiles_by_board(_) => @by_board += 1
    :cannot_tile(_) => @cannot_tile += 1
    :undecided(_) => @undecided += 1
  }
}

pub fn Tally.add_all(edit self, other: Tally) {
  @by_outline += other.by_outline
  @by_board += other.by_board
  @cannot_tile += other.cannot_tile
  @undecided += other.undecided
}

pub fn Tally.summary(self) -> Text {
  tiles = @by_outline + @by_board
  total = tiles + @cannot_tile + @undecided
  "{total} screened: {tiles} can tile ({@by_outline} by outline, {@by_board} by packing), "
    + "{@cannot_tile} cannot, {@undecided} undecided"
}
