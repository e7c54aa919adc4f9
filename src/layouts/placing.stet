// Scores every slide, turn and reversal of some patterns in a room, without laying any. An offset
// at which a patch's copy would be cut belongs to just one slide, and adds to that slide's score.
import ../evidence/board { Board }
import ../evidence/patch { Patch }
import ../shapes/geometry { Move, Orientation, Point, Spot }
import ../shapes/shape { Shape }
import ./overlaps { Grid, is_grid_of, is_row_of, oriented, slid }
import ./reversal { Reversal }
import ./room { Room }

// One of the patches' patterns is slid, and then oriented about the origin. The mirrored facings
// give each turn of the pattern reversed left to right.
pub data Placing { patch_index: Size, slide: Point, facing: Orientation }

// How many tiles the room cuts, once a patch's pattern is slid and oriented. Two slides give the
// same tiles if they wrap around to the same cell of the board.
pub spec fn cut_count(
  room: Room,
  shape: Shape,
  patch: Patch,
  slide: Point,
  facing: Orientation,
) -> Int {
  cuts_among(patch.copies, patch.board, facing, room, shape, patch.board.cell_of(slide.spot()))
}

spec fn cuts_among(
  copies: [Move],
  board: Board,
  facing: Orientation,
  room: Room,
  shape: Shape,
  cell: Int,
) -> Int {
  copies.sum(original => Repeats { original, board, facing }.cuts(room, shape, cell))
}

// The tiles that repeat one of a patch's copies, once its pattern is oriented.
data Repeats { original: Move, board: Board, facing: Orientation }

fn Repeats.orientation(self) -> Orientation { @facing.after(@original.orientation) }

// The slide that puts one of these tiles at the offset.
spec fn Repeats.slide_for(self, offset: Spot) -> Spot {
  spec before = @facing.inverse().image(offset)
  Spot { x: before.x - @original.offset.x, y: before.y - @original.offset.y }
}

fn Repeats.slide_to(self, offset: Point) -> Point {
  claim result.spot() == @slide_for(offset.spot())
  claim Move.orienting(@facing).after(@original.slid(result))
    == Move { orientation: @orientation(), offset }

  @facing.inverse().apply(offset).minus(@original.offset)
}

spec fn Repeats.cuts(self, room: Room, shape: Shape, cell: Int) -> Int {
  spec margin = shape.longer_side()
  range_list(0, room.height + 2 * margin).sum(y => @cuts_in_row(room, shape, cell, y - margin))
}

spec fn Repeats.cuts_in_row(self, room: Room, shape: Shape, cell: Int, down: Int) -> Int {
  spec margin = shape.longer_side()
  range_list(0, room.width + 2 * margin).count(x => @is_cut_at(room, shape, cell, x - margin, down))
}

spec fn Repeats.is_cut_at(self, room: Room, shape: Shape, cell: Int, x: Int, y: Int) -> Bool {
  room.cuts(slid(oriented(shape, @orientation()), x, y))
    and @board.cell_of(@slide_for(Spot { x, y })) == cell
}

// `edging` is how many of the room's squares are under cut tiles. Whole tiles cover the rest, so
// with the same cuts, more of it means fewer tiles.
pub data Score { cut: Int = 0, edging: Int = 0, is_reversed: Bool = false }

fn Score.beats(self, other: Score) -> Bool {
  (@cut, -@edging, @is_reversed) < (other.cut, -other.edging, other.is_reversed)
}

type Grids = Map<Orientation, Grid>

spec fn are_grids_of(grids: Grids, room: Room, shape: Shape) -> Bool {
  every orientation, grid in grids {
    is_grid_of(grid, room, oriented(shape, orientation), shape.longer_side())
  }
}

// Returns the score of the slide to each cell of the patch's board.
fn scores(
  room: Room,
  shape: Shape,
  grids: Grids,
  patch: Patch,
  facing: Orientation,
) -> List<Score> {
  proved require are_grids_of(grids, room, shape)
  claim result.size == patch.board.width * patch.board.height
  claim every score in result { score.is_reversed == facing.is_mirrored }
  claim every cell, score in result {
    score.cut == cuts_among(patch.copies, patch.board, facing, room, shape, cell)
  }

  var scores = List.filled(patch.board.area(), Score { is_reversed: facing.is_mirrored })
  for original in patch.copies {
    repeats = Repeats { original, board: patch.board, facing }
    grid = grids.get(repeats.orientation()) else panic("a patch's copies are allowed")
    repeats.add_cuts(edit scores, room, shape, grid)
  }

  scores
}

fn Repeats.add_cuts(self, edit scores: [Score], room: Room, shape: Shape, grid: Grid) {
  proved require is_grid_of(grid, room, oriented(shape, @orientation()), shape.longer_side())
  claim every cell, score in scores {
    score.cut == (old scores)[cell].cut + @cuts(room, shape, cell)
  }

  margin = shape.longer_side()
  for y, row in grid {
    invariant every cell, score in scores {
      score.cut
        == (old scores)[cell].cut
          + range_list(0, y).sum(above => @cuts_in_row(room, shape, cell, above - margin))
    }

    @add_row(edit scores, room, shape, row, y - margin)
  }
}

fn Repeats.add_row(self, edit scores: [Score], room: Room, shape: Shape, row: [u16], down: Int) {
  proved require is_row_of(row, room, oriented(shape, @orientation()), shape.longer_side(), down)
  claim every cell, score in scores {
    score.cut == (old scores)[cell].cut + @cuts_in_row(room, shape, cell, down)
  }

  margin = shape.longer_side()
  for x, inside in row {
    invariant every cell, score in scores {
      score.cut
        == (old scores)[cell].cut
          + range_list(0, x).count(left => @is_cut_at(room, shape, cell, left - margin, down))
    }

    if inside == 0 or inside == shape.squares.size { continue }
    edit score = scores[@board.cell(@slide_to(Point(x - margin, down)))]
    score.cut += 1
    score.edging += inside
  }
}

// The placings that have the best score so far.
pub type Best {
  pub readonly score: Score = Score { cut: Int.max_value() },
  pub readonly placings: List<Placing> = [],
}
  claim every placing in @placings { placing.facing.is_mirrored == @score.is_reversed }

fn Best.consider(edit self, patch_index: Size, board: Board, facing: Orientation, scores: [Score]) {
  proved require every score in scores { score.is_reversed == facing.is_mirrored }
  claim @score.cut <= old @score.cut and every score in scores { @score.cut <= score.cut }

  for cell, score in scores {
    if score.beats(@score) { self = Best { score } }
    if score == @score {
      @placings.push(Placing { patch_index, slide: board.square(cell), facing })
    }
  }
}

pub spec fn none_cuts_fewer(
  cut: Int,
  room: Room,
  shape: Shape,
  patch: Patch,
  facing: Orientation,
) -> Bool {
  every slide: Point { cut <= cut_count(room, shape, patch, slide, facing) }
}

// Finds the placings that have the fewest cut tiles, and of those the fewest tiles. They're only
// reversed if that's allowed, and no other placing is as good.
pub fn find_best(room: Room, shape: Shape, reversal: Reversal, patches: [Patch]) -> Best {
  claim every patch in patches {
    every facing in reversal.facings() {
      none_cuts_fewer(result.score.cut, room, shape, patch, facing)
    }
  }

  facings = reversal.facings()
  var grids: Grids = Map()
  for orientation in facings {
    grids[orientation] = overlaps.grid_of(room, shape, orientation)
  }

  var best = Best {}
  for at, patch in patches {
    invariant every earlier in patches[..at] {
      every facing in facings {
        none_cuts_fewer(best.score.cut, room, shape, earlier, facing)
      }
    }

    spec before = best.score.cut
    for done, facing in facings {
      invariant best.score.cut <= before
      invariant every tried in facings[..done] {
        none_cuts_fewer(best.score.cut, room, shape, patch, tried)
      }

      best.consider(at, patch.board, facing, scores(room, shape, grids, patch, facing))
    }
  }

  best
}
