// Draws tiles with box-drawing characters. The outlines run through the middle of characters, so
// a square is four wide and two high, which leaves room for shading inside it.
import ../shapes/geometry { Bounds, Point }

// The index has a bit for each arm: 1 for up, 2 for right, 4 for down and 8 for left.
pub const junctions: [Str; 16] = [
  " ", "╵", "╶", "└", "╷", "│", "┌", "├", "╴", "┘", "─", "┴", "┐", "┤", "┬", "┼",
]

pub table Shade | symbol: Str {
  blank         | " "
  light         | "░"
  medium        | "▒"
  solid         | "█"
}

// Squares of one tile have the same paint, and those of tiles that touch don't. The low bits are
// the shade, and 0 is the bare floor.
pub type Paint = Int

pub inline fn paint(tile: Int, shade: Shade) -> Paint { 4 * (tile + 1) + Int(shade) }

// Its rows have a bare square at each end, and there's a bare row above them and one below.
pub type Canvas { bounds: Bounds, paints: List<Paint> }

pub fn Canvas.new(bounds: Bounds) -> Canvas {
  Canvas { bounds, paints: List.filled((bounds.width + 2) * (bounds.height + 2), 0) }
}

pub inline fn Canvas.set(edit self, square: Point, paint: Paint) {
  at = square.minus(@bounds.corner)
  @paints[(at.y + 1) * (@bounds.width + 2) + at.x + 1] = paint
}

// The four characters from a square's left edge on, in UTF-8.
data Run { head: u64, tail: u64, size: u8 }

const max_run_size = 12

// The index is the arms of the first character, and then the shade of what's below the right arm.
const runs: List<Run> = List.filled_by(64, i => {
  (arms, shade) = (i / 4, Shade.all[i % 4].symbol)
  first = if arms == 0 { shade } else { junctions[arms] }
  text = first + (if arms & 2 == 0 { shade } else { "─" }).repeat(3)
  padded = concat([text, [u8(0); 16]])
  Run { head: padded.load_le64(0), tail: padded.load_le64(8), size: u8(text.size) }
})

pub fn Canvas.draw(self, edit out: List<u8>) {
  stride = @bounds.width + 2
  for y in 0..=@bounds.height {
    (above, below) = (@paints[y * stride..][..stride], @paints[(y + 1) * stride..][..stride])
    add_line(edit out, above, below)
    if y < @bounds.height { add_line(edit out, below, below) }
  }
}

// Adds the line between two rows of squares, or through a row if they're the same one.
inline fn add_line(edit out: List<u8>, above: [Paint], below: [Paint]) {
  require above.size == below.size

  var end = out.size
  start = end
  out.grow_by(max_run_size * above.size + 4, 0)
  for x in 1..above.size {
    arms = Int(above[x - 1] != above[x])
      | (Int(above[x] != below[x]) << 1)
      | (Int(below[x - 1] != below[x]) << 2)
      | (Int(above[x - 1] != below[x - 1]) << 3)
    run = runs[4 * arms + (below[x] & 3)]
    out.store_le64(end, run.head)
    out.store_le64(end + 8, run.tail)
    end += run.size
  }

  while end > start and out[end - 1] == ' ' { end -= 1 }
  out[end] = '\n'
  out.truncate(end + 1)
}
