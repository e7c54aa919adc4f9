// Sparse pieces of a flat bitboard, which can be applied at any cell. As on a wraparound board, a
// cell is a byte, with a bit for each pose of a copy whose bounding box starts there.
import ../budget { word_bytes }

// Eight cells, starting this many after the one where the stamp is applied.
pub data Run { offset: Int, bits: u64 }

pub const run_bytes = 2 * word_bytes

pub type Stamp = List<Run>

// Returns the copies that cover a cell. A body is the offsets of one pose's squares, in order.
pub fn covering(bodies: [List<Int>]) -> Stamp {
  farthest = bodies.map(body => body[body.size - 1]).max() else panic("a shape has a pose")
  var cells = List.filled(farthest + 8, u8(0))
  for pose, body in bodies {
    for offset in body { cells[farthest - offset] |= u8(1 << pose) }
  }

  gathered(cells, -farthest)
}

// Returns one stamp that does what this one would do at each square of a body.
pub fn swept(stamp: Stamp, body: [Int]) -> Stamp {
  first = stamp[0].offset
  var cells = List.filled(stamp[stamp.size - 1].offset - first + body[body.size - 1] + 16, u8(0))
  for offset in body {
    for run in stamp {
      at = offset + run.offset - first
      cells.store_le64(at, cells.load_le64(at) | run.bits)
    }
  }

  gathered(cells, first)
}

// The last seven cells are empty padding.
fn gathered(cells: [u8], first_offset: Int) -> Stamp {
  var stamp = List<Run>(), at = 0
  while at + 8 <= cells.size {
    bits = cells.load_le64(at)
    empty_cells = bits.trailing_zeros() / 8
    if empty_cells == 0 { stamp.push(Run { offset: first_offset + at, bits }) }
    at += if empty_cells == 0 { 8 } else { empty_cells }
  }

  stamp
}
