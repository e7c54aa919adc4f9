// What the proof of the shortcut for rings means by a surround: one that's described in the terms
// of a table of fits. Only claims use it. That every real surround is one rests on the table being
// right, which is tested.
import ./fits { Copy, Square, Table, View }

pub data TableSurround {
  depth: Int,
  copies: Map<View, Int>,   // each copy's ring
  cells: Map<Square, Int>,  // the ring of each cell that has to be covered
  // For a cell and a word, the bit of the copy over it. A symmetric shape's copy has several.
  bits: Map<(Square, Int), u64>,
}

// It's beyond any ring that the search builds.
const no_ring = 4

pub spec fn TableSurround.ring_of(self, view: View) -> Int { @copies.get(view) else no_ring }
pub spec fn TableSurround.ring_at(self, cell: Square) -> Int { @cells.get(cell) else no_ring }

pub spec fn TableSurround.over(self, cell: Square, word: Int) -> u64 {
  if @cells.has(cell) { @bits.get((cell, word)) else 0 } else { 0 }
}

pub spec fn has_no_surround<words>(table: Table<words>, depth: Int) -> Bool {
  opaque
  every surround: TableSurround { surround.depth != depth or not surround.is_allowed_by(table) }
}

pub spec fn TableSurround.is_allowed_by<words>(self, table: Table<words>) -> Bool {
  opaque
  @has_center(table) and every cell, _ in @cells {
    -128 <= cell.x < 128
      and -128 <= cell.y < 128
      and (every view, _ in @copies { @is_clear(table, view, cell) })
      and every word in 0..words {
        every bit in 0..64 {
          if has_bit(@over(cell, word), bit) { @has_copy(table, cell, word, bit) }
        }
      }
  }
}

// It has the shape itself, and each cell around that is covered by the first ring.
pub spec fn TableSurround.has_center<words>(self, table: Table<words>) -> Bool {
  (if table.center_copy() returns center and table.view(center) returns view { @copies.has(view) })
    and every cell in table.halo {
      @ring_at(cell) <= 1
        and any word in 0..words { table.beside(cell, word) & @over(cell, word) != 0 }
    }
}

// Either the viewed copy is the one over the cell, or it doesn't overlap that one.
pub spec fn TableSurround.is_clear<words>(
  self,
  table: Table<words>,
  view: View,
  cell: Square,
) -> Bool {
  if table.is_covered(view, cell) {
    @ring_of(view) <= @ring_at(cell)
  } else {
    every word in 0..words { table.blocked(view, cell, word) & @over(cell, word) == 0 }
  }
}

pub spec fn TableSurround.has_copy<words>(
  self,
  table: Table<words>,
  cell: Square,
  word: Int,
  bit: Int,
) -> Bool {
  require 0 <= word < words, 0 <= bit < 64

  if table.copy_at(cell, word, bit) returns laid and table.view(laid) returns view {
    @has(table, laid, view)
  }
}

pub spec fn TableSurround.has<words>(self, table: Table<words>, laid: Copy, view: View) -> Bool {
  @copies.has(view) and (@ring_of(view) >= @depth or @closes_around(table, laid, view))
}

// Each cell around the copy is covered, by the next ring at the latest.
pub spec fn TableSurround.closes_around<words>(
  self,
  table: Table<words>,
  laid: Copy,
  view: View,
) -> Bool {
  opaque
  every near in table.halo {
    if table.placed(laid, near) returns cell {
      @ring_at(cell) <= @ring_of(view) + 1 and any word in 0..words {
        view.turned(word, table.beside(near, table.source(view, word))) & @over(cell, word) != 0
      }
    }
  }
}
