import ../evidence/patch { Patch }
import ../general/general_boards
import ../samples { all_shapes, ample, drawn, grown }
import ../shapes/bitmap { Bitmap }
import ../shapes/geometry { Mirrors }
import ../shapes/shape { Shape }
import ./shortcut_rings { RingSearch }

fn expect_same_as_general(shape: Shape, mirrors: Mirrors, max_copies: Int, has_bans: Bool) {
  var table: Table<4> = Table.new(), packer: Packer<4> = Packer.new(), budget = ample
  table.load(Bitmap.of(shape) else panic("it's small"), mirrors)
  if has_bans {
    var ring_search: RingSearch<4> = RingSearch.new()
    _ = ring_search.ban_neighbors(edit table, 2, 3000, edit budget)
  }

  packer.load(table)
  for copy_count in 1..=max_copies {
    found = packer.fill(table, copy_count, edit budget)
    expect found?.board == general_boards.find_patch(shape, mirrors, copy_count, edit budget)?.board
    if found is some(full) {
      expect Patch.checked(shape, mirrors, full.board, full.copies) is not none
    }
  }
}

test "it fills the same first board as the general search" {
  mirrors = each(Mirrors.all)
  for shape in all_shapes(each(1..=7), :allowed) {
    expect_same_as_general(shape, mirrors, 4, false)
  }
}

test "bans lose no tiling" {
  set_time_limit(120s)
  mirrors = each(Mirrors.all)
  for shape in all_shapes(each(4, 5, 6), :allowed) {
    expect_same_as_general(shape, mirrors, 3, true)
  }
}

test "it fills the same first board as the general search, for larger shapes" (
  choices: [u8; 20],
  size: u8,
  mirrors: Mirrors,
  has_bans: Bool,
) {
  expect_same_as_general(grown(choices[..size % 21]), mirrors, 2, has_bans)
}

test "it stops when its steps run out" {
  var table: Table<1> = Table.new(), packer: Packer<1> = Packer.new()
  table.load(Bitmap.of(drawn("#####/#...#")) else panic("it's small"), :forbidden)
  packer.load(table)
  var small = Budget { steps_left: 100 }
  expect packer.fill(table, 9, edit small) fails :out_of_effort
}

test "a board that's too large for it is refused before any step is spent" {
  var table: Table<1> = Table.new(), packer: Packer<1> = Packer.new(), budget = ample
  table.load(Bitmap.of(drawn("#")) else panic("it's small"), :forbidden)
  packer.load(table)
  expect packer.fill(table, max_area + 1, edit budget) fails :too_large
  expect budget == ample
}
