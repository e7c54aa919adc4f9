import ../evidence/surround { Surround }
import ../general/general_rings
import ../input/notation
import ../samples { all_shapes, ample, drawn, enlarged }
import ../shapes/bitmap { Bitmap }
import ../shapes/geometry { Mirrors, Point, touching }
import ../shapes/shape { Shape }
import ./shortcut_rings { RingSearch, Depth }

// It goes by the copies' squares, and only uses the table to name them.
fn described<words>(table: Table<words>, shape: Shape, found: Surround) -> TableSurround {
  var owners = Map<Point, Int>()
  var needed = Set.of(shape.squares)
  var surround = TableSurround { depth: found.depth, copies: Map(), cells: Map(), bits: Map() }
  for i, member in found.members {
    for square in shape.placed(member.move) {
      owners[square] = i
      if member.ring < found.depth { needed.extend(touching.map(step => square.plus(step))) }
    }
  }

  for point in needed {
    (cell, owner) = (Square(point.x, point.y), owners[point])
    surround.cells[cell] = found.members[owner].ring
    for word in 0..words {
      for bit in 0..64 {
        laid = table.copy_at(cell, word, bit)
        if laid.square >= shape.squares.size { continue }
        move = table.move_of(laid)
        if shape.squares.all(square => owners.get(move.square(square)) == owner) {
          surround.bits.get_or_insert((cell, word), 0) |= u64(1) << bit
          surround.copies[table.view(laid)] = found.members[owner].ring
        }
      }
    }
  }

  surround
}

// Returns what the general search finds, if the text is one shape that this size of table takes.
// The table is as the shortcut leaves it, so this also tests that it reaches far enough.
fn real_surround<words>(
  text: Str,
  mirrors: Mirrors,
  depth: Depth,
) -> (TableSurround, Table<words>)? {
  // This runs the very definition that the proof uses, which an `expect` can't.
  tested claim if succeeds and result is some((surround, table)) { surround.is_allowed_by(table) }

  [shape] = notation.read_shapes(text) else return none
  if fits.word_count(shape.squares.size, mirrors) != words { return none }
  var table: Table<words> = Table.new()
  var ring_search: RingSearch<words> = RingSearch.new()
  var budget = ample
  table.load(try Bitmap.of(shape), mirrors)
  found = try general_rings.find_surround(shape, mirrors, depth, edit budget)
  expect ring_search.surrounds(edit table, depth, :whole, edit budget)
  (described(table, shape, found), table)
}

fn expect_meets_definition(shape: Shape, mirrors: Mirrors, depth: Depth) {
  text = notation.one_line(shape)
  expect match fits.word_count(shape.squares.size, mirrors) {
    1 => real_surround<1>(text, mirrors, depth) is not none
    2 => real_surround<2>(text, mirrors, depth) is not none
    3 => real_surround<3>(text, mirrors, depth) is not none
    4 => real_surround<4>(text, mirrors, depth) is not none
    6 => real_surround<6>(text, mirrors, depth) is not none
    else => real_surround<8>(text, mirrors, depth) is not none
  }
}

test "a real surround of each shape of up to 6 squares meets the proof's definition" {
  set_max_claim_steps(1_000_000_000)
  expect_meets_definition(each(all_shapes(each(1..=6), :allowed)), each(Mirrors.all), each(1..=3))
}

test "a real surround meets the proof's definition on each size of table" {
  set_max_claim_steps(1_000_000_000)
  (text, scale) = each(("###./..##", 2), ("###/#..", 3), ("#####/##...", 3))
  expect_meets_definition(enlarged(drawn(text), scale), each(Mirrors.all), each(1..=3))
}

test "three rings around the longest shapes meet the proof's definition" {
  set_max_claim_steps(1_000_000_000)
  text = each("#".repeat(30), "#/".repeat(30), "#".repeat(30) + "/#".repeat(29))
  expect_meets_definition(drawn(text), each(Mirrors.all), 3)
}
