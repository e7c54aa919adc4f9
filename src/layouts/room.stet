// The room that tiles are laid in.
import ../input/intake
import ../input/notation
import ../shapes/geometry { Point, Spot }
import ../shapes/shape { Shape }

const max_side = 1000

type Side = Int where 1 <= it <= max_side

// Its box starts at the origin. A row says which of its places are squares of the room.
pub type Room {
  pub readonly width: Side,
  pub readonly height: Side,
  pub readonly rows: List<List<Bool>>,
}
  claim @rows.size == @height and every row in @rows { row.size == @width }

pub data BadRoom { reason: Text }

const too_large = BadRoom { reason: "it's more than {max_side} wide or high" }

pub spec fn Room.holds(self, spot: Spot) -> Bool {
  0 <= spot.x < @width and 0 <= spot.y < @height and @rows[spot.y][spot.x]
}

// How many of the squares are in the room.
pub spec fn Room.overlap(self, squares: [Spot]) -> Int { squares.count(square => @holds(square)) }

// A tile with these squares is partly in the room, and partly outside it.
pub spec fn Room.cuts(self, squares: [Spot]) -> Bool { 0 < @overlap(squares) < squares.size }

pub inline fn Room.has(self, square: Point) -> Bool {
  0 <= square.x < @width and 0 <= square.y < @height and @rows[square.y][square.x]
}

// Reads a name such as 30x20, and returns none for one of any other form.
pub fn Room.rectangle(name: Str) -> Room? {
  (across, some(down)) = name.cut('x') else return none
  if not (is_number(across) and is_number(down)) { return none }
  (width, height) = (read_side(across), read_side(down))
  Room { width, height, rows: List.filled(height, List.filled(width, true)) }
}

fn is_number(text: Str) -> Bool {
  not text.is_empty() and text.bytes.all(byte => byte.is_digit())
}

fn read_side(digits: Str) -> Side {
  length = digits.to_int() else fail too_large
  if length == 0 { fail BadRoom { reason: "it has no squares" } }
  Side.of(length) else fail too_large
}

// Reads a file that has one drawing, which is written like a shape.
pub fn Room.drawn(file: [u8]) -> Room {
  // So many squares can't fit, and reading them first could take gigabytes.
  if file.count(byte => byte == '#') > max_side * max_side { fail too_large }
  shapes = notation.read_shapes(file[intake.marks_size(file)..].utf8_lossy()) catch mistake {
    fail BadRoom { reason: "line {mistake.line_number}: {mistake.message}" }
  }

  [shape] = shapes else fail BadRoom { reason: "expected one drawing, but found {shapes.size}" }
  Room.of(shape)
}

pub fn Room.of(shape: Shape) -> Room {
  width = Side.of(shape.width) else fail too_large
  height = Side.of(shape.height) else fail too_large
  var rows = List.filled(height, List.filled(width, false))
  for square in shape.squares { rows[square.y][square.x] = true }
  Room { width, height, rows }
}
