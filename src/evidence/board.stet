// Wraparound boards. The floor is paved with copies of a board like a brick wall: in rows, each
// slid `shift` squares right of the one above. Every repeating pattern has a board of this kind.
import ../shapes/geometry { Point, Spot, origin }

pub data Board { width: Int, height: Int, shift: Int } where 0 <= shift < width and height > 0

pub fn Board.area(self) -> Int { @width * @height }

pub fn Board.all_of_area(area: Size) -> List<Board> {
  claim every board: Board {
    if board.width * board.height == area { result.has(board) }
  }

  var boards = List<Board>()
  for height in 1..area + 1 {
    invariant every board: Board {
      if board.width * board.height == area and board.height < height { boards.has(board) }
    }

    if area % height != 0 { continue }
    width = area / height
    slanted = List.filled_by(width, shift => Board { width, height, shift })
    prove every board: Board {
      if board.width * board.height == area and board.height == height {
        board.width == width and slanted[board.shift] == board and slanted.has(board)
      }
    }

    boards.append(slanted)
  }

  boards
}

// Returns the board's cell that a square of the floor wraps around to. Cells are numbered column
// by column, so a step to the right adds the height to any cell's number, modulo the area.
pub fn Board.cell(self, square: Point) -> Int {
  claim 0 <= result < @width * @height
  claim result == @cell_of(square.spot())

  // The square is a whole number of boards away from the cell's own.
  claim (square.y - result % @height) % @height == 0
  claim (square.x - result / @height - (square.y - result % @height) / @height * @shift) % @width
    == 0

  rows_down = square.y.floor_div(@height)
  column = (square.x - rows_down * @shift).floor_mod(@width)
  column * @height + (square.y - rows_down * @height)
}

// The same, with no limit on the square's numbers.
pub spec fn Board.cell_of(self, square: Spot) -> Int {
  claim 0 <= result < @width * @height

  spec column = (square.x - square.y.floor_div(@height) * @shift).floor_mod(@width)
  column * @height + square.y.floor_mod(@height)
}

pub fn Board.square(self, cell: Int) -> Point { Point(cell / @height, cell % @height) }

// Returns the cell of one of the board's own squares, which takes no dividing.
pub inline fn Board.own_cell(self, square: Point) -> Int { square.x * @height + square.y }

// The next column is a height further on, and the last one wraps around to the first.
pub inline fn Board.cell_to_right(self, cell: Int) -> Int {
  next = cell + @height
  next - @area() * Int(next >= @area())
}

// Steps down from one of the board's own squares to another.
pub fn Board.below(self, square: Point) -> Point {
  if square.y + 1 < @height { return Point(square.x, square.y + 1) }
  x = square.x - @shift
  Point(if x < 0 { x + @width } else { x }, 0)
}

// Returns the smallest board of a pattern that repeats by each of the vectors, or none if they all
// lie on one line. It's their Hermite normal form.
pub fn Board.repeating_by(vectors: [Point]) -> Board? {
  var width = 0, down = origin
  for vector in vectors {
    // Euclid's algorithm on the y's leaves one of the two vectors level.
    var level = vector
    while level.y != 0 {
      (down, level) = (level, down.minus(level.times(down.y / level.y)))
    }

    width = width.gcd(level.x.abs())
  }

  if width == 0 or down.y == 0 { return none }
  if down.y < 0 { down = down.times(-1) }
  Board { width, height: down.y, shift: down.x.floor_mod(width) }
}

// Returns the two shortest vectors that the pattern repeats by, which Gauss's reduction finds.
pub fn Board.shortest_repeats(self) -> (Point, Point) {
  var short = Point(@width, 0), long = Point(@shift, @height)
  loop {
    nearest = (2 * short.dot(long) + short.dot(short)).floor_div(2 * short.dot(short))
    long = long.minus(short.times(nearest))
    if long.dot(long) >= short.dot(short) { return (short, long) }
    (short, long) = (long, short)
  }
}
