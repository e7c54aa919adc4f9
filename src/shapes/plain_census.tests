// The plain version of census.stet, which the other tests get their shapes from.
import ./census { SquareCount }
import ./geometry { Bounds, Mirrors, Orientation, Point, origin }
import ./shape { Shape }

type Census {
  size: SquareCount,
  orientations: List<Orientation>,
  chosen: List<Point>,
  offered: List<Point>,
  is_offered: List<Bool>,
}

// Visits one shape from each set that are copies of each other.
pub fn each_shape<E>(size: SquareCount, mirrors: Mirrors, visit: fn(Shape) fails E) {
  var census = Census {
    size,
    orientations: mirrors.orientations(),
    chosen: [],
    offered: [],
    is_offered: List.filled(2 * size * size, false),
  }

  census.offer(origin)
  census.grow(0, visit)
}

fn Census.slot(self, square: Point) -> Int { square.y * 2 * @size + square.x }

fn Census.offer(edit self, square: Point) {
  slot = @slot(square)  // It's negative for the squares that come before the origin.
  if slot < 0 or @is_offered[slot] { return }
  @is_offered[slot] = true
  @offered.push(square)
}

fn Census.grow<E>(edit self, first_untried: Int, visit: fn(Shape) fails E) fails E {
  offer_count = @offered.size
  for at in first_untried..offer_count {
    square = @offered[at]
    @chosen.push(square)
    if @chosen.size < @size {
      for direction in geometry.directions { @offer(square.plus(direction)) }
      @grow(at + 1, visit)
      for i in offer_count..@offered.size { @is_offered[@slot(@offered[i])] = false }
      @offered.truncate(offer_count)
    } else if @is_first_of_its_copies() {
      shape = Shape.new(copy @chosen) catch _ {
        panic("each square is added beside an earlier one")
      }

      visit(shape)
    }

    _ = @chosen.pop()
  }
}

fn Census.is_first_of_its_copies(self) -> Bool {
  bounds = Bounds.around(@chosen)
  own = rank(@chosen, bounds, geometry.upright)
  @orientations[1..].all(orientation => own <= rank(@chosen, bounds, orientation))
}

// Returns a copy's height, so that flat copies come first, and then its squares as bits.
fn rank(squares: [Point], bounds: Bounds, orientation: Orientation) -> (Int, i128) {
  far = bounds.corner.plus(Point(bounds.width - 1, bounds.height - 1))
  box = Bounds.around([orientation.apply(bounds.corner), orientation.apply(far)])
  var bits: i128 = 0
  for square in squares {
    at = orientation.apply(square).minus(box.corner)
    bits |= i128(1) << (at.y * box.width + at.x)
  }

  (box.height, bits)
}
