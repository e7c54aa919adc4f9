// Finds holes. A first ring has to cover the edge of a hole, and a copy that did would lie wholly
// inside it, in a smaller box than its own. So a shape with a hole takes no ring.
//
// The outline only proposes a hole, and none counts without passing the check here.
import ../shapes/geometry { Point, Spot }
import ../shapes/mask { Mask }
import ../shapes/outline
import ../shapes/shape { Shape }

// Some empty places can't reach the outside edge to edge.
pub spec fn has_hole(shape: Shape) -> Bool {
  opaque
  any places: Mask { is_hole(shape, places) }
}

spec fn is_hole(shape: Shape, places: Mask) -> Bool {
  (any spot: Spot { places.holds(spot) }) and every spot: Spot {
    if places.holds(spot) { is_shut_in(shape, places, spot) }
  }
}

// It's empty, and each of its edges leads to a square or to another of the places.
spec fn is_shut_in(shape: Shape, places: Mask, spot: Spot) -> Bool {
  not shape.holds(spot) and every next: Spot {
    if (next.x - spot.x).abs() + (next.y - spot.y).abs() == 1 {
      shape.holds(next) or places.holds(next)
    }
  }
}

pub fn is_found_in(shape: Shape) -> Bool {
  claim if result { has_hole(shape) }

  squares = Mask.of(shape)
  gaps = inner_gaps(shape, squares)
  var has_gap = false
  for y in 0..gaps.height {
    invariant if has_gap {
      any spot: Spot { gaps.holds(spot) }
    }

    for x in 0..gaps.width {
      invariant every spot: Spot {
        if gaps.holds(spot) and (spot.y < y or (spot.y == y and spot.x < x)) {
          is_shut_in(shape, gaps, spot)
        }
      }

      if not gaps.has(Point(x, y)) { continue }
      if squares.has(Point(x, y)) { panic("a gap is empty") }
      for next in [Point(x + 1, y), Point(x, y + 1), Point(x - 1, y), Point(x, y - 1)] {
        if not (gaps.has(next) or squares.has(next)) {
          panic("a gap that the outline misses is shut in")
        }
      }

      has_gap = true
    }
  }

  has_gap
}

// Returns the gaps between the squares of a row that the outline never enters.
fn inner_gaps(shape: Shape, squares: Mask) -> Mask {
  var open_on_right = Mask.empty(shape)
  outline.each_step(squares, shape.squares[0], (corner, step) => {
    if geometry.directions[step].y == 1 { open_on_right.add(Point(corner.x - 1, corner.y)) }
  })

  var gaps = Mask.empty(shape)
  for i in 1..shape.squares.size {
    (left, right) = (shape.squares[i - 1], shape.squares[i])
    if left.y != right.y or open_on_right.has(left) { continue }
    for x in left.x + 1..right.x { gaps.add(Point(x, left.y)) }
  }

  gaps
}
