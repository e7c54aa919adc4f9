// Walks around a shape to make its boundary word.
import ./geometry { Point, directions }
import ./mask { Mask }
import ./shape { Shape }
import ./word { Step, Word, steps_per_word }

// It can have 200,000,000 steps, so it only keeps the corner where each machine word starts.
pub type Outline { pub readonly word: Word, corners: List<Point> }

// For each heading, the square that's ahead of a corner and on the right.
const ahead_right = [Point(0, 0), Point(-1, 0), Point(-1, -1), Point(0, -1)]

// Goes clockwise from a shape's first corner, and visits each corner with the step that leaves it.
pub inline fn each_step(squares: Mask, start: Point, visit: fn(Point, Step)) {
  var corner = start, heading: Step = 0
  loop {
    visit(corner, heading)
    corner = corner.plus(directions[heading])
    if corner == start { break }

    // Left comes first, so the walk stays out of a hole that's only sealed by two corners.
    left = (heading + 3) % 4
    if squares.has(corner.plus(ahead_right[left])) {
      heading = left
    } else if not squares.has(corner.plus(ahead_right[heading])) {
      heading = (heading + 1) % 4
    }
  }
}

// A shape with a hole has no single outline.
pub fn Outline.of(shape: Shape) -> Outline? {
  var steps = List<Step>(), corners = List<Point>(), enclosed = 0
  each_step(Mask.of(shape), shape.squares[0], (corner, step) => {
    if steps.size % steps_per_word == 0 { corners.push(corner) }
    steps.push(step)
    enclosed += corner.x * directions[step].y
  })

  if enclosed != shape.squares.size { return none }
  Outline { word: Word.new(steps), corners }
}

pub fn Outline.corner(self, position: Size) -> Point {
  at = position % @word.size
  rest = at % steps_per_word
  @corners[at / steps_per_word].plus(@word.travel(at - rest, rest))
}
