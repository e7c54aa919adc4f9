import tasks
import ./board { Board }
import ./geometry { Mirrors }
import ./rings
import ./samples { enlarged, grown }
import ./torus

const highest_effort = Budget { steps_left: 1_000_000_000_000_000 }

// How many squares a search has to span, whether by the shape's size or by the options.
type Span = Int where 50_000 <= it <= 500_000

test "no search takes 2 GB, however far it has to reach" (
  choices: [u8; 8],
  scale: u8,
  mirrors: Mirrors,
  span: Span,
) {
  (shape, is_for_rings) = (enlarged(grown(choices), 1 + scale % 8), each(true, false))
  tasks.isolated(limits: tasks.Limits { memory: 2_000_000_000 }, () => {
    var budget = highest_effort
    if is_for_rings {
      depth = span / max(shape.width, shape.height)
      _ = rings.find_surround(shape, mirrors, depth, edit budget) catch _ { none }
    } else {
      board = Board { width: 1, height: span.round_up(shape.squares.size), shift: 0 }
      _ = torus.find_patch_on(shape, mirrors, board, edit budget) catch _ { none }
    }
  })
}
