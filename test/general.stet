// Checks that the built program, $PROGRAM, draws every shape of 11 squares just as the general
// searches would with no shortcuts. Every byte has to be the same.
import exec
import io
import system
import /src/general/general
import /src/input/notation
import /src/output/report
import /src/shapes/geometry { Mirrors }
import /src/shapes/shape { Shape }
import /src/verdict { default_limits }

fn general_drawing(shape: Shape, mirrors: Mirrors) -> List<u8> {
  found = general.decide(shape, mirrors, default_limits)
  var drawing = concat([notation.one_line(shape), "  "])
  report.add_summary(edit drawing, found)
  drawing.push('\n')
  report.add_evidence(edit drawing, shape, found)
  drawing.push('\n')
  drawing
}

fn main() -> u8 {
  program = Env.get("PROGRAM") else return io.report(2, "PROGRAM isn't set")
  for mirrors in Mirrors.all {
    (list, draw, count): (Command, Command, Int) = match mirrors {
      :forbidden => ("{program} list 11", "{program} draw", 33_896)
      :allowed => ("{program} list 11 --mirrors", "{program} draw --mirrors", 17_073)
    }

    names = exec.output(list, timeout: 5m)
    shapes = notation.read_shapes(names)
    if shapes.size != count {
      return io.report(1, "it listed {shapes.size} shapes of {count}")
    }

    drawn =
      exec.output(draw, exec.Start { input_permit: exec.any_input() }, timeout: 5m, input: names)
    var rest = drawn.bytes
    for shape in shapes {
      rest = rest.strip_prefix(general_drawing(shape, mirrors))
        else return io.report(1, "{notation.one_line(shape)} differs, with mirrors {mirrors}")
    }

    if not rest.is_empty() { return io.report(1, "there's more after the last drawing") }
  }

  0
}
