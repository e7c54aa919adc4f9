// The command line. Only this module reads or prints anything.
import cli
import io
import parallel
import system
import ./budget { Budget }
import ./census
import ./geometry { Mirrors }
import ./notation
import ./report
import ./shape { Shape }
import ./verdict { Limits, Verdict }

// Tests whether copies of a shape made of squares can cover an endless floor.
// Draw shapes with # for a square and . for an empty place, and put a blank line
// between them. Or write each on one line, with / between its rows.
data Options {
  mirrors: Bool,            // allow mirror images of the shape
  copies: Size = 32,        // pack wraparound boards with up to this many copies
  rings: Size = 5,          // build up to this many rings
  effort: Effort = 10_000,  // stop each search on a shape after this many million steps
  command: Command,
}

type Effort = Int where 0 <= it <= 1_000_000_000

type Command =
  | draw(file: cli.FileOrDash?)        // test each shape, and draw its patch or its rings
  | screen(file: cli.FileOrDash?)      // test each shape, and print a line about it
  | list(squares: census.SquareCount)  // print every shape that has this many squares

Options is cli.Cli { mirrors as "-m --mirrors", command as "COMMAND" }

fn Options.mirror_rule(self) -> Mirrors {
  if @mirrors { :allowed } else { :forbidden }
}

fn Options.limits(self) -> Limits {
  Limits { copies: @copies, rings: @rings, budget: Budget { steps_left: @effort * 1_000_000 } }
}

fn read_shapes(file: cli.FileOrDash?) -> List<Shape> {
  reader = io.reader_or_stdin(file?.path())
  notation.read_shapes(reader.read_all().utf8_lossy())
}

// It's large so that the other cores have work while one is on a stubborn shape.
const batch_size = 16_384

// Decides on all cores, and visits the shapes in order.
fn each_verdict(shapes: [Shape], options: Options, visit: fn(Shape, Verdict)) {
  (mirrors, limits) = (options.mirror_rule(), options.limits())
  for batch in shapes.chunks(batch_size) {
    verdicts = parallel.map(batch, shape => verdict.decide(shape, mirrors, limits))
    for i, shape in batch { visit(shape, verdicts[i]) }
  }
}

fn draw(shapes: [Shape], options: Options) {
  each_verdict(shapes, options, (shape, verdict) => {
    Console.print("{notation.one_line(shape)}  {report.summary(verdict)}")
    Console.print(report.evidence(shape, verdict))
  })
}

fn screen(shapes: [Shape], options: Options) {
  var tally = report.Tally {}
  each_verdict(shapes, options, (shape, verdict) => {
    Console.print("{notation.one_line(shape)}\t{report.summary(verdict)}")
    tally.add(verdict)
  })

  io.print_error(tally.summary())
}

fn run(options: Options) {
  match options.command {
    :draw(file) => draw(read_shapes(file), options)
    :screen(file) => screen(read_shapes(file), options)
    :list(squares) => census.each_shape(
      squares,
      options.mirror_rule(),
      shape => Console.print(notation.one_line(shape)),
    )
  }
}

fn main() -> u8 {
  options = cli.read<Options>("tiles") catch e { return cli.report(e) }
  run(options) catch e {
    return match e {
      io.Error(reason) => io.report(2, "tiles: {reason}")
      notation.Mistake(mistake) =>
        io.report(2, "tiles: line {mistake.line_number}: {system.unquoted_line(mistake.message)}")
    }
  }

  0
}
