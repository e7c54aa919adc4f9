// The command line. Only this module reads or prints anything.
import cli
import cores
import io
import system
import ./budget { Budget, default_effort }
import ./input/intake { Intake }
import ./input/notation { Purpose }
import ./input/stock { Stock }
import ./layouts/room { BadRoom, Room }
import ./output/report { Tally }
import ./shapes/census
import ./shapes/geometry { Mirrors }
import ./survey { Style }
import ./verdict { Limits, default_limits }

// Every answer is worded by survey.page, which only allows mirrors if the command line does.
claim never uses report.add_summary except [survey.page]
claim never uses report.add_layout except [survey.page]
claim never uses survey.page except [print_verdicts]

claim before print_verdicts(_, _, mirrors, _) {
  any cli.read<Options>(_, _, _, _, _) returned options { (mirrors == :allowed) == options.mirrors }
}

// Tests whether copies of a shape made of squares can cover an endless floor.
// Draw shapes with # for a square and . for an empty place, and put a blank line
// between them. Or write each on one line, with / between its rows.
data Options {
  mirrors: Bool,  // allow mirror images of the shape
  copies: Size = default_limits.copies,  // pack wraparound boards with up to this many copies
  rings: Size = default_limits.rings,  // build up to this many rings
  effort: Effort = default_effort,  // stop each search on a shape after this many million steps
  plan: Bool,  // with lay, draw the room instead of listing its tiles
  command: Command,
} where not plan or command is :lay(_, _), "--plan is only for lay"

type Effort = Int where 0 <= it <= 1_000_000_000

type Command =
  | draw(file: cli.FileOrDash?)  // test each shape, and draw its patch or its rings
  | screen(file: cli.FileOrDash?)  // test each shape, and print a line about it
  | lay(room: cli.Setting, file: cli.FileOrDash?)  // lay each shape in a room: 30x20, or a file
  | list(squares: census.SquareCount)  // print every shape that has this many squares

Options is cli.Cli { mirrors as "-m --mirrors", command as "COMMAND" }

fn Options.mirror_rule(self) -> Mirrors {
  if @mirrors { :allowed } else { :forbidden }
}

fn Options.limits(self) -> Limits {
  Limits { copies: @copies, rings: @rings, budget: Budget.of_effort(@effort) }
}

const piece_size = 32 * 1024

// Returns the next piece of the input that ends between two shapes.
fn next_piece(edit reader: io.Reader) -> List<u8>? {
  var wanted = piece_size
  loop {
    available = reader.fill(wanted)
    if available == 0 { return none }
    text = reader.buffered()
    cut = if available < wanted { available } else { intake.last_cut(text[..wanted]) }
    if cut is some(size) {
      piece = copy text[..size]
      reader.skip(size)
      return piece
    }

    wanted *= 2
  }
}

fn read_shapes(file: cli.FileOrDash?, purpose: Purpose) -> Stock {
  var reader = io.reader_or_stdin(file?.path())
  _ = reader.fill(intake.max_marks_size)
  reader.skip(intake.marks_size(reader.buffered()))

  // Starting the other cores takes longer than reading one piece.
  if reader.fill(piece_size) < piece_size {
    return Intake.of(copy reader.buffered(), purpose).finish()
  }

  (whole, _) = cores.fold_stream(
    reader,
    next_piece,
    :in_order,
    Intake.new(),
    (take piece) => Intake.of(piece, purpose),
    (edit earlier, take later) => earlier.append(later),
  )

  whole.finish()
}

fn read_room(name: cli.Setting) -> Room {
  if Room.rectangle(name.text()) is some(rectangle) { return rectangle }
  file = io.read("{name.setting()}") catch e { fail BadRoom { reason: "{e}" } }
  Room.drawn(file)
}

// Decides on all cores, and prints in the input's order.
fn print_verdicts(shapes: Stock, style: Style, mirrors: Mirrors, limits: Limits) -> Tally {
  claim before survey.page(_, _, _, used, _) { used == mirrors }

  cores.fold(
    shapes.batches(style.batch_size()),
    :in_order,
    Tally {},
    batch => survey.page(shapes, batch, style, mirrors, limits),
    (edit tally, take page) => {
      Stdout.write(page.text)
      tally.add_all(page.tally)
    },
  )
}

fn print_census(squares: census.SquareCount, mirrors: Mirrors) {
  _ = cores.fold_stream(
    census.Branches.new(squares, mirrors),
    census.Branches.next,
    :in_order,
    0,
    census.Census.lines,
    (edit _, take lines) => Stdout.write(lines),
  )
}

fn run(options: Options) {
  (mirrors, limits) = (options.mirror_rule(), options.limits())
  match options.command {
    :draw(file) => _ = print_verdicts(read_shapes(file, :testing), :pictures, mirrors, limits)
    :screen(file) =>
      io.print_error(print_verdicts(read_shapes(file, :testing), :lines, mirrors, limits).summary())
    :lay(room, file) => {
      style = Style.layouts(read_room(room), if options.plan { :plan } else { :tile_lines })
      _ = print_verdicts(read_shapes(file, :laying), style, mirrors, limits)
    }
    :list(squares) => print_census(squares, mirrors)
  }
}

fn main() -> u8 {
  options = cli.read<Options>("tiles") catch e { return cli.report(e) }
  run(options) catch e {
    return match e {
      io.Error(reason) => io.report(2, "tiles: {reason}")
      BadRoom(bad) => io.report(2, "tiles: room: {system.unquoted_line(bad.reason)}")
      notation.Mistake(mistake) =>
        io.report(2, "tiles: line {mistake.line_number}: {system.unquoted_line(mistake.message)}")
    }
  }

  0
}
