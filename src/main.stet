// The command line. Only this module reads or prints anything.
import cli
import ./census
import ./geometry { Mirrors }
import ./notation

// Tests whether copies of a shape made of squares can cover an endless floor.
data Options {
  mirrors: Bool,  // allow mirror images of the shape
  command: Command,
}

type Command =
  | list(squares: census.SquareCount)  // print every shape that has this many squares

Options is cli.Cli { mirrors as "-m --mirrors", command as "COMMAND" }

fn main() -> u8 {
  options = cli.read<Options>("tiles") catch e { return cli.report(e) }
  mirrors: Mirrors = if options.mirrors { :allowed } else { :forbidden }
  match options.command {
    :list(squares) =>
      census.each_shape(squares, mirrors, shape => Console.print(notation.one_line(shape)))
  }

  0
}
