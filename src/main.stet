// crossfill [GRID]
//
// Reads a sketch of a crossword grid, and lists its slots.
import cli
import io
import system
import ./grid

// Lists the slots of a crossword grid.
data Options {
  sketch: cli.File?,  // the grid, with # for a block and . for a blank; standard input if left out
}

Options is cli.Cli { sketch as "GRID" }

fn complain(exit_code: u8, message: Str) -> u8 {
  io.report(exit_code, "crossfill: {system.unquoted_line(message)}")
}

fn main() -> u8 {
  options = cli.read<Options>("crossfill") catch e { return cli.report(e) }
  sketch = io.reader_or_stdin(options.sketch?.path()).read_all() catch e {
    return complain(2, "{e}")
  }

  puzzle = grid.parse(sketch.utf8_lossy()) catch problem { return complain(2, problem.message()) }
  for slot in puzzle.slots {
    Console.print("{slot.name()} {slot.read(puzzle.letters).utf8_lossy()}")
  }

  0
}
