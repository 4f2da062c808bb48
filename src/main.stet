// layouts [FILE]
//
// Reads a puzzle from the file or from standard input, and prints a report on its layouts.
import cli
import io
import runtime
import system
import ./bounds
import ./grid { Position }
import ./puzzle { Puzzle }
import ./puzzle_file { Mistake }
import ./study

// Counts the legal layouts of a Swedish picture crossword, and shows which squares are forced.
//
// The puzzle comes from FILE or standard input. It has a line for each row of the grid, where
// . is open, # is the picture, ? is a clue square and _ is a letter. Its other lines are optional:
//
// across 5 2 SOL        a fixed answer whose first letter is in row 5, column 2 (or down)
// length 3..7           the lengths that a word may have
// clues ..20            the number of clue squares
// max-singles 8         the most letters that may be in only one word
// max-areas 1           the most separate areas that the letters may fall into
// empty-clues anywhere  any clue square may go without a word, and not just one in a corner
//
// Options:
data Options {
  file: cli.FileOrDash?,
  samples: Size = 3,  // how many sample layouts to show
  square: Place?,  // say which way this open square leans, and in what share of the layouts
  memory: Megabytes = 4000,  // give up if the sweep and its samples need more megabytes than this
}

type Megabytes = Int where 1 <= it <= Int.max_value() / megabyte

// A row and a column as the drawings number them, from 1. They may be outside the grid.
data Place { row: Size, column: Size }

Place is Shown {
  fn text(self) -> Text { "{@row},{@column}" }
}

Place is FromText {
  misfit = "must be a row and a column of the grid, such as 7,1"

  fn read(text: Str) -> Place? {
    (row, column) = text.cut(',')
    Place { row: try bounds.parse_count(row), column: try bounds.parse_count(try column) }
  }
}

Options is cli.Cli {
  file as "FILE",
  samples as "-n --samples N",
  square as "--square ROW,COLUMN",
  memory as "--memory MB"
}

const megabyte = 1 << 20

const exit_no_layout: u8 = 1
const exit_bad_input: u8 = 2
const exit_output_lost: u8 = 3
const exit_too_large: u8 = 4

fn read_puzzle(options: Options) -> Puzzle {
  input = io.reader_or_stdin(options.file?.path()).read_all() catch e {
    fail Mistake { message: "{e}" }
  }

  puzzle_file.parse(input.utf8() else fail Mistake { message: "the puzzle isn't UTF-8 text" })
}

// Returns the position that --square names, which has to be an open square.
fn asked_square(options: Options, puzzle: Puzzle) -> Position? {
  place = try options.square
  at = Position { row: place.row - 1, column: place.column - 1 }
  problem = match puzzle.marks.get(at) {
    some(:open) => return at
    some(:picture) => "is in the picture"
    some(:clue) => "is already fixed as a clue square"
    some(:letter) => "is already fixed as a letter"
    none => "is outside the grid"
  }

  fail Mistake { message: "--square takes an open square, and {place} {problem}" }
}

fn out_of_memory(allowed: Megabytes) -> Text {
  needs = "the sweep and its samples need"
  advice = "Narrow the grid, fix more of it or ask for fewer samples"

  // Past three quarters of the machine's memory, the runtime may stop the sweep before our limit.
  if runtime.read(:memory_limit) is some(bytes) and allowed * megabyte > bytes / 4 * 3 {
    return "{needs} too much of this machine's {bytes / megabyte} MB. {advice}."
  }

  "{needs} over {allowed} MB. {advice}, or raise --memory."
}

fn complain(exit_code: u8, message: Str) -> u8 {
  io.report(exit_code, "layouts: {system.unquoted_line(message)}")
}

fn main() -> u8 {
  options = cli.read<Options>("layouts") catch e { return cli.report(e) }
  puzzle = read_puzzle(options) catch mistake {
    place = if mistake.line_number is some(number) { "line {number}: " } else { "" }
    return complain(exit_bad_input, "{place}{mistake.message}")
  }

  asked = asked_square(options, puzzle) catch mistake {
    return complain(exit_bad_input, mistake.message)
  }

  report = study.findings(puzzle, options.samples, asked, options.memory * megabyte) catch _ {
    return complain(exit_too_large, out_of_memory(options.memory))
  }

  io.with_stdout(write => write(report.text())) catch e {
    return complain(exit_output_lost, "the output is incomplete: {e}")
  }

  if report.has_layout() { 0 } else { exit_no_layout }
}
