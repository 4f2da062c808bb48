// Short ways to write puzzles and layouts, with a | between lines.
import ./census { Census }
import ./diagram { Diagram }
import ./grid { Grid, Square }
import ./layout { Layout }
import ./puzzle { Puzzle }
import ./puzzle_file
import ./samples { best_layouts }

pub fn puzzle_of(text: Str) -> Puzzle { puzzle_file.parse(text.replace("|", "\n")) }

pub fn samples_of(text: Str, count: Size) -> List<Layout> {
  sampled = puzzle_of(text)
  swept = Diagram(sampled)
  best_layouts(sampled, swept, Census.of(swept), count)
}

pub fn layout_of(text: Str) -> Layout {
  rows = text.split('|').list()
  var squares = Grid<Square>(rows[0].size)
  for row in rows { squares.add_row(line_of(row)) }
  Layout { squares }
}

pub fn line_of(text: Str) -> List<Square> {
  text.bytes.map(symbol => match symbol {
    '#' => Square.picture
    '?' => Square.clue
    else => Square.letter
  })
}
