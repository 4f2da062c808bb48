// The proof that the totals with and without a clue square marked say how that square leans.
part of lean

spec fn keeps_those_with_clue(marked: Puzzle, puzzle: Puzzle, at: Position) -> Bool {
  every layout: Layout {
    layout.keeps_promises(marked)
      == (layout.keeps_promises(puzzle) and layout.squares.get(at) == :clue)
  }
}

spec fn Lean.has_counts(self, clues: Int, total: Int) -> Bool {
  most = max(clues, total - clues)
  @square == (if 2 * clues >= total { Square.clue } else { Square.letter })
    and is_nearest(@percent, most, total)
    and @is_forced == (most == total)
    and total > 0
}

proof fn counts_marked(
  all: [Layout],
  kept: [Layout],
  puzzle: Puzzle,
  marked: Puzzle,
  at: Position,
) {
  require lists_legal_layouts(all, puzzle), lists_legal_layouts(kept, marked)
  require keeps_those_with_clue(marked, puzzle, at)
  claim kept.size == count_with(all, at, :clue)

  permutation_size(kept, all.filter(layout => layout.squares.get(at) == :clue))
}

proof fn describes_layouts(lean: Lean, layouts: [Layout], puzzle: Puzzle) {
  require lists_legal_layouts(layouts, puzzle), puzzle.marks.get(lean.at) == :open
  require lean.has_counts(count_with(layouts, lean.at, :clue), layouts.size)
  claim lean.describes(layouts)

  // An open square is never picture, so the layouts with no clue square there have a letter.
  prove every layout in layouts { layout.squares.get(lean.at) is some(:clue | :letter) }
  prove count_with(layouts, lean.at, :clue) + count_with(layouts, lean.at, :letter) == layouts.size
}

proof fn follows_from_totals(lean: Lean, puzzle: Puzzle, marked: Puzzle, clues: Int, total: Int) {
  require puzzle.marks.get(lean.at) == :open, keeps_those_with_clue(marked, puzzle, lean.at)
  require census.is_total(total, puzzle), census.is_total(clues, marked)
  require lean.has_counts(clues, total)
  claim lean.is_right_for(puzzle)

  prove every all: Listing {
    every kept: Listing {
      if lists_legal_layouts(all.layouts, puzzle) and lists_legal_layouts(kept.layouts, marked) {
        kept.layouts.size == count_with(all.layouts, lean.at, :clue)
      }
    }
  } by {
    counts_marked(all.layouts, kept.layouts, puzzle, marked, lean.at)
  }

  prove every all: Listing {
    if lists_legal_layouts(all.layouts, puzzle) and all.layouts.size == total {
      lean.describes(all.layouts)
    }
  } by {
    describes_layouts(lean, all.layouts, puzzle)
  }
}
