// The proof that any way to pick one letter from each area counts them, and that erasing does so.
part of areas

pub proof fn joins_itself(squares: Grid<Square>, at: Position) {
  claim are_joined(squares, at, at) == is_letter(squares, at)

  prove Walk { places: [at] }.leads(squares, at, at) == is_letter(squares, at)
}

pub proof fn joins_adjacent(squares: Grid<Square>, a: Position, b: Position) {
  require is_letter(squares, a), is_letter(squares, b), are_adjacent(a, b)
  claim are_joined(squares, a, b)

  prove Walk { places: [a, b] }.leads(squares, a, b)
}

pub proof fn joins_back(squares: Grid<Square>, a: Position, b: Position) {
  require are_joined(squares, a, b)
  claim are_joined(squares, b, a)

  prove every walk: Walk {
    if walk.leads(squares, a, b) { are_joined(squares, b, a) }
  } by {
    prove Walk { places: walk.places.reversed() }.leads(squares, b, a)
  }
}

pub proof fn joins_through(squares: Grid<Square>, a: Position, b: Position, c: Position) {
  require are_joined(squares, a, b), are_joined(squares, b, c)
  claim are_joined(squares, a, c)

  prove every first: Walk {
    every second: Walk {
      if first.leads(squares, a, b) and second.leads(squares, b, c) { are_joined(squares, a, c) }
    }
  } by {
    prove Walk { places: first.places + second.places[1..] }.leads(squares, a, c)
  }
}

// What always passes from a letter to those next to it spreads through a whole area.
pub proof fn spreads(squares: Grid<Square>, a: Position, b: Position, holds: fn(Position) -> Bool) {
  require are_joined(squares, a, b), holds(a)
  require every at: Position {
    every next: Position {
      if holds(at) and are_adjacent(at, next) and is_letter(squares, next) { holds(next) }
    }
  }

  claim holds(b)

  prove every walk: Walk {
    if walk.leads(squares, a, b) { holds(b) }
  } by {
    prove every step in 0..walk.places.size { holds(walk.places[step]) }
  }
}

spec fn places_above(squares: Grid<Square>, end: Size) -> [Position] {
  claim every at: Position {
    if 0 <= at.row < end and 0 <= at.column < squares.width { result.has(at) }
  }

  if end == 0 { return [] }
  line = range_list(0, squares.width).map(column => Position { row: end - 1, column })
  prove every at: Position {
    if at.row == end - 1 and 0 <= at.column < squares.width { line[at.column] == at }
  }

  places_above(squares, end - 1) + line
}

// Whether these are letters, and no two are in the same area.
pub spec fn are_apart(squares: Grid<Square>, letters: [Position]) -> Bool {
  every later, letter in letters {
    is_letter(squares, letter)
      and every earlier in 0..later { not are_joined(squares, letters[earlier], letter) }
  }
}

pub spec fn reaches_all(squares: Grid<Square>, letters: [Position]) -> Bool {
  every at: Position {
    if is_letter(squares, at) { reaches(squares, letters, at) }
  }
}

proof fn picks_first_letters(squares: Grid<Square>, places: [Position]) {
  spec firsts = first_letters(squares, places)
  claim are_apart(squares, firsts)
  claim every at in places {
    if is_letter(squares, at) { reaches(squares, firsts, at) }
  }

  if places.last() is some(last) {
    picks_first_letters(squares, places[..places.size - 1])
    joins_itself(squares, last)
  }
}

spec fn area_number(squares: Grid<Square>, letters: [Position], at: Position) -> Int {
  claim if reaches(squares, letters, at) {
    0 <= result < letters.size and are_joined(squares, letters[result], at)
  }

  letters.find_where(letter => are_joined(squares, letter, at)) else -1
}

// It takes at least as many letters to reach all the areas as can be kept apart.
proof fn needs_as_many(squares: Grid<Square>, apart: [Position], reaching: [Position]) {
  require are_apart(squares, apart), reaches_all(squares, reaching)
  claim apart.size <= reaching.size

  prove every later in 0..apart.size {
    every earlier in 0..later {
      area_number(squares, reaching, apart[earlier]) != area_number(squares, reaching, apart[later])
    }
  } by {
    number = area_number(squares, reaching, apart[earlier])
    if number == area_number(squares, reaching, apart[later]) {
      joins_back(squares, reaching[number], apart[earlier])
      joins_through(squares, apart[earlier], reaching[number], apart[later])
    }
  }

  pigeonhole_in_range(apart, at => area_number(squares, reaching, at), 0, reaching.size)
}

pub proof fn has_area_for_each(squares: Grid<Square>, letters: [Position]) {
  require are_apart(squares, letters)
  claim letters.size <= total(squares)

  places = places_above(squares, squares.rows.size)
  picks_first_letters(squares, places)
  needs_as_many(squares, letters, first_letters(squares, places))
}

// A list that has exactly one letter from each area is as long as the number of areas.
pub proof fn counts_areas(squares: Grid<Square>, letters: [Position]) {
  require are_apart(squares, letters), reaches_all(squares, letters)
  claim letters.size == total(squares)

  places = places_above(squares, squares.rows.size)
  picks_first_letters(squares, places)
  needs_as_many(squares, first_letters(squares, places), letters)
  has_area_for_each(squares, letters)
}

// Whether `left` has all the letters but those in the areas of `firsts`.
spec fn is_without(left: Grid<Square>, squares: Grid<Square>, firsts: [Position]) -> Bool {
  every at: Position {
    is_letter(left, at) == (is_letter(squares, at) and not reaches(squares, firsts, at))
  }
}

spec fn is_erased_before(left: Grid<Square>, row: Int, column: Int) -> Bool {
  every at: Position {
    if is_letter(left, at) { (at.row, at.column) >= (row, column) }
  }
}

spec fn has_whole_area(left: Grid<Square>, squares: Grid<Square>, start: Position) -> Bool {
  are_joined(squares, start, start) and every at: Position {
    if is_letter(left, at) { is_letter(squares, at) } else { not are_joined(squares, start, at) }
  }
}

proof fn leaves_whole_area(
  left: Grid<Square>,
  squares: Grid<Square>,
  firsts: [Position],
  start: Position,
) {
  require is_without(left, squares, firsts), is_letter(left, start)
  claim has_whole_area(left, squares, start)

  joins_itself(squares, start)
  prove every at: Position {
    every first in firsts {
      if are_joined(squares, start, at) and are_joined(squares, first, at) {
        are_joined(squares, first, start)
      }
    }
  } by {
    joins_back(squares, start, at)
    joins_through(squares, first, at, start)
  }
}

// Whether all that's erased or waiting is in the start's area, and no letter next to it was missed.
spec fn is_erasing(
  before: Grid<Square>,
  left: Grid<Square>,
  waiting: [Position],
  squares: Grid<Square>,
  start: Position,
) -> Bool {
  (if is_letter(left, start) { waiting.has(start) })
    and (every at in waiting {
      if is_letter(squares, at) { are_joined(squares, start, at) }
    })
    and every at: Position {
      if is_letter(left, at) != is_letter(before, at) {
        are_joined(squares, start, at) and every next: Position {
          if are_adjacent(at, next) and is_letter(left, next) { waiting.has(next) }
        }
      }
    }
}

proof fn joins_neighbors(squares: Grid<Square>, start: Position, at: Position) {
  require are_joined(squares, start, at)
  claim every next: Position {
    if are_adjacent(at, next) and is_letter(squares, next) { are_joined(squares, start, next) }
  } by {
    joins_adjacent(squares, at, next)
    joins_through(squares, start, at, next)
  }
}

proof fn has_erased_area(
  before: Grid<Square>,
  left: Grid<Square>,
  squares: Grid<Square>,
  start: Position,
) {
  require has_whole_area(before, squares, start), is_erasing(before, left, [], squares, start)
  claim every at: Position {
    if are_joined(squares, start, at) { not is_letter(left, at) }
  } by {
    prove every place: Position {
      every next: Position {
        if are_joined(squares, start, place)
            and are_adjacent(place, next)
            and is_letter(squares, next) {
          are_joined(squares, start, next)
        }
      }
    } by {
      joins_neighbors(squares, start, place)
    }

    spreads(
      squares,
      start,
      at,
      place => are_joined(squares, start, place) and not is_letter(left, place),
    )
  }
}
