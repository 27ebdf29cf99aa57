// The lemmas behind the rules about a puzzle's reading.
part of puzzle

proof fn count_in_lines(puzzle: Puzzle, lines: Size, position: Size) {
  require lines <= puzzle.stone.layout.line_count()

  spec layout = puzzle.stone.layout
  claim puzzle.positions_read(lines).count_of(position)
    == if position < layout.letter_count and layout.line_of(position) < lines { 1 } else { 0 }

  if lines > 0 {
    count_in_lines(puzzle, lines - 1, position)
    count_in_line(layout, lines - 1, puzzle.strips_met(lines - 1), position)
  }
}

proof fn count_in_line(layout: Layout, line: Size, strips: [Strip], position: Size) {
  require line < layout.line_count(), every strip in strips { 0 <= strip < layout.width }

  claim positions_on(layout, line, strips).count_of(position)
    == if position < layout.letter_count and layout.line_of(position) == line {
      strips.count_of(layout.column_of(position))
    } else {
      0
    }

  if strips.last() is some(last) {
    count_in_line(layout, line, strips[..strips.size - 1], position)
  }
}

proof fn count_in_range(end: Size, number: Int) {
  claim range_list(0, end).count_of(number) == if 0 <= number < end { 1 } else { 0 }

  if end > 0 { count_in_range(end - 1, number) }
}

// The top line has no bare stone, so each of its columns is judged against that column's letter.
pub proof fn arranged_top_fits(puzzle: Puzzle, column: Size) {
  require column < puzzle.stone.width()

  claim if puzzle.is_arranged() { puzzle.stone.top_fits(puzzle.order.strips[column], column) }

  spec layout = puzzle.stone.layout
  spec steps = layout.column_at(0, column)
  top_line_is_read_first(puzzle, layout.line_count())
  prove puzzle.strips_met(0)[steps] == puzzle.order.strips[column]
}

proof fn top_line_is_read_first(puzzle: Puzzle, lines: Size) {
  require 1 <= lines <= puzzle.stone.layout.line_count()

  claim puzzle.positions_read(lines).size >= puzzle.stone.width()
  claim every steps, strip in puzzle.strips_met(0) {
    puzzle.stone.layout.position(0, strip) == puzzle.positions_read(lines)[steps]
  }

  if lines > 1 {
    top_line_is_read_first(puzzle, lines - 1)
  } else {
    top_line_is_full(puzzle.stone.layout, puzzle.strips_met(0))
  }
}

proof fn top_line_is_full(layout: Layout, strips: [Strip]) {
  require every strip in strips { 0 <= strip < layout.width }

  claim positions_on(layout, 0, strips).size == strips.size
  claim every at, strip in strips {
    layout.position(0, strip) == positions_on(layout, 0, strips)[at]
  }

  if strips.size > 0 { top_line_is_full(layout, strips[..strips.size - 1]) }
}

// With a twin in each column, the reading so far has the sentence's own letters.
proof fn twins_read_alike(puzzle: Puzzle, line: Size, steps: Size) {
  require line < puzzle.stone.layout.line_count(), steps <= puzzle.stone.width()
  require every column, strip in puzzle.order.strips { puzzle.stone.are_twins(strip, column) }
  decreases (line, steps)

  spec layout = puzzle.stone.layout
  spec letters = puzzle.stone.sentence.letters
  spec so_far =
    puzzle.positions_read(line) + positions_on(layout, line, puzzle.strips_met(line)[..steps])
  claim so_far.size == min(line * layout.width + steps, letters.size)
  claim every at, position in so_far { letters.get(position) == letters.get(at) }

  if steps > 0 {
    twins_read_alike(puzzle, line, steps - 1)
    spec column = layout.column_at(line, steps - 1)
    spec strip = puzzle.order.strips[column]
    prove puzzle.stone.letter(line, strip) == puzzle.stone.letter(line, column)
  } else if line > 0 {
    twins_read_alike(puzzle, line - 1, layout.width)
  }
}
