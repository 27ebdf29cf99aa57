// The lemmas that count how often a reading has each position.
part of puzzle

proof fn count_in_lines(puzzle: Puzzle, lines: Size, position: Size) {
  require lines <= puzzle.stone.layout.line_count()

  spec layout = puzzle.stone.layout
  claim puzzle.positions_read(lines).count_of(position)
    == if position < layout.letter_count and layout.line_of(position) < lines { 1 } else { 0 }

  if lines > 0 {
    count_in_lines(puzzle, lines - 1, position)
    count_in_line(layout, lines - 1, puzzle.strips_met(lines - 1), position)
  }
}

proof fn count_in_line(layout: Layout, line: Size, strips: [Strip], position: Size) {
  require line < layout.line_count(), every strip in strips { 0 <= strip < layout.width }

  claim positions_on(layout, line, strips).count_of(position)
    == if position < layout.letter_count and layout.line_of(position) == line {
      strips.count_of(layout.column_of(position))
    } else {
      0
    }

  if strips.last() is some(last) {
    count_in_line(layout, line, strips[..strips.size - 1], position)
    layouts.position_tells_its_place(layout, line, last)
  }
}

proof fn count_in_range(end: Size, number: Int) {
  claim range_list(0, end).count_of(number) == if 0 <= number < end { 1 } else { 0 }

  if end > 0 { count_in_range(end - 1, number) }
}
