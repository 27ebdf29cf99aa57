// Where each letter of a sentence falls when its lines turn back as an ox does at the plow.
//
// A position counts along the sentence, a line counts from the top and a column from the left. All
// three start at 0.

pub type Direction = rightward | leftward

pub fn Direction.opposite(self) -> Direction {
  if self is :rightward { :leftward } else { :rightward }
}

// The most strips that fit across a terminal of 80 columns.
pub const max_width = 19

pub type Width = Int where 1 <= it <= max_width

pub data Layout { letter_count: Size, width: Width, first_line: Direction }
  where width <= letter_count

pub fn Layout.line_count(self) -> Size {
  // There's room for every letter, and no line is empty.
  claim (result - 1) * @width < @letter_count <= result * @width

  @letter_count.ceil_div(@width)
}

pub fn Layout.direction(self, line: Size) -> Direction {
  if line % 2 == 0 { @first_line } else { @first_line.opposite() }
}

// Returns the column that a reader of the line is at after some steps from its start.
pub fn Layout.column_at(self, line: Size, steps: Size) -> Size {
  require steps < @width

  if @direction(line) is :rightward { steps } else { @width - 1 - steps }
}

// Returns the position of the letter that's carved there, or none past the end of the sentence.
pub fn Layout.position(self, line: Size, column: Size) -> Size? {
  require line < @line_count(), column < @width

  steps = if @direction(line) is :rightward { column } else { @width - 1 - column }
  position = line * @width + steps
  if position < @letter_count { position } else { none }
}

// These two say where a position was carved.
pub spec fn Layout.line_of(self, position: Size) -> Int { position / @width }

pub spec fn Layout.column_of(self, position: Size) -> Int {
  claim 0 <= result < @width
  claim if position < @letter_count {
    @line_of(position) < @line_count() and @position(@line_of(position), result) == position
  }

  @column_at(@line_of(position), position % @width)
}

pub proof fn position_tells_its_place(layout: Layout, line: Size, column: Size) {
  require line < layout.line_count(), column < layout.width

  claim if layout.position(line, column) is some(position) {
    layout.line_of(position) == line and layout.column_of(position) == column
  }
}

// Every position of the sentence is on some strip.
pub proof fn no_letter_is_lost(layout: Layout, position: Size) {
  require position < layout.letter_count

  claim any line in 0..layout.line_count() {
    any column in 0..layout.width { layout.position(line, column) == position }
  }

  spec line = position / layout.width
  prove layout.position(line, layout.column_at(line, position % layout.width)) == position
}

// No position is in two places, and the strips hold nothing else.
pub proof fn no_letter_is_repeated(layout: Layout, a: (Size, Size), b: (Size, Size)) {
  require a.0 < layout.line_count(), a.1 < layout.width
  require b.0 < layout.line_count(), b.1 < layout.width

  claim if layout.position(a.0, a.1) is some(position) {
    position < layout.letter_count and (layout.position(b.0, b.1) != position or a == b)
  }
}

// Each line runs the other way from the line above, and starts right below where that one ended.
pub proof fn lines_turn_back(layout: Layout, line: Size) {
  require line + 1 < layout.line_count()

  claim layout.direction(line + 1) != layout.direction(line)
  claim layout.column_at(line + 1, 0) == layout.column_at(line, layout.width - 1)
}
