// The inscription as it was before it broke, and which of its letters have worn away.
import ./layout { Direction, Layout, Width }
import ./sentence { Letter, Sentence }

// A strip is known by the column that it came from. That's the answer, so the player never sees it.
pub type Strip = Size

pub type Stone {
  pub readonly sentence: Sentence,
  pub readonly layout: Layout,
  // For each strip, the line of its worn letter. A strip has at most one.
  pub readonly worn_lines: List<Size?>,
} where layout.letter_count == sentence.letters.size and worn_lines.size == layout.width
  claim every worn_line in @worn_lines {
    if worn_line is some(line) { line < @layout.line_count() }
  }

// Carves the sentence with no wear. A sentence that's shorter than `width` gets a narrower stone.
pub fn carve(take sentence: Sentence, width: Width, first_line: Direction) -> Stone {
  claim identical(result.sentence, old sentence)
  claim every worn_line in result.worn_lines { worn_line is none }

  letter_count = sentence.letters.size
  layout = Layout { letter_count, width: min(width, letter_count), first_line }
  Stone { sentence, layout, worn_lines: List.filled(layout.width, none) }
}

pub fn Stone.width(self) -> Width { @layout.width }

// Returns the letter that was carved there, worn or not, or none if the stone is bare.
pub fn Stone.letter(self, line: Size, strip: Strip) -> Letter? {
  require line < @layout.line_count(), strip < @width()

  @sentence.letters[try @layout.position(line, strip)]
}

// Returns the letter that has worn away from the strip, if one has.
pub fn Stone.worn_letter(self, strip: Strip) -> Letter? {
  require strip < @width()

  @letter(try @worn_lines[strip], strip)
}

// Returns true if the two strips were carved alike, so that either can stand in for the other.
pub fn Stone.are_twins(self, a: Strip, b: Strip) -> Bool {
  require a < @width(), b < @width()

  every line in 0..@layout.line_count() { @letter(line, a) == @letter(line, b) }
}

// A letter may wear away unless it's all that tells its strip from some other. Strips that the
// player can't tell apart are then always twins.
pub fn Stone.may_wear(self, line: Size, strip: Strip) -> Bool {
  require line < @layout.line_count(), strip < @width()

  @letter(line, strip) is not none and every other in 0..@width() {
    @letter(line, other) == @letter(line, strip) or @differ_off_line(strip, other, line)
  }
}

fn Stone.differ_off_line(self, a: Strip, b: Strip, skipped: Size) -> Bool {
  require a < @width(), b < @width()

  any line in 0..@layout.line_count() { line != skipped and @letter(line, a) != @letter(line, b) }
}

pub fn Stone.wear(edit self, line: Size, strip: Strip) {
  require line < @layout.line_count(), strip < @width()

  @worn_lines[strip] = line
}

// Bare stone has no letter to lose.
pub spec fn Stone.is_worn_only_where_carved(self) -> Bool {
  every strip, worn_line in @worn_lines {
    if worn_line is some(line) { @letter(line, strip) is not none }
  }
}

// A strip that matches another on every line but its worn one is that one's twin.
pub spec fn Stone.keeps_telling_letters(self) -> Bool {
  every strip, worn_line in @worn_lines {
    every other in 0..@width() {
      matches_elsewhere = every line in 0..@layout.line_count() {
        worn_line == line or @letter(line, strip) == @letter(line, other)
      }

      if matches_elsewhere { @are_twins(strip, other) }
    }
  }
}

// The strip's top letter is worn, or is the one that was carved at the top of this column.
pub spec fn Stone.top_fits(self, strip: Strip, column: Size) -> Bool {
  require strip < @width(), column < @width()

  @worn_lines[strip] == 0 or @letter(0, strip) == @letter(0, column)
}

pub spec fn Stone.has_same_twins_as(self, other: Stone) -> Bool {
  @width() == other.width() and every a in 0..@width() {
    every b in 0..@width() { @are_twins(a, b) == other.are_twins(a, b) }
  }
}

pub spec fn Stone.has_no_twins(self) -> Bool {
  every a in 0..@width() {
    every b in 0..@width() { a == b or not @are_twins(a, b) }
  }
}
