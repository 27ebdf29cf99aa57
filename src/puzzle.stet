// A broken stone on the table: what the player sees of it, how it reads, and whether that wins.
part proofs/puzzle

import ./layout as layouts { Layout }
import ./order as orders { Order, Run, Side, are_distinct, are_runs_swapped, is_moved, is_swapped }
import ./sentence { Letter }
import ./stone { Stone, Strip }

// What the player sees where a letter was carved. A worn one holds their guess, if they've made
// one.
pub type Mark = carved(Letter) | worn(Letter?)

pub fn Mark.letter(self) -> Letter? {
  match self {
    :carved(letter) => letter
    :worn(guess) => guess
  }
}

pub type Puzzle {
  pub readonly stone: Stone,
  pub readonly order: Order,
  // These are kept by strip, so a guess travels with its strip.
  pub readonly guesses: List<Letter?>,
}
  claim @order.size() == @stone.width() and @guesses.size == @stone.width()
  // Nothing that the player does changes the stone, and only a guess or a reveal changes a guess.
  claim every method { identical(@stone, old @stone) }
  claim every method except [fill, restore] { @guesses == old @guesses }

pub fn Puzzle.new(take stone: Stone, take order: Order) -> Puzzle {
  require order.size() == stone.width()
  claim identical(result.stone, stone) and identical(result.order, order)
  claim every guess in result.guesses { guess is none }

  Puzzle { guesses: List.filled(stone.width(), none), stone, order }
}

// This is for shuffling. The player's swap moves whole pieces, by `swap_runs`.
pub fn Puzzle.swap_strips(edit self, a: Strip, b: Strip) {
  require a < @stone.width(), b < @stone.width()
  claim is_swapped(old @order, @order, a, b)

  @order.swap_strips(a, b)
}

pub fn Puzzle.swap_runs(edit self, a: Run, b: Run) {
  proved require @order.are_apart(a, b)
  claim are_runs_swapped(old @order, @order, a, b)

  @order.swap_runs(a, b)
}

pub fn Puzzle.move(edit self, group: [Strip], side: Side, anchor: Strip) {
  require anchor < @stone.width()
  proved require every strip in group { strip < @stone.width() and strip != anchor }
  proved require are_distinct(group)
  claim is_moved(old @order, @order, group, side, anchor)

  @order.move(group, side, anchor)
}

pub fn Puzzle.arrange(edit self, take order: Order) {
  require order.size() == @stone.width()
  claim identical(@order, old order)

  @order = order
}

// Writes a guess in the strip's worn place, or erases the guess that's there.
pub fn Puzzle.fill(edit self, strip: Strip, guess: Letter?) {
  require strip < @stone.width(), @stone.worn_lines[strip] is not none
  claim @guesses == (old @guesses).with_item_at(strip, guess) and identical(@order, old @order)

  @guesses[strip] = guess
}

// Puts every strip back where it came from, and restores every worn letter.
pub fn Puzzle.restore(edit self) {
  // By the claim on `is_won`, every puzzle then has a winning position.
  claim @looks_unbroken()

  @order = orders.original(@stone.width())
  @guesses = List.filled_by(@stone.width(), strip => @stone.worn_letter(strip))
}

// Returns what's at this place on the table, or none if the stone there is bare.
pub fn Puzzle.mark(self, line: Size, column: Size) -> Mark? {
  require line < @stone.layout.line_count(), column < @stone.width()

  strip = @order.strips[column]
  letter = try @stone.letter(line, strip)
  if @stone.worn_lines[strip] == line { :worn(@guesses[strip]) } else { :carved(letter) }
}

// Reads the strips as they stand, each line in its own direction, passing over bare stone.
pub fn Puzzle.reading(self) -> List<Mark> {
  claim never panics

  // However the strips stand, it has just what a reader meets on them, in that order.
  claim @shows(result, @positions_read(@stone.layout.line_count()))
  claim if @looks_unbroken() { spells(result, @stone.sentence.letters) }

  layout = @stone.layout
  var marks = List<Mark>()
  for line in 0..layout.line_count() {
    invariant @shows(marks, @positions_read(line))
    invariant if @looks_unbroken() { spells(marks, @letters_before(line * layout.width)) }

    for steps in 0..layout.width {
      invariant @shows(
        marks,
        @positions_read(line) + positions_on(layout, line, @strips_met(line)[..steps]),
      )
      invariant if @looks_unbroken() { spells(marks, @letters_before(line * layout.width + steps)) }

      proof layouts.position_tells_its_place(layout, line, @strips_met(line)[steps])
      if @mark(line, layout.column_at(line, steps)) is some(mark) { marks.push(mark) }
    }
  }

  marks
}

// Only the text counts, and not which strip is where.
pub fn Puzzle.is_won(self) -> Bool {
  claim result == spells(@reading(), @stone.sentence.letters)

  // A table that shows what was carved always wins, whichever strips and guesses make it up.
  claim if @looks_unbroken() { result }

  @reads_as_original((mark, letter) => mark.letter() == letter)
}

// Returns true if the right guesses would win without another move.
pub fn Puzzle.is_arranged(self) -> Bool {
  claim result == every at, mark in @reading() {
    mark is :worn(_) or mark.letter() == @stone.sentence.letters.get(at)
  }

  proof each_position_is_read_once(self)
  @reads_as_original((mark, letter) => mark is :worn(_) or mark.letter() == letter)
}

fn Puzzle.reads_as_original(self, matches: fn(Mark, Letter) -> Bool) -> Bool {
  marks = @reading()
  letters = @stone.sentence.letters
  marks.size == letters.size and every at in 0..marks.size { matches(marks[at], letters[at]) }
}

// The player wins once each column holds its own strip or a twin of it, and every guess is right.
pub proof fn twins_may_trade_places(puzzle: Puzzle) {
  require every column, strip in puzzle.order.strips { puzzle.stone.are_twins(strip, column) }
  require every strip, guess in puzzle.guesses { guess == puzzle.stone.worn_letter(strip) }

  claim puzzle.is_won()
}

// However the strips stand, the reading has each position of the sentence once, and nothing else.
pub proof fn each_position_is_read_once(puzzle: Puzzle) {
  spec letter_count = puzzle.stone.sentence.letters.size
  spec line_count = puzzle.stone.layout.line_count()
  spec positions = puzzle.positions_read(line_count)
  claim is_permutation(positions, range_list(0, letter_count))
  claim puzzle.shows(puzzle.reading(), positions) and puzzle.reading().size == letter_count

  prove every position in positions + range_list(0, letter_count) {
    positions.count_of(position) == range_list(0, letter_count).count_of(position)
  } by {
    count_in_lines(puzzle, line_count, position)
    count_in_range(letter_count, position)
  }
}

// No strip needs to move once each column holds its own strip or a twin of it.
pub proof fn twins_in_place_are_arranged(puzzle: Puzzle) {
  require every column, strip in puzzle.order.strips { puzzle.stone.are_twins(strip, column) }

  claim puzzle.is_arranged()

  twins_read_alike(puzzle, puzzle.stone.layout.line_count() - 1, puzzle.stone.width())
}

// No order wins while a worn letter has no guess.
pub proof fn a_blank_never_wins(puzzle: Puzzle, strip: Strip) {
  require strip < puzzle.stone.width()

  claim if puzzle.stone.worn_letter(strip) is not none and puzzle.guesses[strip] is none {
    not puzzle.is_won()
  }

  spec layout = puzzle.stone.layout
  if puzzle.stone.worn_lines[strip] is some(line)
      and layout.position(line, strip) is some(position) {
    count_in_lines(puzzle, layout.line_count(), position)
    layouts.position_tells_its_place(layout, line, strip)
    prove puzzle.positions_read(layout.line_count()).has(position)
    prove puzzle.mark_for(position) == Mark.worn(puzzle.guesses[strip])
  }
}

// The reading doesn't depend on what has worn away.
pub proof fn reads_only_what_shows(a: Puzzle, b: Puzzle) {
  require a.looks_like(b)

  claim a.reading() == b.reading()

  prove every position: Size { a.mark_for(position) == b.mark_for(position) }
}

// Where in the sentence each letter comes from, as a reader meets them in the table's top lines.
spec fn Puzzle.positions_read(self, lines: Size) -> [Size] {
  require lines <= @stone.layout.line_count()

  if lines == 0 { return [] }
  @positions_read(lines - 1) + positions_on(@stone.layout, lines - 1, @strips_met(lines - 1))
}

// The strips in the order that a reader of this line meets them.
spec fn Puzzle.strips_met(self, line: Size) -> [Strip] {
  claim result.size == @stone.width() and every strip in result { 0 <= strip < @stone.width() }
  claim every strip in 0..@stone.width() { result.count_of(strip) == 1 }

  if @stone.layout.direction(line) is :rightward { @order.strips } else { @order.strips.reversed() }
}

// The position that each of these strips holds on one line, leaving out those that are bare there.
spec fn positions_on(layout: Layout, line: Size, strips: [Strip]) -> [Size] {
  require line < layout.line_count(), every strip in strips { 0 <= strip < layout.width }

  last = strips.last() else return []
  earlier = positions_on(layout, line, strips[..strips.size - 1])
  if layout.position(line, last) is some(position) { earlier + [position] } else { earlier }
}

spec fn Puzzle.shows(self, marks: [Mark], positions: [Size]) -> Bool {
  marks.size == positions.size
    and every at in 0..marks.size { @mark_for(positions[at]) == marks[at] }
}

// The sentence's letter at this position or, if that has worn away, the guess on its strip.
spec fn Puzzle.mark_for(self, position: Size) -> Mark? {
  letter = try @stone.sentence.letters.get(position)
  strip = @stone.layout.column_of(position)
  is_worn = @stone.worn_lines[strip] is some(line) and line == @stone.layout.line_of(position)
  if is_worn { :worn(@guesses[strip]) } else { :carved(letter) }
}

spec fn spells(marks: [Mark], letters: [Letter]) -> Bool {
  marks.size == letters.size and every at in 0..marks.size { marks[at].letter() == letters[at] }
}

spec fn Puzzle.letters_before(self, position: Int) -> [Letter] {
  letters = @stone.sentence.letters
  letters[..position.clamp(0, letters.size)]
}

// Every place on the table shows what the unbroken stone had there.
pub spec fn Puzzle.looks_unbroken(self) -> Bool {
  every line in 0..@stone.layout.line_count() {
    every column in 0..@stone.width() {
      match @mark(line, column) {
        some(mark) => mark.letter() is not none and mark.letter() == @stone.letter(line, column)
        none => @stone.letter(line, column) is none
      }
    }
  }
}

// The two differ at most in their worn letters, and in how their sentences were written.
pub spec fn Puzzle.looks_like(self, other: Puzzle) -> Bool {
  @stone.layout == other.stone.layout
    and @stone.worn_lines == other.stone.worn_lines
    and identical(@order, other.order)
    and @guesses == other.guesses
    and every line in 0..@stone.layout.line_count() {
      every strip in 0..@stone.width() {
        @stone.worn_lines[strip] == line
          or @stone.letter(line, strip) == other.stone.letter(line, strip)
      }
    }
}
