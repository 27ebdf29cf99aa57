// Draws the table. It works from the marks that the player can see, and never from the sentence.
import ./layout { Direction, Layout }
import ./order { Join, Order }
import ./puzzle { Mark, Puzzle, reads_only_what_shows }
import ./sentence { Letter }
import ./stone { Strip }
import ./ties { Ties }

pub type Style = unicode | ascii

// Strips are numbered by where they were dealt, from 1, and keep their numbers as they move.
pub fn number(dealt: Order, strip: Size) -> Int {
  require strip < dealt.size()
  claim never panics

  dealt.column_of(strip) + 1
}

// Returns the strips under their numbers, with a sign between two that are tied, and the reading.
pub fn draw(puzzle: Puzzle, dealt: Order, ties: Ties, style: Style) -> List<Text> {
  draw_view(view_of(puzzle), dealt, ties, style)
}

// All that the player can see of a puzzle. The code that draws is given nothing else.
data View { layout: Layout, order: Order, lines: List<List<Mark?>>, reading: List<Mark> }

fn view_of(puzzle: Puzzle) -> View {
  layout = puzzle.stone.layout
  lines = List.filled_by(layout.line_count(), line => marks_on(puzzle, line))
  View { layout, order: puzzle.order, lines, reading: puzzle.reading() }
}

fn marks_on(puzzle: Puzzle, line: Size) -> List<Mark?> {
  require line < puzzle.stone.layout.line_count()

  List.filled_by(puzzle.stone.width(), column => puzzle.mark(line, column))
}

// The view doesn't depend on what has worn away, or on how the sentence was written.
pub proof fn views_only_what_shows(a: Puzzle, b: Puzzle) {
  require a.looks_like(b)

  claim identical(view_of(a), view_of(b))

  reads_only_what_shows(a, b)
}

fn draw_view(view: View, dealt: Order, ties: Ties, style: Style) -> List<Text> {
  layout = view.layout
  (wall, top, bottom) = match style {
    :unicode =>
      ("│", edge("┌", "───", "┬", "┐", layout.width), edge("└", "───", "┴", "┘", layout.width))
    :ascii =>
      ("|", edge("+", "---", "+", "+", layout.width), edge("+", "---", "+", "+", layout.width))
  }

  var lines: List<Text> = [heading(view.order, dealt, ties), top]
  for line, marks in view.lines {
    cells = marks.map(mark => cell(mark, layout.direction(line), style))
    lines.push(wall + cells.join(wall) + wall)
  }

  lines + [bottom, "Reading: {reading(view.reading)}"]
}

fn edge(first: Str, span: Str, between: Str, last: Str, width: Size) -> Text {
  first + List.filled(width, span).join(between) + last
}

// Writes a piece as its numbers with the ties between them, as in 1=9+4.
pub fn label(piece: [Strip], dealt: Order, ties: Ties) -> Text {
  proved require every strip in piece { strip < dealt.size() }
  claim never panics

  var text = ""
  for at, strip in piece {
    if at > 0 {
      text.add(sign(ties, Join { left: piece[at - 1], right: strip }))
    }

    text.add("{number(dealt, strip)}")
  }

  text
}

fn heading(order: Order, dealt: Order, ties: Ties) -> Text {
  var text = ""
  for column, strip in order.strips {
    text.add(if column > 0 { sign(ties, order.join_at(column)) } else { " " })
    text.add("{number(dealt, strip)}".pad_start(2) + " ")
  }

  text.trim_end()
}

fn sign(ties: Ties, join: Join) -> Str {
  if ties.by_hint.has(join) { "=" } else if ties.by_player.has(join) { "+" } else { " " }
}

// Each cell is three characters wide.
fn cell(mark: Mark?, direction: Direction, style: Style) -> Text {
  match mark {
    none => "   "
    some(:worn(guess)) => "[{guessed(guess)}]"
    some(:carved(letter)) if direction is :rightward or is_symmetric(letter) => " {Char(letter)} "
    some(:carved(letter)) => {
      if style is :unicode and mirrored(letter) is some(glyph) {
        " {glyph} "
      } else {
        "<{Char(letter)} "
      }
    }
  }
}

fn reading(marks: [Mark]) -> Text {
  var text = ""
  for mark in marks {
    text.push_char(match mark {
      :carved(letter) => Char(letter)
      :worn(guess) => guessed(guess)
    })
  }

  text
}

// A guess is in lower case, so that it isn't mistaken for something carved.
fn guessed(guess: Letter?) -> Char {
  if guess is some(letter) { Char(letter.lower_ascii()) } else { '?' }
}

fn is_symmetric(letter: Letter) -> Bool { "AHIMOTUVWXY".has(letter) }

// Unicode has nothing that passes for a mirrored G, Q or Z.
table mirrored(letter: Letter) -> Char? {
  'B'  => 'ᗺ'
  'C'  => 'Ɔ'
  'D'  => 'ᗡ'
  'E'  => 'Ǝ'
  'F'  => 'ꟻ'
  'J'  => 'ᒐ'
  'K'  => 'ꓘ'
  'L'  => '⅃'
  'N'  => 'И'
  'P'  => 'ꟼ'
  'R'  => 'Я'
  'S'  => 'Ƨ'
  else => none
}
