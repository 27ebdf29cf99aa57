// Draws the table. It works from the marks that the player can see, and never from the sentence.
import ./hint { Join }
import ./layout { Direction }
import ./order { Order }
import ./puzzle { Mark, Puzzle }
import ./sentence { Letter }

pub type Style = unicode | ascii

// Strips are numbered by where they were dealt, from 1, and keep their numbers as they move.
pub fn number(dealt: Order, strip: Size) -> Int {
  require strip < dealt.size()
  claim never panics

  dealt.column_of(strip) + 1
}

// Returns the strips under their numbers, with = between two that a hint joined, and the reading.
pub fn draw(puzzle: Puzzle, dealt: Order, hints: [Join], style: Style) -> List<Text> {
  layout = puzzle.stone.layout
  (wall, top, bottom) = match style {
    :unicode =>
      ("│", edge("┌", "───", "┬", "┐", layout.width), edge("└", "───", "┴", "┘", layout.width))
    :ascii =>
      ("|", edge("+", "---", "+", "+", layout.width), edge("+", "---", "+", "+", layout.width))
  }

  var lines: List<Text> = [heading(puzzle.order, dealt, hints), top]
  for line in 0..layout.line_count() {
    cells = List.filled_by(
      layout.width,
      column => cell(puzzle.mark(line, column), layout.direction(line), style),
    )
    lines.push(wall + cells.join(wall) + wall)
  }

  lines + [bottom, "Reading: {reading(puzzle)}"]
}

fn edge(first: Str, span: Str, between: Str, last: Str, width: Size) -> Text {
  first + List.filled(width, span).join(between) + last
}

fn heading(order: Order, dealt: Order, hints: [Join]) -> Text {
  var text = ""
  for column, strip in order.strips {
    is_hinted = column > 0 and hints.has(Join { left: order.strips[column - 1], right: strip })
    text.add(if is_hinted { "=" } else { " " })
    text.add("{number(dealt, strip)}".pad_start(2) + " ")
  }

  text.trim_end()
}

// Each cell is three characters wide.
fn cell(mark: Mark?, direction: Direction, style: Style) -> Text {
  match mark {
    none => "   "
    some(:worn(guess)) => "[{guessed(guess)}]"
    some(:carved(letter)) if direction is :rightward or is_symmetric(letter) => " {Char(letter)} "
    some(:carved(letter)) => {
      if style is :unicode and mirrored(letter) is some(glyph) {
        " {glyph} "
      } else {
        "<{Char(letter)} "
      }
    }
  }
}

fn reading(puzzle: Puzzle) -> Text {
  var text = ""
  for mark in puzzle.reading() {
    text.push_char(match mark {
      :carved(letter) => Char(letter)
      :worn(guess) => guessed(guess)
    })
  }

  text
}

// A guess is in lower case, so that it isn't mistaken for something carved.
fn guessed(guess: Letter?) -> Char {
  if guess is some(letter) { Char(letter.lower_ascii()) } else { '?' }
}

fn is_symmetric(letter: Letter) -> Bool { "AHIMOTUVWXY".has(letter) }

// Unicode has nothing that passes for a mirrored G, Q or Z.
table mirrored(letter: Letter) -> Char? {
  'B'  => 'ᗺ'
  'C'  => 'Ɔ'
  'D'  => 'ᗡ'
  'E'  => 'Ǝ'
  'F'  => 'ꟻ'
  'J'  => 'ᒐ'
  'K'  => 'ꓘ'
  'L'  => '⅃'
  'N'  => 'И'
  'P'  => 'ꟼ'
  'R'  => 'Я'
  'S'  => 'Ƨ'
  else => none
}
