import random
import unicode
import ./samples { order_of, puzzle_of, stone_of }

test "the second line is mirrored, and a worn letter is hidden" {
  puzzle = puzzle_of("Dig the grave deep", [0, 1, 2, 3], worn: [(0, 1)])
  expect draw(puzzle, order_of([2, 0, 3, 1]), Ties {}, :unicode) == [
    "  2   4   1   3",
    "┌───┬───┬───┬───┐",
    "│ D │[?]│ G │ T │",
    "│ Я │<G │ Ǝ │ H │",
    "│ A │ V │ E │ D │",
    "│   │ ꟼ │ Ǝ │ Ǝ │",
    "└───┴───┴───┴───┘",
    "Reading: D?GTHEGRAVEDEEP",
  ]
}

test "a guess is in lower case, and a tie shows who made it" {
  var stone = stone_of("Dig the grave deep", 4, :leftward)
  stone.wear(0, 1)
  var puzzle = Puzzle(stone, order_of([2, 3, 1, 0]))
  puzzle.fill(1, 'Z')
  ties = Ties {
    by_player: [Join { left: 1, right: 0 }],
    by_hint: [Join { left: 2, right: 3 }, Join { left: 0, right: 1 }],
  }

  expect draw(puzzle, puzzle.order, ties, :ascii) == [
    "  1 = 2   3 + 4",
    "+---+---+---+---+",
    "| I |<D |[z]| T |",
    "| G | R | E | H |",
    "| V | A |<E |<D |",
    "| P |   | E | E |",
    "+---+---+---+---+",
    "Reading: TzDIGREHDEAVPEE",
  ]
}

test "every lopsided letter shows its direction, and no other does" {
  style = each(Style.all)
  for byte in "ABCDEFGHIJKLMNOPQRSTUVWXYZ".bytes {
    mark = Mark.carved(byte)
    backward = cell(mark, :leftward, style)
    expect (backward != cell(mark, :rightward, style)) == "BCDEFGJKLNPQRSZ".has(byte)
    expect unicode.display_width(backward) == 3
    expect backward.is_ascii() or style is :unicode
  }
}

test "a reader who goes by the way that letters face gets the reading that's printed" (
  width: layout.Width,
  first_line: Direction,
  seed: Int,
) {
  var strips: List<Size> = List.filled_by(width, strip => strip), rng = random.new(seed)
  rng.shuffle(edit strips)
  puzzle = Puzzle(stone_of("BCDEFGJKLNPQRSZ".repeat(3), width, first_line), order_of(strips))
  lines = draw(puzzle, puzzle.order, Ties {}, :ascii)
  var text = "", is_leftward = first_line is :leftward
  for line in lines.filter(each => each.starts_with("|")) {
    letters = line.bytes.filter(byte => byte.is_letter())
    expect line.count("<") == if is_leftward { letters.size } else { 0 }
    text.add((if is_leftward { letters.reversed() } else { letters }).utf8_lossy())
    is_leftward = not is_leftward
  }

  expect lines.last() == "Reading: {text}" and text.size == 45
}

test "the picture is the same whatever letter has worn away" (hidden: Letter, style: Style) {
  plain = puzzle_of("abc dxf", [2, 0, 1], worn: [(1, 1)])
  other = puzzle_of("abc d{Char(hidden)}f", [2, 0, 1], worn: [(1, 1)])
  expect draw(other, other.order, Ties {}, style) == draw(plain, plain.order, Ties {}, style)
}

test "the widest stone fits in 80 columns" {
  puzzle = puzzle_of("ox".repeat(30), List.filled_by(layout.max_width, strip => strip))
  expect draw(puzzle, puzzle.order, Ties {}, :unicode).all(line => unicode.display_width(line) < 80)
}
