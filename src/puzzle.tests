import ./layout { Direction }
import ./samples { all_orders, order_of, puzzle_of, stone_of, text_of, two_letter_sentences }

fn Puzzle.text(self) -> Text { text_of(@reading().map(mark => mark.letter() else '?')) }

expect puzzle_of("as the ox plows", [0, 1, 2, 3]).text() == "ASTHEOXPLOWS"
expect puzzle_of("as the ox plows", [1, 0, 2, 3]).text() == "SATHEOPXOLWS"
expect puzzle_of("abc de", [2, 0, 1]).text() == "CABED"

test "a worn letter has to be restored, and its guess travels with the strip" {
  var puzzle = puzzle_of("abc def", [1, 0, 2], worn: [(1, 0)])
  expect puzzle.text() == "BACD?E" and not puzzle.is_arranged()

  puzzle.fill(0, 'X')
  puzzle.swap_strips(0, 1)
  expect puzzle.text() == "ABCDEX" and puzzle.is_arranged() and not puzzle.is_won()

  puzzle.fill(0, 'F')
  expect puzzle.is_won()

  puzzle.fill(0, none)
  expect puzzle.text() == "ABCDE?" and not puzzle.is_won()
}

test "twins may trade places, even if one is worn" {
  expect puzzle_of("aba cdc", [2, 1, 0]).is_won()

  var puzzle = puzzle_of("aba cdc", [2, 1, 0], worn: [(0, 0)])
  puzzle.fill(0, 'A')
  expect puzzle.is_won()
}

test "a gap in the last line doesn't matter if the text is the same" {
  expect puzzle_of("aba cdc e", [2, 1, 0]).is_won()
}

// Writes the text out in rows, rearranges each row and reads them back, using nothing of the
// code's.
fn model_reading(text: Str, strips: [Strip], starts_leftward: Bool) -> Text {
  var reading = List<u8>(), is_leftward = starts_leftward
  for letters in text.bytes.chunks(strips.size) {
    var row = copy letters
    row.grow_to(strips.size, ' ')
    if is_leftward { row.reverse() }
    var moved = strips.map(strip => row[strip])
    if is_leftward { moved.reverse() }
    reading.extend(moved.filter(letter => letter != ' '))
    is_leftward = not is_leftward
  }

  reading.utf8_lossy()
}

test "every order of every small stone reads and wins as the model says" {
  width = each(1..=4)
  first_line = each(Direction.all)
  for text in two_letter_sentences(each(4..=7)) + ["ABCDEFGHIJKLM"] {
    stone = stone_of(text, width, first_line)
    for strips in all_orders(width) {
      puzzle = Puzzle(stone, order_of(strips))
      expected = model_reading(text, strips, first_line is :leftward)
      expect puzzle.text() == expected
      expect puzzle.is_won() == (expected == text) and puzzle.is_arranged() == (expected == text)
    }
  }
}
