import ./samples { all_orders, dealt, order_of, text_of, two_letter_sentences }
import ./sentence as sentences

const proverb = "The ox turns at the end of the field and so do we"

// Blots out each worn letter, and that line of every other strip, and compares what's left.
fn expect_fair_wear(stone: Stone) {
  faces = List.filled_by(stone.width(), strip => {
    List.filled_by(stone.layout.line_count(), line => stone.letter(line, strip))
  })

  for strip, face in faces {
    line = stone.worn_lines[strip] else continue
    expect face[line] is not none
    lookalikes =
      faces.filter(other => other[..line] == face[..line] and other[line + 1..] == face[line + 1..])
    expect lookalikes.all(other => other == face)
  }
}

fn expect_playable(text: Str, take puzzle: Puzzle) {
  expect not puzzle.is_won()
  expect_fair_wear(puzzle.stone)

  stone = copy puzzle.stone
  for strip, worn_line in stone.worn_lines {
    if worn_line is some(line) { puzzle.fill(strip, stone.letter(line, strip)) }
  }

  shown = puzzle.reading().filter_map(mark => mark.letter())
  expect shown.sorted() == sentences.parse(text).letters.sorted()

  puzzle.move(List.filled_by(stone.width() - 1, column => column + 1), :after, 0)
  expect puzzle.is_won()
}

test "an ordinary sentence is shuffled, and loses a few letters" (seed: Int) {
  puzzle = dealt(proverb, none, seed)
  expect puzzle.stone.width() == 8 and not puzzle.is_arranged()
  expect puzzle.reading().count(mark => mark is :worn(none)) == 3
}

test "any puzzle starts unsolved, has all of its letters and can be won" (
  letters: List<sentences.Letter>,
  width: Width?,
  seed: Int,
) {
  text = "A" + text_of(letters)
  expect_playable(text, dealt(text, width, seed))
}

test "a tiny or repetitive puzzle can be won, and starts out of order if it can" {
  width = each(1..=4)
  for text in two_letter_sentences(each(1..=7)) {
    for seed in 0..8 {
      puzzle = dealt(text, width, seed)
      expect_playable(text, puzzle)
      if puzzle.is_arranged() {
        orders = all_orders(puzzle.stone.width())
        expect orders.all(strips => Puzzle(puzzle.stone, order_of(strips)).is_arranged())
      }
    }
  }
}

test "wear spares the only line that tells the strips apart" (seed: Int) {
  worn_lines = dealt("aaaaaa bcdefg aaaaaa", 6, seed).stone.worn_lines.filter_map(line => line)
  expect worn_lines.size == 2 and not worn_lines.has(1)
  expect dealt("plow", 4, seed).stone.worn_lines.all(line => line is none)
}

test "the first line may run either way, and every wrong order turns up" {
  puzzles = List.filled_by(300, seed => dealt(proverb, 4, seed))
  expect Set.of(puzzles.map(puzzle => puzzle.stone.layout.first_line)).size == 2
  expect Set.of(puzzles.map(puzzle => puzzle.order.strips)).size == 23
}
