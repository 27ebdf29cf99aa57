import random
import ./samples {
  FewLetters, all_orders, dealt, order_of, puzzle_of, stone_of, text_of, two_letter_sentences,
}
import ./sentence { Letter }
import ./stone { Stone }
import ./turns { Turn }

// Returns the stone with another letter under one strip's wear, if a deal could have worn it so.
fn with_secret(stone: Stone, strip: Strip, letter: Letter) -> Stone? {
  var letters = copy stone.sentence.letters
  letters[try stone.layout.position(try stone.worn_lines[strip], strip)] = letter

  // The dashes make it differ in how it was written, too.
  text = letters.chunks(1).map(each => text_of(each)).join("-")
  var other = stone_of(text, stone.width(), stone.layout.first_line)
  for worn_strip, worn_line in stone.worn_lines {
    line = worn_line else continue
    if not other.may_wear(line, worn_strip) { return none }
    other.wear(line, worn_strip)
  }

  other
}

const nothing_to_join = "No strips are left to join. Only a worn letter is missing or wrong."

fn has_stray_gap(puzzle: Puzzle) -> Bool {
  last = puzzle.stone.layout.line_count() - 1
  any column in 0..puzzle.stone.width() {
    puzzle.mark(last, column) is none and puzzle.stone.letter(last, column) is not none
  }
}

// Plays both from the same order, and compares all that's said until one of them is won.
fn expect_same_replies(a: Stone, b: Stone, order: Order, actions: [Action]) {
  var first = Game(Puzzle(a, order)), second = Game(Puzzle(b, order))
  expect first.summary() == second.summary()
  expect first.show(:unicode) == second.show(:unicode)
  for action in actions {
    (one, other) = (first.played(action), second.played(action))

    // A hint has to say whether the order is right. One worn letter decides that only if bare stone
    // is out of place, since the reading passes over that.
    if action is :hint and first.puzzle.is_arranged() != second.puzzle.is_arranged() {
      expect has_stray_gap(first.puzzle)
      expect (one.reply == nothing_to_join) == first.puzzle.is_arranged()
      expect (other.reply == nothing_to_join) == second.puzzle.is_arranged()
      continue
    }

    expect one.reply == other.reply
    (first, second) = (one.game, other.game)
    if first.is_over() or second.is_over() { return }
    expect first.show(:unicode) == second.show(:unicode)
  }
}

type Number = Int where 1 <= it <= 7

test "no reply to a guess, a move or a hint depends on a dealt stone's worn letter" (
  letters: [FewLetters; 17],
  width: Number,
  seed: Int,
  turns: [Turn<7, 3>; 12],
) {
  puzzle = dealt(text_of(letters), width, seed)
  actions = turns.map(turn => turn.action())

  for strip in 0..width {
    number = picture.number(puzzle.order, strip)
    for letter in "ABC".bytes {
      other = with_secret(puzzle.stone, strip, letter) else continue

      // The first guess is right on the other stone, and the last hints find nothing to join.
      script = [Action.fill(number, letter)] + actions + List.filled(width, Action.hint)
      expect_same_replies(puzzle.stone, other, puzzle.order, script)
    }
  }
}

test "no hint depends on a small stone's worn letter, from any order" {
  set_time_limit(120s)
  width = each(2..=4)
  for seed, text in two_letter_sentences(each(4..=7)) {
    stone = dealt(text, width, seed).stone
    for strip in 0..width {
      worn = stone.worn_letter(strip) else continue
      other = with_secret(stone, strip, if worn == 'A' { 'B' } else { 'A' }) else continue
      for strips in all_orders(width) {
        expect_same_replies(stone, other, order_of(strips), [:hint])
      }
    }
  }
}

// Both stones look like this, and only in the first are the outer strips twins. NOTES.md says
// that a hint may tell that.
//   ? B A
//   C D ?
test "a hint goes by whether two worn strips are twins" {
  twins = Game(puzzle_of("aba cdc", [2, 1, 0], worn: [(0, 0), (1, 2)]))
  strangers = Game(puzzle_of("xba ydc", [2, 1, 0], worn: [(0, 0), (1, 2)]))
  expect twins.show(:ascii) == strangers.show(:ascii)
  expect twins.played(:hint).reply == nothing_to_join
  expect strangers.played(:hint).reply == "Hint: strip 2 joins on to the right of strip 3."
}

// Both stones look like this, and only the first reads right with its gap out of place.
//   A ?
//   A A
//   . A
test "a hint goes by whether a worn letter lets a gap stay out of place" {
  plain = Game(puzzle_of("aaaaa", [1, 0], worn: [(0, 0)]))
  other = Game(puzzle_of("baaaa", [1, 0], worn: [(0, 0)]))
  expect plain.show(:ascii) == other.show(:ascii)
  expect plain.played(:hint).reply == nothing_to_join
  expect other.played(:hint).reply == "Hint: strip 1 joins on to the right of strip 2."
}

test "a wrong tie gets the same answer as a right one" (
  turns: [(Number, Number, Bool); 8],
  seed: Int,
) {
  var strips: List<Strip> = [0, 1, 2, 3, 4, 5, 6], rng = random.new(seed)
  rng.shuffle(edit strips)

  // Every tie from one number to the next is right on the first stone. A worn letter rules out a
  // win.
  var first = Game(puzzle_of("as the ox plows", strips.sorted(), worn: [(0, 0)]))
  var second = Game(puzzle_of("as the ox plows", strips, worn: [(0, 0)]))
  for (a, b, is_tie) in turns {
    action: Action = if is_tie { :tie([a, b]) } else { :untie(:between(a, b)) }
    (one, other) = (first.played(action), second.played(action))
    (first, second) = (one.game, other.game)
    expect one.reply == other.reply and first.show(:ascii)[0] == second.show(:ascii)[0]
  }
}
