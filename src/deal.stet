// Makes a puzzle of a sentence: carves it, wears a few letters away and shuffles the strips.
import random { Rng }
import ./layout { Direction, Width }
import ./order { Order }
import ./puzzle { Puzzle, a_blank_never_wins, arranged_top_fits }
import ./sentence { Sentence }
import ./stone as stones { Stone, Strip }

const usual_max_width = 12
const strips_per_worn_letter = 3

// With no width, the stone is about twice as wide as it's tall, so that each strip has enough
// letters to judge a join by.
pub fn deal(take sentence: Sentence, width: Width?, edit rng: Rng) -> Puzzle {
  claim identical(result.stone.sentence, old sentence)
  claim if width is some(wanted) {
    result.stone.width() == min(wanted, (old sentence).letters.size)
  } else {
    result.stone.width() <= 12
  }

  claim worn_count(result.stone) <= result.stone.width().ceil_div(3)
  claim result.stone.is_worn_only_where_carved() and result.stone.keeps_telling_letters()
  claim every guess in result.guesses { guess is none }

  // There's always something to do, and it's more than guessing unless the top line is one letter.
  claim not result.is_won()
  claim if result.is_arranged() { has_plain_top(result.stone) }

  // The player never has to choose blindly between two strips that look the same.
  claim every a in 0..result.stone.width() {
    every b in 0..a {
      look_alike = every line in 0..result.stone.layout.line_count() {
        result.mark(line, a) == result.mark(line, b)
      }

      if look_alike {
        result.stone.are_twins(result.order.strips[a], result.order.strips[b])
      }
    }
  }

  usual_width = min((2 * sentence.letters.size).isqrt(), usual_max_width)
  first_line = if rng.chance(0.5) { Direction.rightward } else { :leftward }
  var stone = stones.carve(sentence, width else usual_width, first_line)
  weather(edit stone, edit rng)
  puzzle = shuffle(stone, edit rng)
  prove every strip in 0..puzzle.stone.width() {
    puzzle.stone.worn_lines[strip] is none or not puzzle.is_won()
  } by {
    a_blank_never_wins(puzzle, strip)
  }

  puzzle
}

fn weather(edit stone: Stone, edit rng: Rng) {
  proved require every worn_line in stone.worn_lines { worn_line is none }
  claim identical(stone.sentence, (old stone).sentence) and stone.layout == (old stone).layout
  claim every strip, worn_line in stone.worn_lines {
    if worn_line is some(line) { stone.may_wear(line, strip) }
  }

  claim worn_count(stone) <= stone.width().ceil_div(strips_per_worn_letter)
  claim if has_plain_top(stone) { stone.worn_lines.any(line => line is not none) }

  var left_to_wear = stone.width().ceil_div(strips_per_worn_letter)
  for tried, strip in shuffled_range(stone.width(), edit rng) {
    invariant 0 <= left_to_wear
      and worn_count(stone) + left_to_wear <= stone.width().ceil_div(strips_per_worn_letter)
    invariant if has_plain_top(stone) {
      (tried == 0 and left_to_wear > 0) or stone.worn_lines.any(line => line is not none)
    }

    if left_to_wear == 0 { return }
    lines = shuffled_range(stone.layout.line_count(), edit rng)
    line = lines.first_where(each => stone.may_wear(each, strip)) else continue
    stone.wear(line, strip)
    left_to_wear -= 1
  }
}

// The strips come out in a wrong order, unless they're so alike that there's none. Wear can't
// confuse strips like those, so such a stone always has a worn letter to restore.
fn shuffle(take stone: Stone, edit rng: Rng) -> Puzzle {
  proved require stone.width() == 1 or worn_count(stone) < stone.width()
  claim identical(result.stone, old stone)
  claim if result.is_arranged() { has_plain_top(result.stone) }
  claim every guess in result.guesses { guess is none }

  width = stone.width()
  var puzzle = Puzzle(stone, order.original(width))
  for strip in 1..width { puzzle.swap_strips(strip, rng.below(strip + 1)) }
  if not puzzle.is_arranged() { return puzzle }

  // Chance has left the text readable, so look for a swap that spoils it.
  spec dealt = puzzle.order
  prove every strip in 0..width { may_trade_tops(puzzle.stone, dealt, strip, strip) } by {
    arranged_top_fits(puzzle, dealt.column_of(strip))
  }

  for a in 0..width {
    invariant every x in 0..a {
      every y in 0..a { may_trade_tops(puzzle.stone, dealt, x, y) }
    }

    for b in 0..a {
      invariant identical(puzzle.stone, old stone) and puzzle.order.strips == dealt.strips
      invariant every y in 0..b { may_trade_tops(puzzle.stone, dealt, a, y) }

      puzzle.swap_strips(a, b)
      if not puzzle.is_arranged() { return puzzle }
      proof arranged_top_fits(puzzle, dealt.column_of(a))
      proof arranged_top_fits(puzzle, dealt.column_of(b))
      puzzle.swap_strips(a, b)
    }
  }

  // None did, so an unworn strip's top letter fits in every column.
  prove width == 1 or puzzle.stone.worn_lines.any(line => line is none)
  spec unworn = puzzle.stone.worn_lines.find_where(line => line is none) else 0
  prove every column in 0..width { puzzle.stone.top_fits(unworn, column) } by {
    prove may_trade_tops(puzzle.stone, dealt, unworn, dealt.strips[column])
  }

  puzzle
}

fn shuffled_range(size: Size, edit rng: Rng) -> List<Size> {
  claim result.size == size and every number in 0..size { result.has(number) }

  var numbers: List<Size> = List.filled_by(size, number => number)
  rng.shuffle(edit numbers)
  numbers
}

// The top line is one letter over and over.
spec fn has_plain_top(stone: Stone) -> Bool {
  every strip in 0..stone.width() { stone.letter(0, strip) == stone.letter(0, 0) }
}

// Each of the two strips has a top letter that would do where the other stands.
spec fn may_trade_tops(stone: Stone, table: Order, a: Strip, b: Strip) -> Bool {
  require table.size() == stone.width(), a < stone.width(), b < stone.width()

  stone.top_fits(a, table.column_of(b)) and stone.top_fits(b, table.column_of(a))
}

spec fn worn_count(stone: Stone) -> Int { stone.worn_lines.count(line => line is not none) }
