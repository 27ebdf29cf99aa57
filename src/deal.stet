// Makes a puzzle of a sentence: carves it, wears a few letters away and shuffles the strips.
import random { Rng }
import ./layout { Direction, Width }
import ./order
import ./puzzle { Puzzle }
import ./sentence { Sentence }
import ./stone as stones { Stone }

const usual_max_width = 12
const strips_per_worn_letter = 3

// With no width, the stone is about twice as wide as it's tall, so that each strip has enough
// letters to judge a join by.
pub fn deal(take sentence: Sentence, width: Width?, edit rng: Rng) -> Puzzle {
  claim identical(result.stone.sentence, old sentence)
  claim if width is some(wanted) {
    result.stone.width() == min(wanted, (old sentence).letters.size)
  }

  claim result.stone.is_worn_only_where_carved() and result.stone.keeps_telling_letters()
  claim every guess in result.guesses { guess is none }

  // The player never has to choose blindly between two strips that look the same.
  claim every a in 0..result.stone.width() {
    every b in 0..a {
      look_alike = every line in 0..result.stone.layout.line_count() {
        result.mark(line, a) == result.mark(line, b)
      }

      if look_alike {
        result.stone.are_twins(result.order.strips[a], result.order.strips[b])
      }
    }
  }

  usual_width = min((2 * sentence.letters.size).isqrt(), usual_max_width)
  first_line = if rng.chance(0.5) { Direction.rightward } else { :leftward }
  var stone = stones.carve(sentence, width else usual_width, first_line)
  weather(edit stone, edit rng)
  shuffle(stone, edit rng)
}

fn weather(edit stone: Stone, edit rng: Rng) {
  proved require every worn_line in stone.worn_lines { worn_line is none }
  claim identical(stone.sentence, (old stone).sentence) and stone.layout == (old stone).layout
  claim every strip, worn_line in stone.worn_lines {
    if worn_line is some(line) { stone.may_wear(line, strip) }
  }

  var left_to_wear = stone.width().ceil_div(strips_per_worn_letter)
  for strip in shuffled_range(stone.width(), edit rng) {
    if left_to_wear == 0 { return }
    lines = shuffled_range(stone.layout.line_count(), edit rng)
    line = lines.first_where(each => stone.may_wear(each, strip)) else continue
    stone.wear(line, strip)
    left_to_wear -= 1
  }
}

// The strips come out in a wrong order, unless they're so alike that there's none. Wear can't
// confuse strips like those, so such a stone always has a worn letter to restore.
fn shuffle(take stone: Stone, edit rng: Rng) -> Puzzle {
  claim identical(result.stone, old stone)
  claim every guess in result.guesses { guess is none }

  width = stone.width()
  var puzzle = Puzzle(stone, order.original(width))
  for strip in 1..width { puzzle.swap(strip, rng.below(strip + 1)) }
  if not puzzle.is_arranged() { return puzzle }

  // Chance has left the text readable, so look for a swap that spoils it.
  for a in 0..width {
    for b in 0..a {
      puzzle.swap(a, b)
      if not puzzle.is_arranged() { return puzzle }
      puzzle.swap(a, b)
    }
  }

  puzzle
}

fn shuffled_range(size: Size, edit rng: Rng) -> List<Size> {
  var numbers: List<Size> = List.filled_by(size, number => number)
  rng.shuffle(edit numbers)
  numbers
}
