// Sentences and puzzles for the tests of several modules.
import random { Rng }
import ./deal
import ./layout { Direction, Width }
import ./order as orders { Order }
import ./puzzle { Puzzle }
import ./sentence
import ./stone as stones { Stone, Strip }

// With few letters, guesses are often right and strips are often twins.
pub type FewLetters = u8 where 'A' <= it <= 'C'

pub fn text_of(letters: [u8]) -> Text { letters.utf8_lossy() }

// Draws a sentence from the first few letters of the alphabet. A short one is full of twins.
pub fn text_with_twins(length: Size, alphabet_size: Size, edit rng: Rng) -> Text {
  text_of(List.filled_by(length, _ => 'A' + u8(rng.below(alphabet_size))))
}

pub fn dealt(text: Str, width: Width?, seed: Int) -> Puzzle {
  var rng = random.new(seed)
  deal.deal(sentence.parse(text), width, edit rng)
}

pub fn stone_of(text: Str, width: Width, first_line: Direction = :rightward) -> Stone {
  stones.carve(sentence.parse(text), width, first_line)
}

pub fn order_of(strips: [Strip]) -> Order {
  var order = orders.original(strips.size)
  order.move(strips[1..], :after, strips[0])
  order
}

// `worn` lists the line and the strip of each worn letter.
pub fn puzzle_of(text: Str, strips: [Strip], worn: [(Size, Strip)] = []) -> Puzzle {
  var stone = stone_of(text, strips.size)
  for (line, strip) in worn { stone.wear(line, strip) }
  Puzzle(stone, order_of(strips))
}

pub fn all_orders(width: Size) -> List<List<Strip>> {
  if width == 0 { return [[]] }
  var longer = List<List<Strip>>()
  for strips in all_orders(width - 1) {
    for gap in 0..width { longer.push(strips[..gap] + [width - 1] + strips[gap..]) }
  }

  longer
}

// Returns every sentence of this length that has only A and B. These are full of twins.
pub fn two_letter_sentences(length: Size) -> List<Text> {
  List.filled_by(1 << length, bits => bits.to_radix(2, length).replace("0", "A").replace("1", "B"))
}
