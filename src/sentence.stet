// A sentence as someone wrote it, and the letters of it that a mason would carve.
import unicode

pub type Letter = u8 where 'A' <= it <= 'Z'

pub type Sentence {
  pub readonly text: Text,  // This is safe to print.
  pub readonly letters: List<Letter>,
} where letters.size >= 1

pub type Problem = no_letters | not_text | several_lines | cannot_carve(Char)

pub fn Problem.message(self) -> Text {
  match self {
    :no_letters => "That sentence has no letters."
    :not_text => "That isn't plain text."
    :several_lines => "The sentence has to be on one line."
    :cannot_carve(char) => "The mason can't carve \"{char}\". Spell it with the letters A to Z."
  }
}

// Leaves out spaces, punctuation, symbols and accents. A digit or a letter of another alphabet is
// refused, because leaving it out would change what the sentence says.
pub fn parse(line: [u8]) -> Sentence {
  written = line.utf8() else fail Problem.not_text
  text = unicode.words(written).join(" ")
  var letters = List<Letter>()
  for char in text.chars {
    if char.is_unsafe_to_print() { fail Problem.not_text }
    if is_spoken(char) {
      letters.extend(spell(char) else fail Problem.cannot_carve(char))
    }
  }

  if letters.is_empty() { fail Problem.no_letters }
  Sentence { text, letters }
}

// Returns true for the letters and numerals of any script.
fn is_spoken(char: Char) -> Bool {
  unicode.is_letter(char)
    or unicode.category(char) is :decimal_number | :letter_number | :other_number
    or is_lettered_symbol(char)
}

// Unicode counts ⓗ and ™ as symbols. It gives the plain letters for all but the filled-in ones.
fn is_lettered_symbol(char: Char) -> Bool {
  if not unicode.is_punctuation_or_symbol(char) { return false }
  char is '🅐'..='🅩' | '🅰'..='🆉'
    or unicode.nfkd("{char}").char_list().any(part => unicode.is_letter(part))
}

// Returns the plain capitals for a character, such as E for é and SS for ß, if it has any.
fn spell(char: Char) -> List<Letter>? {
  var letters = List<Letter>()
  for part in unicode.upper(unicode.nfkd("{char}")).chars {
    if unicode.category(part) is :nonspacing_mark { continue }
    letters.push(try Letter.of(try u8.of(Int(part))))
  }

  letters
}
