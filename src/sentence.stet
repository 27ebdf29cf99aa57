// A sentence as someone wrote it, and the letters of it that a mason would carve.
import unicode

pub type Letter = u8 where 'A' <= it <= 'Z'

pub type Sentence {
  pub readonly text: Text,  // This is safe to print.
  pub readonly letters: List<Letter>,
} where letters.size >= 1

pub type Problem = no_letters | not_text | several_lines | cannot_carve(Char)

pub fn Problem.message(self) -> Text {
  match self {
    :no_letters => "That sentence has no letters."
    :not_text => "That isn't plain text."
    :several_lines => "The sentence has to be on one line."
    :cannot_carve(char) => "The mason can't carve \"{char}\". Spell it with the letters A to Z."
  }
}

// A character is carved or refused unless it's known to say nothing, because leaving it out might
// change what the sentence says.
pub fn parse(line: [u8]) -> Sentence {
  written = line.utf8() else fail Problem.not_text
  text = unicode.words(written).join(" ")
  var letters = List<Letter>()
  for char in text.chars {
    if char.is_unsafe_to_print() { fail Problem.not_text }
    if is_left_out(char) { continue }
    letters.extend(spell(char) else fail Problem.cannot_carve(char))
  }

  if letters.is_empty() { fail Problem.no_letters }
  Sentence { text, letters }
}

// Returns true for spaces, punctuation, accents, invisible characters and ASCII symbols.
fn is_left_out(char: Char) -> Bool {
  // Unicode counts these two apostrophes, of donʼt and Hawaiʻi, as letters.
  if unicode.is_letter(char) { return char is '\u{2bc}' | '\u{2bb}' }
  if Int(char) < 128 { return not char.is_digit() }
  unicode.category(char).label.starts_with("P")
    or is_accent(char)
    or unicode.is_default_ignorable(char)
}

// An accent may be on a letter, or stand alone as in don´t. Unicode puts that kind on a space.
fn is_accent(char: Char) -> Bool {
  unicode.nfkd("{char}").trim().char_list().all(part => unicode.category(part) is :nonspacing_mark)
}

// Returns the plain capitals for a character, such as E for é and SS for ß, if it has any.
fn spell(char: Char) -> List<Letter>? {
  var letters = List<Letter>()

  // Folding the case first turns ẞ, which is already a capital, into ss.
  for part in unicode.upper(unicode.fold_full(unicode.nfkd("{char}"))).chars {
    if unicode.category(part) is :nonspacing_mark { continue }
    letters.push(try Letter.of(try u8.of(Int(part))))
  }

  if letters.is_empty() { none } else { letters }
}
