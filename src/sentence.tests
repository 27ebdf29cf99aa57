import ./samples { text_of }

fn carved(text: Str) -> Text { text_of(parse(text).letters) }

expect carved("As the ox plows.") == "ASTHEOXPLOWS"
expect carved("  Don't—stop!\t“Now” ") == "DONTSTOPNOW"
expect carved("Café Straße") == "CAFESTRASSE"
expect carved("Cafe\u{301}") == "CAFE"
expect carved("I") == "I"
expect carved("ⓗⓔⓛⓛⓞ there") == "HELLOTHERE"
expect carved("Don´t\u{ad} stop\u{200b}") == "DONTSTOP"

expect parse(" Turn,\t ox! ").text == "Turn, ox!"

expect parse("") fails :no_letters
expect parse("?! ...") fails :no_letters
expect parse("I have 3 oxen") fails :cannot_carve('3')
expect parse("half is ½") fails :cannot_carve('½')
expect parse("ox βους") fails :cannot_carve('β')
expect parse("🅷🅴🅻🅻🅾 there") fails :cannot_carve('🅷')
expect parse("ox\u{1b}[2J") fails :not_text
expect parse([0x41, 0xff]) fails :not_text

test "every ASCII letter is kept, in order" (bytes: List<u8>) {
  line = bytes.filter(byte => ' ' <= byte <= '~' and not byte.is_digit())
  letters = line.filter(byte => byte.is_letter()).upper_ascii()
  if letters.is_empty() {
    expect parse(line) fails :no_letters
  } else {
    expect carved(line.utf8_lossy()).bytes == letters
  }
}

// The owner counts ʻ and ʼ as punctuation, though Unicode has them as letters.
const apostrophes: List<Int> = [0x2bb, 0x2bc]

// Returns the code points that have one of these Unicode properties.
fn codes_with(properties: [Str]) -> Set<Int> {
  var codes = Set<Int>()
  for property in properties {
    ranges = unicode.property_ranges(property) else panic("Unicode has this property")
    for range in ranges.chunks(2) {
      for code in range[0]..=range[1] { codes.add(code) }
    }
  }

  codes
}

test "no character of Unicode is left out if it's written with a letter" {
  set_time_limit(120s)
  codes = codes_with(["Alphabetic"])
  for code in 0..=0x10ffff {
    char = Char.of(u32(code)) else continue
    sentence = parse("a{char}") catch _ { continue }
    if sentence.letters.size > 1 or apostrophes.has(code) { continue }
    for part in unicode.nfkd("{char}").chars {
      expect not codes.has(Int(part)) or unicode.category(part).label.starts_with("M")
    }
  }
}

test "every character of Unicode is carved, refused, or of a kind that's left out" {
  set_time_limit(120s)
  silent = codes_with(["White_Space", "Punctuation", "Mn", "Default_Ignorable_Code_Point"])
    .union(codes_with(["ASCII"]).intersection(codes_with(["Symbol"])))
    .union(Set.of(apostrophes))
  lone_accents = codes_with(["Modifier_Symbol"]).intersection(codes_with(["Diacritic"]))
  var dropped = List<Char>()
  for code in 0..=0x10ffff {
    char = Char.of(u32(code)) else continue
    sentence = parse("a{char}") catch problem {
      // Of those kinds, it refuses only what can't be printed, and letters that happen to be blank.
      if char.is_unsafe_to_print() {
        expect problem == :not_text
      } else {
        expect problem == :cannot_carve(char) and (not silent.has(code) or unicode.is_letter(char))
      }

      continue
    }

    if sentence.letters.size == 1 and not silent.has(code) and not lone_accents.has(code) {
      dropped.push(char)
    }
  }

  expect dropped.is_empty()
}

fn outcome(char: Char) -> Text {
  carved("a{char}") catch _ { "refused" }
}

test "a letter is carved or refused alike in either case" {
  pairs = unicode.case_pairs().map(code => Char.of(u32(code)) else panic("these are characters"))
  for pair in pairs.chunks(2) {
    // One accent, the Greek iota that's written below a vowel, has a letter as its capital.
    if pair.has('\u{345}') { continue }
    expect (pair, outcome(pair[0])) == (pair, outcome(pair[1]))
  }
}

test "every way to type an apostrophe is left out" {
  expect outcome(each('\'', '‘', '’', '`', '´', '′', '＇', 'ʻ', 'ʼ')) == "A"
}

expect outcome(each('Æ', 'Œ', 'Ø', 'Ł')) == "refused"
