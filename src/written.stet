// What can be told about a word from how it's written, with no vocabulary.
import unicode

// Digits count, since a scanner reads "land" as "1and". So do accents that follow their letter.
pub fn is_word_char(char: Char) -> Bool {
  unicode.category(char) is :uppercase_letter | :lowercase_letter | :titlecase_letter
    | :modifier_letter | :other_letter | :nonspacing_mark | :spacing_mark | :decimal_number
}

// A scanner leaves these inside words, as in "t|me".
pub fn is_speck(char: Char) -> Bool { char is '|' | '!' | '^' | '~' }

pub fn is_apostrophe(char: Char) -> Bool { char is '\'' | '’' }

spec fn is_possessive(ending: [u8]) -> Bool {
  ending == "'s" or ending == "’s" or ending == "'S" or ending == "’S"
}

spec fn has_possessive(word: [u8]) -> Bool {
  word.ends_with("'s") or word.ends_with("’s") or word.ends_with("'S") or word.ends_with("’S")
}

// Splits "Pruitt's" into "Pruitt" and "'s". The second part is empty for most words.
pub fn split_possessive(word: Str) -> (Str, Str) {
  claim word == result.0 + result.1
  claim if has_possessive(word) { is_possessive(result.1) } else { result.1.is_empty() }

  for ending in ["'s", "’s", "'S", "’S"] {
    if word.strip_suffix(ending) is some(stem) { return (stem, word[stem.size..]) }
  }

  (word, "")
}

// Returns the word without its possessive.
pub fn stem_of(word: Str) -> Str { split_possessive(word).0 }

pub fn possessive_of(word: Str) -> Str { split_possessive(word).1 }

// Returns whether a possessive, which may be empty, can go straight after this text.
pub fn can_take(text: Str, possessive: Str) -> Bool {
  possessive.is_empty()
    or (text.char_list().last() is some(last)
      and is_word_char(last)
      and possessive_of(text).is_empty())
}

// Returns the part of a text that this possessive can follow: "Harmon" of "Harmon,", "(Harmon)" or
// "Harmon's". Returns none if there's no word in it.
pub fn trimmed_for(text: Str, possessive: Str) -> Str? {
  claim if can_take(text, possessive) { result == text }

  var stem = text
  while not can_take(stem, possessive) {
    invariant stem == text or not can_take(text, possessive)

    stem = unicode.trim_where(stem_of(stem), char => not is_word_char(char))
    if stem.is_empty() { return none }
  }

  stem
}

pub fn with_possessive(text: Str, possessive: Str) -> Text {
  claim if can_take(text, possessive) { result == text + possessive }

  if trimmed_for(text, possessive) is some(stem) { stem + possessive } else { text }
}

// Drops the differences of encoding.
pub fn normalized(text: Str) -> Text { unicode.nfc(text).replace("’", "'") }

// Drops those of case too.
pub fn fold(text: Str) -> Text { normalized(unicode.lower(text)) }

// Returns true for "o’hara" and "O'Hara", but not for "O’Hara" and "O'Hara".
pub fn differ_in_capitals_only(one: Str, other: Str) -> Bool {
  fold(one) == fold(other) and normalized(one) != normalized(other)
}

// Returns what a word is looked up by. "Pruitt", "PRUITT" and "Pruitt’s" all have the same key.
pub fn key_of(word: Str) -> Text { fold(stem_of(word)) }

// Two spellings that differ only in their capitals or a possessive are the same word.
pub proof fn keys_ignore_capitals_and_possessives(one: Str, other: Str) {
  require unicode.lower(stem_of(one)) == unicode.lower(stem_of(other))

  claim key_of(one) == key_of(other)
}

// Numbers, initials and Roman numerals are right without being in any list.
pub fn needs_no_vocabulary(word: Str) -> Bool {
  stem = stem_of(word)
  (digits, ending) = unicode.split_prefix_where(stem, unicode.is_digit)
  if digits.is_empty() {
    return is_capitals(stem) and (stem.char_count() == 1 or is_roman_numeral(stem))
  }

  // "1860S" is a decade, but "1S" is likelier to be "IS" than a shilling.
  ["", "st", "nd", "rd", "th", "d", "s", "ST", "ND", "RD", "TH", "D"].has(ending)
    or (ending == "S" and digits.ends_with("0"))
}

// Older books have "IIII" and "DCCCC" as well as "IV" and "CM".
fn is_roman_numeral(word: Str) -> Bool {
  var rest = after_up_to_four("M", word)
  for (one, five, ten) in [("C", "D", "M"), ("X", "L", "C"), ("I", "V", "X")] {
    rest = rest.strip_prefix(one + ten)
      else rest.strip_prefix(one + five)
      else after_up_to_four(one, rest.trim_prefix(five))
  }

  rest.is_empty()
}

fn after_up_to_four(letter: Str, text: Str) -> Str {
  var rest = text
  for _ in 0..4 { rest = rest.trim_prefix(letter) }
  rest
}

pub fn has_stray_marks(word: Str) -> Bool {
  word.chars.any(char => unicode.is_digit(char) or is_speck(char))
}

// Whether a word that isn't all capitals has one after its first character. The next two functions
// each pick out some of these words, and the test below shows which.
pub fn has_inner_capitals(word: Str) -> Bool {
  not is_capitals(word) and word.char_list()[1..].any(unicode.is_upper)
}

// Whether it has an inner capital that no apostrophe explains. Only a vocabulary can excuse that.
pub fn has_odd_capitals(word: Str) -> Bool {
  claim if result { has_capital(word) }

  chars = stem_of(word).char_list()
  if not chars.any(unicode.is_lower) { return false }
  for at in 1..chars.size {
    if unicode.is_upper(chars[at]) and not is_apostrophe(chars[at - 1]) { return true }
  }

  false
}

// Whether it's shaped like a name: several parts, each of which is one capital and then something
// else.
pub fn has_capitalized_parts(word: Str) -> Bool {
  runs = unicode.split_where(word, unicode.is_upper)
  runs.size > 2 and runs[0].is_empty() and runs[1..].all(run => not run.is_empty())
}

test "inner capitals may be odd, or shaped like a name's, or both, or neither" {
  (word, is_inner, is_odd, is_name_shaped) = each(
    (each("Kay", "KAY"), false, false, false),
    ("o'Hara", true, false, false),
    (each("wiIl", "THe", "mcKay", "McKAY"), true, true, false),
    ("O'Hara", true, false, true),
    ("McKay", true, true, true),
  )
  expect has_inner_capitals(word) == is_inner
  expect has_odd_capitals(word) == is_odd
  expect has_capitalized_parts(word) == is_name_shaped
}

pub fn has_capital(word: Str) -> Bool { word.chars.any(unicode.is_upper) }

pub fn is_capitals(word: Str) -> Bool { has_capital(word) and not word.chars.any(unicode.is_lower) }

test "a key ignores case, a possessive and how an accent or an apostrophe is encoded" {
  expect key_of(each("Pruitt", "PRUITT'S", "pruitt’s")) == "pruitt"
  expect key_of("Cafe\u{301}") == "café" and key_of("o’clock") == "o'clock"
}
