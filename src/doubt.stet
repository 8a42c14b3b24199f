// Which words are doubtful, and why.
import ./lessons { Lessons }
import ./lexicon { Lexicon }
import ./scan { Spelling }
import ./written

// A word that's in no list belongs to the text's own vocabulary once it appears this many times.
const familiar_count = 3

// A word that's merely rare is often right. The others are likely to be the scanner's mistakes.
pub table Doubt   | is_likely_error: Bool | reason: Str {
  stray_marks     | true                  | "has a digit or a speck in it"
  odd_capitals    | true                  | "has a capital in an odd place"
  fixed_elsewhere | true                  | "is a word that you have fixed elsewhere"
  rare            | false                 | "is rare here, and in no word list"
}

// Returns none if there's no reason to doubt this spelling, which has to be one of the text's.
pub fn doubt_about(spelling: Spelling, lexicon: Lexicon, lessons: Lessons) -> Doubt? {
  if lessons.approved.has(spelling.key) { return none }
  if written.needs_no_vocabulary(spelling.text) { return none }

  entry = lexicon.look_up(spelling.key, lessons) else panic("the lexicon has the text's words")
  is_familiar = entry.is_listed or entry.count >= familiar_count
  is_usual = written.split_possessive(spelling.text).0 == entry.usual
  if written.has_odd_capitals(spelling.text) and not (is_familiar and is_usual) {
    return :odd_capitals
  }

  if entry.is_listed { return none }
  if lessons.repairs.has(spelling.key) { return :fixed_elsewhere }
  if written.has_stray_marks(spelling.text) { return :stray_marks }
  if is_familiar { none } else { :rare }
}
