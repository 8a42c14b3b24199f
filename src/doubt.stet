// Which words are doubtful, and why.
import ./confusion { max_compared_chars }
import ./lessons { Lessons }
import ./lexicon { Entry, Lexicon }
import ./names { is_from_heading }
import ./scan { Spelling }
import ./suspects { Suspects }
import ./written

// A word that's in no list belongs to the text's own vocabulary once it appears this many times.
const familiar_count = 3

// A word that's merely rare is often right. The others are likely to be the scanner's mistakes.
pub table Doubt   | is_likely_error: Bool | reason: Str {
  suspect         | true                  | "is on your list of suspects"
  stray_marks     | true                  | "has a digit or a speck in it"
  odd_capitals    | true                  | "has a capital in an odd place"
  fixed_elsewhere | true                  | "is a word that you have fixed elsewhere"
  misreading      | true                  | "looks like a misreading of a better known word"
  like_your_fixes | true                  | "may be a misreading of another word here, by your fixes"
  rare            | false                 | "is rare here, and in no word list"
}

// Returns why this spelling is flagged. Only this looks at the suspects, because `doubt_about` also
// decides which words are offered, and which compounds and pieces are flagged.
pub fn flag_for(
  spelling: Spelling,
  lexicon: Lexicon,
  lessons: Lessons,
  suspects: Suspects,
) -> Doubt? {
  doubt = doubt_about(spelling, lexicon, lessons)
  if not suspects.has(spelling) { return doubt }

  // A keep outweighs the list.
  if doubt is none and lessons.has_kept(spelling) { none } else { :suspect }
}

// Returns none if there's no reason to doubt this spelling, which has to be one of the text's.
pub fn doubt_about(spelling: Spelling, lexicon: Lexicon, lessons: Lessons) -> Doubt? {
  claim if lessons.keeps_cover(spelling) { result is none }
  claim if lessons.has_kept(spelling)
      and lessons.vouched.has(spelling.key)
      and not written.has_capital(spelling.text) {
    result is none | some(:misreading)
  }

  if lessons.keeps_cover(spelling) { return none }
  if written.needs_no_vocabulary(spelling.text) { return none }

  // A fix of the capitals vouches for the word, but not for the spelling that it replaced.
  if lessons.rejects_capitals(spelling.text)
      and lexicon.listed_spelling(spelling.key) is none
      and not lessons.has_kept(spelling) {
    return :fixed_elsewhere
  }

  entry = lexicon.look_up(spelling.key, lessons) else panic("the lexicon has the text's words")
  is_two_words = not entry.is_listed and is_compound(spelling, lexicon, lessons)
  if written.has_odd_capitals(spelling.text)
      and not is_two_words
      and not has_own_capitals(spelling, entry, lexicon, lessons) {
    return :odd_capitals
  }

  // A known name doesn't excuse the same letters in lower case from looking like another word.
  if entry.is_listed {
    has_lost_capital = written.has_capital(entry.usual) and not written.has_capital(spelling.text)
    return if has_lost_capital and is_misreading(spelling.key, entry.count, lexicon, lessons) {
      :misreading
    } else {
      none
    }
  }

  if lessons.is_mistaken(spelling.key) { return :fixed_elsewhere }
  if written.has_stray_marks(spelling.text) and not is_two_words { return :stray_marks }
  if is_misreading(spelling.key, entry.count, lexicon, lessons) { return :misreading }
  if is_like_fixes(spelling.key, lexicon, lessons) { return :like_your_fixes }
  if is_two_words or entry.count >= familiar_count { none } else { :rare }
}

// A word may be right in several ways, as "MacDonald" and "Macdonald" are. Failing that, it has to
// be the usual one, which a heading doesn't change.
fn has_own_capitals(spelling: Spelling, entry: Entry, lexicon: Lexicon, lessons: Lessons) -> Bool {
  stem = written.stem_of(spelling.text)
  if lexicon.is_trusted_as(stem, lessons) { return true }

  known = lexicon.spellings_of(spelling.key, lessons)
  entry.count >= familiar_count
    and (stem == entry.usual or known.first_where(each => not is_from_heading(each, known)) == stem)
}

// The hyphen in "well-" and "known" would have been there even in the middle of a line. That's
// taken to be so if neither half would be doubted alone.
fn is_compound(spelling: Spelling, lexicon: Lexicon, lessons: Lessons) -> Bool {
  at = spelling.break_at else return false
  [spelling.text[..at], spelling.text[at..]].all(text => is_sound_half(text, lexicon, lessons))
}

// Returns whether a word's part on one line wouldn't be doubted alone.
pub fn is_sound_half(text: Str, lexicon: Lexicon, lessons: Lessons) -> Bool {
  half = Spelling.of(text)
  if lessons.keeps_cover(half) or written.needs_no_vocabulary(text) { return true }
  lexicon.look_up(half.key, lessons) is not none and doubt_about(half, lexicon, lessons) is none
}

// Returns whether this is a kept or listed word, and wouldn't be doubted. The text needn't have it.
pub fn is_known(spelling: Spelling, lexicon: Lexicon, lessons: Lessons) -> Bool {
  if lessons.keeps_cover(spelling) { return true }
  lexicon.look_up(spelling.key, lessons)?.is_listed == true
    and doubt_about(spelling, lexicon, lessons) is none
}

// Whether a well-worn habit could have made this word from another of the text's, however rare.
fn is_like_fixes(key: Str, lexicon: Lexicon, lessons: Lessons) -> Bool {
  if key.char_count() > max_compared_chars { return false }
  repairs = lessons.well_worn_habits.repairs_of(
    key,
    :anywhere,
    weight => lexicon.sieve.may_have(weight),
    repair => {
      lexicon.entries.get(repair) is some(other) and other.count > 0
    },
  )

  not repairs.is_empty()
}

fn is_misreading(key: Str, count: Size, lexicon: Lexicon, lessons: Lessons) -> Bool {
  not likelier_words(key, count, lexicon, lessons).is_empty()
}

// A scanner repeats its mistakes, so being frequent doesn't clear a word if one of the scanner's
// habits could have made it from a word that's listed, or at least twice as frequent. Returns the
// keys of those words.
pub fn likelier_words(key: Str, count: Size, lexicon: Lexicon, lessons: Lessons) -> List<Text> {
  if key.char_count() > max_compared_chars { return [] }
  lessons.telling_habits.repairs_of(
    key,
    :apart,
    weight => lexicon.may_know(weight, lessons),
    repair => {
      lexicon.look_up(repair, lessons) is some(other)
        and (other.is_listed or other.count >= 2 * count)
    },
  )
}
