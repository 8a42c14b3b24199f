// Which words are names, and how those with capitals of their own are spelled.
import unicode
import ./confusion { align_any_case }
import ./lessons { Lessons }
import ./lexicon { Lexicon }
import ./written {
  has_capital, has_capitalized_parts, has_inner_capitals, has_odd_capitals, is_capitals,
}

// Of the capitals that a word is known with, only a list's count. The one in "Ingalls" comes from
// the scan, where it looks just like an "l" or a "1".
pub fn is_name(key: Str, lexicon: Lexicon, lessons: Lessons) -> Bool {
  if key.cut('\'').0 == "i" { return true }
  if lexicon.listed_spelling(key) is some(listed) and not is_capitals(listed) {
    return has_capital(listed)
  }

  key.starts_with("i") and lexicon.spellings_of(key, lessons).all(has_capital)
}

// Picks the first of a name's listed spellings that has the capitals of `seen`, which is the
// scanned word as far as it shows them.
pub fn spelling_like(seen: Str, spellings: [Text]) -> Text? {
  spellings.first_where(name => has_capitals_of(seen, name))
}

// The same, but the suggested `word` goes first if it could be a name's own spelling too, and
// there's always an answer.
pub fn likeliest_spelling(seen: Str, word: Str, listed: [Text]) -> Text {
  spellings = if has_capitalized_parts(word) { ["{word}"] + listed } else { copy listed }
  spelling_like(seen, spellings) else spellings[0]
}

// Of what was misread, only a capital shows its case, since "rn" may stand for "M".
fn has_capitals_of(seen: Str, name: Str) -> Bool {
  align_any_case(seen, name).all(step => {
    is_kept = unicode.equals_no_case(step.seen, step.meant)
    (not is_kept and not has_capital(step.seen))
      or step.meant.is_empty()
      or has_capital(step.seen) == has_capital(step.meant)
  })
}

// Returns how this word is spelled, if it has inner capitals of its own.
pub fn own_spelling(word: Str, key: Str, lexicon: Lexicon, lessons: Lessons) -> Text? {
  // A heading may have "O'Clock", and only a list can tell that from "O'Hara".
  in_lists = lexicon.listed_spelling(key)
  if in_lists is some(listed) and not has_capital(listed) and not has_odd_capitals(word) {
    return none
  }

  if has_capitalized_parts(word) { return word }
  if in_lists is some(listed) and has_inner_capitals(listed) { return listed }

  // Any spelling but the usual one may be the scanner's, as "tanNery" is.
  known = lexicon.spellings_of(key, lessons)
  at = try known.find_where(spelling => not is_from_heading(spelling, known))
  is_own = if at == 0 { has_inner_capitals(known[at]) } else { has_capitalized_parts(known[at]) }
  if is_own { known[at] } else { none }
}

// Returns true for "MCKAY" and "McKAY", and for "mCKAY" if it's a variant of the first.
pub fn is_from_heading(word: Str, known: [Text]) -> Bool {
  chars = word.char_list()
  is_capitals(word)
    or (chars.last_items(2).all(unicode.is_upper)
      and (unicode.is_upper(chars[0]) or known.any(other => is_capitals(other))))
}
