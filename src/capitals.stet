// Gives a suggestion the capitals of the word that it would replace.
//
// A word may have been learned from a heading or the start of a sentence, so the capitals that it
// comes with are dropped, unless they're inner ones of its own.
import unicode
import ./confusion { align_any_case }
import ./lessons { Lessons }
import ./lexicon { Lexicon }
import ./scan { Scan, Span }
import ./shown_case { ShownCase }
import ./written { has_capital, is_capitals }

// The suggestion is for the scanned word without its possessive, and may be several words.
pub fn cased_like(scanned: Str, suggestion: Str, lexicon: Lexicon, lessons: Lessons) -> Text {
  shown = ShownCase(scanned, suggestion)
  seen = shown.text()
  if shown.is_capitals() {
    listed = lexicon.name_spellings(written.fold(suggestion)) else []
    return listed.first_where(name => has_capitals_of(seen, name)) else unicode.upper(suggestion)
  }

  scan = Scan.new(copy suggestion.bytes)
  var cased = Text(), done: Size = 0
  for index, word in scan.words {
    (stem, possessive) = written.split_possessive(scan.text_of(index))
    key = scan.spelling_of(index).key
    lower = unicode.lower(stem)
    has_first_capital = if index == 0 {
      shown.has_first_capital(key) else is_name(key, lexicon, lessons)
    } else {
      shown.has_inner_capital_for(lower)
    }

    plain = if has_first_capital { capitalized(lower) } else { lower }
    own = if lexicon.name_spellings(key) is some(listed) {
      likeliest_spelling(scanned_for(seen, suggestion, word.head), stem, listed)
    } else {
      own_spelling(stem, key, lexicon, lessons)
    }

    cased.add("{suggestion[done..word.head.start]}{own else plain}{unicode.lower(possessive)}")
    done = word.head.end
  }

  cased + suggestion[done..]
}

// Of the capitals that a word is known with, only a list's count. The one in "Ingalls" comes from
// the scan, where it looks just like an "l" or a "1".
fn is_name(key: Str, lexicon: Lexicon, lessons: Lessons) -> Bool {
  if key.cut('\'').0 == "i" { return true }
  if lexicon.listed_spelling(key) is some(listed) and not is_capitals(listed) {
    return has_capital(listed)
  }

  key.starts_with("i") and lexicon.spellings_of(key, lessons).all(has_capital)
}

// Returns the part of the scanned word that stands for this part of the suggestion.
fn scanned_for(seen: Str, suggestion: Str, span: Span) -> Text {
  var part = Text(), at = 0
  for step in align_any_case(seen, suggestion) {
    if at < span.end and at + step.meant.size > span.start { part.add(step.seen) }
    at += step.meant.size
  }

  part
}

// Picks a listed spelling of a name, unless the reader's `word` has inner capitals that do as well.
fn likeliest_spelling(seen: Str, word: Str, listed: [Text]) -> Text {
  names = if is_like_mckay(word) { ["{word}"] + listed } else { copy listed }
  names.first_where(name => has_capitals_of(seen, name)) else names[0]
}

// Of what was misread, only a capital shows its case, since "rn" may stand for "M".
fn has_capitals_of(seen: Str, name: Str) -> Bool {
  align_any_case(seen, name).all(step => {
    is_kept = unicode.equals_no_case(step.seen, step.meant)
    (not is_kept and not has_capital(step.seen))
      or step.meant.is_empty()
      or has_capital(step.seen) == has_capital(step.meant)
  })
}

// Returns how this word is spelled, if it has inner capitals of its own.
fn own_spelling(word: Str, key: Str, lexicon: Lexicon, lessons: Lessons) -> Text? {
  // A heading may have "O'Clock", and only a list can tell that from "O'Hara".
  in_lists = lexicon.listed_spelling(key)
  if in_lists is some(listed) and not has_capital(listed) and not written.has_odd_capitals(word) {
    return none
  }

  if is_like_mckay(word) { return word }
  if in_lists is some(listed) and has_inner_capitals(listed) { return listed }

  // Any spelling but the usual one may be the scanner's, as "tanNery" is.
  known = lexicon.spellings_of(key, lessons)
  at = try known.find_where(spelling => not is_from_heading(spelling, known))
  is_own = if at == 0 { has_inner_capitals(known[at]) } else { is_like_mckay(known[at]) }
  if is_own { known[at] } else { none }
}

// Returns true for "MCKAY" and "McKAY", and for "mCKAY" if it's a variant of the first.
pub fn is_from_heading(word: Str, known: [Text]) -> Bool {
  chars = word.char_list()
  is_capitals(word)
    or (chars.last_items(2).all(unicode.is_upper)
      and (unicode.is_upper(chars[0]) or known.any(other => is_capitals(other))))
}

fn has_inner_capitals(word: Str) -> Bool {
  not is_capitals(word) and word.char_list()[1..].any(unicode.is_upper)
}

// Returns true for "McKay" and "O'Hara", but not for "mcKay", "THackray" or "McKAY".
fn is_like_mckay(word: Str) -> Bool {
  runs = unicode.split_where(word, unicode.is_upper)
  runs.size > 2 and runs[0].is_empty() and runs[1..].all(run => not run.is_empty())
}

fn capitalized(word: Str) -> Text {
  (first, size) = word.bytes.decode_char(0) else panic("a word isn't empty")
  "{unicode.title_char(first)}{word[size..]}"
}
