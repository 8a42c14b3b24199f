// Gives a suggestion the capitals of the word that it would replace.
//
// A word may have been learned from a heading or the start of a sentence, so the capitals that it
// comes with are dropped, unless they're inner ones of its own.
import unicode
import ./confusion { align_any_case }
import ./lessons { Lessons }
import ./lexicon { Lexicon }
import ./names { is_name, likeliest_spelling, own_spelling, spelling_like }
import ./scan { Scan, Span }
import ./shown_case { ShownCase }
import ./written

// The suggestion is for the scanned word without its possessive, and may be several words.
pub fn cased_like(scanned: Str, suggestion: Str, lexicon: Lexicon, lessons: Lessons) -> Text {
  shown = ShownCase(scanned, suggestion)
  if shown.is_capitals() {
    listed = lexicon.name_spellings(written.fold(suggestion)) else []
    return spelling_like(shown.text(), listed) else unicode.upper(suggestion)
  }

  scan = Scan.new(copy suggestion.bytes)
  var cased = Text(), done: Size = 0
  for index, word in scan.words {
    (stem, possessive) = written.split_possessive(scan.text_of(index))
    key = scan.spelling_of(index).key
    own = if lexicon.name_spellings(key) is some(listed) {
      likeliest_spelling(scanned_for(shown.text(), suggestion, word.head), stem, listed)
    } else {
      own_spelling(stem, key, lexicon, lessons)
    }

    lower = unicode.lower(stem)
    has_first_capital = if index == 0 {
      shown.has_first_capital(key) else is_name(key, lexicon, lessons)
    } else {
      shown.has_inner_capital_for(lower)
    }

    plain = if has_first_capital { capitalized(lower) } else { lower }
    cased.add("{suggestion[done..word.head.start]}{own else plain}{unicode.lower(possessive)}")
    done = word.head.end
  }

  cased + suggestion[done..]
}

// Returns the part of the scanned word that stands for this part of the suggestion.
fn scanned_for(seen: Str, suggestion: Str, span: Span) -> Text {
  var part = Text(), at = 0
  for step in align_any_case(seen, suggestion) {
    if at < span.end and at + step.meant.size > span.start { part.add(step.seen) }
    at += step.meant.size
  }

  part
}

fn capitalized(word: Str) -> Text {
  (first, size) = word.bytes.decode_char(0) else panic("a word isn't empty")
  "{unicode.title_char(first)}{word[size..]}"
}
