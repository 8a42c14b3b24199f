// Dresses a word in the capitals, the apostrophes and the possessive of the one that it would
// replace.
import ./capitals { cased_like }
import ./lessons { Lessons }
import ./lexicon { Lexicon }
import ./scan { Spelling }
import ./written

pub fn offered_as(word: Str, spelling: Spelling, lexicon: Lexicon, lessons: Lessons) -> Text {
  bare = written.trimmed_for(word, written.possessive_of(spelling.text)) else word
  punctuated_like(spelling, cased_like(spelling.text, bare, lexicon, lessons))
}

// Gives the apostrophes and the possessive to a word that already has its capitals.
pub fn punctuated_like(spelling: Spelling, word: Str) -> Text {
  (stem, possessive) = written.split_possessive(spelling.text)
  written.with_possessive(with_apostrophes_of(stem, word), possessive)
}

fn with_apostrophes_of(stem: Str, word: Str) -> Text {
  if stem.contains("’") { return word.replace("'", "’") }
  if stem.contains("'") { word.replace("’", "'") } else { word }
}
