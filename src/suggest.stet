// Finds what a word may have been, and ranks the possibilities.
import ./doubt { doubt_about }
import ./confusion { max_compared_chars }
import ./habits { Suspect }
import ./lessons { Correction, Lessons }
import ./lexicon { Entry, Lexicon }
import ./scan { Spelling }
import ./written

pub const max_suggestions = 5

// `times_chosen` is how often the reader has already made this very fix.
pub data Suggestion { text: Correction, times_chosen: Size = 0, score: Int }

// Returns the best suggestions, the best first. The reader's own fixes of this word come before
// anything else.
pub fn suggestions_for(spelling: Spelling, lexicon: Lexicon, lessons: Lessons) -> List<Suggestion> {
  (stem, possessive) = written.split_possessive(spelling.text)
  var found = List<Suggestion>()
  for (usual, score) in scored_candidates(spelling.key, lexicon, lessons) {
    found.push(Suggestion { text: "{written.cased_like(stem, usual)}{possessive}", score })
  }

  if lessons.repairs.get(spelling.key) is some(repairs) {
    for usual, times_chosen in repairs {
      if usual.is_empty() { continue }
      found.push(Suggestion {
        text: "{written.cased_like(stem, usual)}{possessive}",
        times_chosen,
        score: 0,
      })
    }
  }

  found.sort_by(each => (-each.times_chosen, each.score, each.text[..]))
  var offered = Set<Text>()
  offered.add(spelling.text)
  found.retain(each => offered.add(each.text))
  found.truncate(max_suggestions)
  found
}

// Returns a candidate's score, where lower is better. A common word gets a head start, but not
// enough to beat a confusion that the reader has fixed three times.
pub fn score_of(cost: Int, count: Size, is_listed: Bool) -> Int {
  cost - 25 * min(count.bit_width(), 8) - if is_listed { 120 } else { 0 }
}

// Two slips could turn a short word into almost any other.
fn max_cost(key: Str) -> Int {
  if key.char_count() <= 4 { 1400 } else { 2000 }
}

// Returns the usual form and the score of each word that could have been misread as `key`.
fn scored_candidates(key: Str, lexicon: Lexicon, lessons: Lessons) -> List<(Text, Int)> {
  if key.char_count() > max_compared_chars { return [] }

  suspect = Suspect(key, lessons.habits)
  limit = max_cost(key)
  var scored = List<(Text, Int)>()
  lexicon.each_key(lessons, candidate => {
    cost = suspect.cost(candidate)
    if cost <= limit and worthy_entry(candidate, lexicon, lessons) is some(entry) {
      scored.push((entry.usual, score_of(cost, entry.count, entry.is_listed)))
    }
  })

  scored
}

// Returns this key's entry, unless there's none or the word looks like a scanning mistake itself.
fn worthy_entry(key: Str, lexicon: Lexicon, lessons: Lessons) -> Entry? {
  entry = try lexicon.look_up(key, lessons)
  doubt = doubt_about(Spelling { text: entry.usual, key, count: entry.count }, lexicon, lessons)
  if doubt?.is_likely_error == true { none } else { entry }
}
