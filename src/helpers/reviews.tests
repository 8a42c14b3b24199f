// Builds a review with no screen or files, and reads its flags and suggestions.
import ../lessons { Decision, Notes }
import ../review { Review }
import ../scan { Scan }
import ../suspects { Suspects }

// Returns a review of `text`, after a word in front of it for each decision in `decided`. There,
// "Pruitt" is a keep and "rnill>mill" is a fix. `others` are the notebook's other texts.
pub fn review_of(
  text: [u8],
  decided: Str = "",
  word_list: Str = "",
  suspects: Str = "",
  others: [Notes] = [],
) -> Review {
  steps = decided.words().list().map(step => step.cut('>'))
  scan = Scan.new(concat([steps.map(step => "{step.0} ").join(""), text]))
  var review = Review.new(scan, [copy word_list.bytes], others, Suspects([copy suspects.bytes]))
  for word, (_, typed) in steps {
    review.decide(if typed is some(fix) { :fix([word], fix) } else { :keep(word) })
  }

  review
}

// Returns what a text with just these decisions puts in a notebook.
pub fn notes_of(decided: Str) -> Notes { review_of("", decided).notes() }

// Returns the flagged words, as they were scanned.
pub fn flagged(review: Review) -> List<Text> {
  var found = List<Text>()
  for word in 0..review.scan.words.size {
    if review.doubt_at(word) is not none { found.push(review.scan.text_of(word)) }
  }

  found
}

pub fn last_suggestions(review: Review) -> List<Text> {
  review.suggestions_at(review.scan.words.size - 1).map(each => each.text)
}

// Returns the suggestions for the last word of a text, after fixing its first words to these.
pub fn suggested(text: Str, fixes: Str = "", word_list: Str = "") -> List<Text> {
  var decisions = List<Decision>()
  for fix in fixes.words() { decisions.push(:fix([decisions.size], fix)) }
  suggested_after(text, decisions, word_list)
}

// The same, after any decisions.
pub fn suggested_after(text: Str, decisions: [Decision], word_list: Str = "") -> List<Text> {
  var review = review_of(text, word_list: word_list)
  review.restore(copy decisions)
  last_suggestions(review)
}
