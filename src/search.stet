// Finds the words that a scanned one may have been, without regard to their capitals.
part proofs/search

import unicode
import ./confusion { max_compared_chars }
import ./doubt { doubt_about, likelier_words }
import ./habits { Habit, ScannedWord, habit_cost }
import ./lessons { Lessons }
import ./lexicon { Entry, Lexicon }
import ./numbers { look_alike_number }
import ./scan { Spelling }
import ./scores { is_not_favored, score_of }
import ./written

// What a candidate loses for being in no vocabulary.
const guess_penalty = 700

// What a word may have been. `usual` is how the word with this key is normally capitalized.
pub data Candidate { key: Text, usual: Text, score: Int }

// Whether this habit explains a word that's short enough to be compared.
pub spec fn is_repair(habit: Habit, scanned: Str, key: Str) -> Bool {
  scanned.char_count() <= max_compared_chars and habit.explains(scanned, key)
}

// Two slips could turn a short word into almost any other.
fn max_cost(key: Str) -> Int {
  if key.char_count() <= 4 { 1400 } else { 2000 }
}

// Returns each word that could have been misread as `key`.
pub fn scored_candidates(key: Str, lexicon: Lexicon, lessons: Lessons) -> List<Candidate> {
  claim every habit in lessons.habits {
    every repair: Text {
      if is_repair(habit, key, repair)
          and worthy_entry(repair, key, lexicon, lessons) returns some(entry) {
        any each in result { is_scored_by(habit, entry, each) }
      }
    }
  }

  claim every each in result { is_not_favored(each.key, each.score, key, lessons.habits) }

  if key.char_count() > max_compared_chars { return [] }

  scanned = ScannedWord(key, lessons.habits)
  var scored = known_candidates(scanned, max_cost(key), lexicon, lessons)
  if look_alike_number(key) is some(number) { scored.push(invented(number, number, scanned)) }

  // Nothing needs inventing for a word that's known to be a word.
  if lexicon.look_up(key, lessons)?.is_listed == true { return scored }
  scored
    + as_two_words(key, lexicon, lessons).map(pair => invented(written.fold(pair), pair, scanned))
    + guesses(key, lessons).map(guess => invented(guess, guess, scanned, guess_penalty))
}

// Tries each key that the lexicon can look up, once.
fn known_candidates(
  scanned: ScannedWord,
  limit: Int,
  lexicon: Lexicon,
  lessons: Lessons,
) -> List<Candidate> {
  proved require limit >= habit_cost(0)
  claim every key: Text { has_if_repair(result, key, scanned, lexicon, lessons) }
  claim are_not_favored(result, scanned)

  var known = List<Candidate>()
  for key, _ in lexicon.entries {
    invariant are_not_favored(known, scanned)
    invariant every done, _ in lexicon.entries {
      _rest.has(done) or has_if_repair(known, done, scanned, lexicon, lessons)
    }

    if known_candidate(key, scanned, limit, lexicon, lessons) is some(found) { known.push(found) }
  }

  for key, _ in lessons.vouched {
    invariant are_not_favored(known, scanned)
    invariant every done: Text {
      (_rest.has(done) and not lexicon.entries.has(done))
        or has_if_repair(known, done, scanned, lexicon, lessons)
    }

    if lexicon.entries.has(key) { continue }
    if known_candidate(key, scanned, limit, lexicon, lessons) is some(found) { known.push(found) }
  }

  known
}

// Returns none if this word isn't worth offering, or misreading it would cost over `limit`.
fn known_candidate(
  key: Str,
  scanned: ScannedWord,
  limit: Int,
  lexicon: Lexicon,
  lessons: Lessons,
) -> Candidate? {
  proved require limit >= habit_cost(0)
  claim every habit in scanned.habits {
    if habit.explains(scanned.word, key)
        and worthy_entry(key, scanned.word, lexicon, lessons) returns some(entry) {
      result is some(found) and is_scored_by(habit, entry, found)
    }
  }

  claim if result is some(found) {
    is_not_favored(found.key, found.score, scanned.word, scanned.habits)
  }

  if scanned.least_cost(key) > limit { return none }

  cost = scanned.cost(key)
  if cost > limit { return none }

  entry = try worthy_entry(key, scanned.word, lexicon, lessons)
  Candidate { key, usual: entry.usual, score: score_of(cost, entry.count, entry.is_listed) }
}

// Returns a candidate that's in no vocabulary as it stands.
fn invented(key: Str, usual: Str, scanned: ScannedWord, penalty: Size = 0) -> Candidate {
  Candidate { key, usual, score: scanned.cost(key) + penalty }
}

// Returns each way to make two listed words by putting back a space.
fn as_two_words(key: Str, lexicon: Lexicon, lessons: Lessons) -> List<Text> {
  unicode.char_indices(key).filter_map(((at, _)) => {
    (first, second) =
      (try lexicon.look_up(key[..at], lessons), try lexicon.look_up(key[at..], lessons))
    if first.is_listed and second.is_listed { "{first.usual} {second.usual}" } else { none }
  })
}

// A well-worn habit is worth offering even if its result is in no vocabulary, as with a name that
// appears only once. A habit of one letter would match nearly every word, so it's left out.
fn guesses(key: Str, lessons: Lessons) -> List<Text> {
  lessons.habits
    .filter(habit => habit.is_well_worn() and habit.confusion.seen.char_count() >= 2)
    .flat_map(habit => habit.repairs_of(key))
    .filter(guess => not guess.is_empty())
}

// Returns this key's entry, unless there's none or the word looks like a scanning mistake itself.
// `scanned` is the key of the word that it would replace.
pub fn worthy_entry(key: Str, scanned: Str, lexicon: Lexicon, lessons: Lessons) -> Entry? {
  claim if result is not none { lexicon.entries.has(key) or lessons.vouched.has(key) }

  entry = try lexicon.look_up(key, lessons)
  spelling = Spelling { text: entry.usual, key, count: entry.count }
  doubt = doubt_about(spelling, lexicon, lessons) else return entry

  // A right name can be like the reader's fixes too, as "Varney" is if the text has "Vamey".
  is_excused = doubt is :like_your_fixes
    or (doubt is :misreading and is_only_outnumbered(spelling, scanned, lexicon, lessons))
  if doubt.is_likely_error and not is_excused { none } else { entry }
}

// Whether all that's against a word is that the text has `scanned` more often, though three fixes
// say that it's `scanned` that's the misreading.
fn is_only_outnumbered(word: Spelling, scanned: Str, lexicon: Lexicon, lessons: Lessons) -> Bool {
  lexicon.look_up(scanned, lessons)?.is_listed != true
    and likelier_words(word.key, word.count, lexicon, lessons).all(other => other == scanned)
    and lessons.habits.any(
      habit => habit.is_well_worn() and habit.repairs_of(scanned).has(word.key)
    )
}
