// Finds what a word may have been, and ranks the possibilities.
import unicode
import ./capitals { cased_like }
import ./confusion { look_alikes, max_compared_chars }
import ./doubt { doubt_about }
import ./habits { Suspect }
import ./lessons { Correction, Lessons, remembers, remembers_no_other }
import ./lexicon { Entry, Lexicon }
import ./ranking { Suggestion, best_of, puts_first }
import ./scan { Spelling }
import ./written

// What a candidate loses for being in no vocabulary.
const guess_penalty = 700

// Returns the best suggestions, the best first. The reader's own fixes of this word come before
// anything else.
pub fn suggestions_for(spelling: Spelling, lexicon: Lexicon, lessons: Lessons) -> List<Suggestion> {
  claim every text: Correction {
    if remembers(lessons, spelling, text) and text != spelling.text { puts_first(result, text) }
  }

  claim every text: Correction {
    if remembers_no_other(lessons, spelling, text) {
      every each in result { each.times_chosen == 0 or each.text == text }
    }
  }

  found = known_words(spelling, lexicon, lessons) + earlier_fixes(spelling, lexicon, lessons)
  best_of(found, spelling.text)
}

fn known_words(spelling: Spelling, lexicon: Lexicon, lessons: Lessons) -> List<Suggestion> {
  claim every each in result { each.times_chosen == 0 }

  (stem, possessive) = written.split_possessive(spelling.text)
  scored_candidates(spelling.key, lexicon, lessons).map(((usual, score)) => {
    Suggestion { text: "{cased_like(stem, usual, lexicon, lessons)}{possessive}", score }
  })
}

fn earlier_fixes(spelling: Spelling, lexicon: Lexicon, lessons: Lessons) -> List<Suggestion> {
  claim every text: Text {
    if remembers_no_other(lessons, spelling, text) {
      every each in result { each.text == text }
    }
  }

  claim every text: Text {
    if remembers(lessons, spelling, text) {
      any each in result { each.text == text and each.times_chosen > 0 }
    }
  }

  (stem, possessive) = written.split_possessive(spelling.text)
  repairs = earlier_choices(stem, spelling.key, lexicon, lessons).map((text, times_chosen) => {
    Suggestion { text: "{text}{possessive}", times_chosen, score: 0 }
  })

  rewordings = lessons.rewordings.get(spelling.text) else return repairs
  repairs + rewordings.map((text, times_chosen) => Suggestion { text, times_chosen, score: 0 })
}

// Returns what the reader has changed this word to, and how often. Where it was scanned with the
// same capitals, the reader's own are kept, and the same fix in other capitals counts toward them.
fn earlier_choices(stem: Str, key: Str, lexicon: Lexicon, lessons: Lessons) -> Map<Text, Size> {
  claim every text, _ in result {
    lessons.repairs.get(key) is some(repairs)
      and any repair, _ in repairs { repair.seen != stem or repair.meant == text }
  }

  claim if lessons.repairs.get(key) is some(repairs) {
    every repair, times in repairs {
      if repair.seen == stem and not repair.meant.is_empty() {
        result.get(repair.meant) is some(total) and total >= times
      }
    }
  }

  var choices = Map<Text, Size>()
  repairs = lessons.repairs.get(key) else return choices
  typed = repairs.entry_list().filter(each => each.key.seen == stem).sorted_by(each => -each.value)
  for repair, times in repairs {
    if repair.meant.is_empty() { continue }

    alike = typed.first_where(each => written.fold(each.key.meant) == written.fold(repair.meant))
    text = if repair.seen == stem {
      repair.meant
    } else {
      alike?.key.meant else cased_like(stem, repair.meant, lexicon, lessons)
    }

    choices.get_or_insert(text, 0) += times
  }

  choices
}

// Returns a candidate's score, where lower is better. A common word gets a head start, but not
// enough to beat a confusion that the reader has fixed three times.
pub fn score_of(cost: Int, count: Size, is_listed: Bool) -> Int {
  cost - 25 * min(count.bit_width(), 8) - if is_listed { 120 } else { 0 }
}

// A repair by one confusion that has been fixed three times scores better than a repair that needs
// a slip or an untaught look-alike, however common that one's word is.
pub proof fn three_fixes_outweigh_frequency(
  times_fixed: Size,
  taught: Entry,
  rival: Entry,
  rival_cost: Int,
) {
  require times_fixed >= 3 and rival_cost >= habits.habit_cost(0)

  claim score_of(habits.habit_cost(times_fixed), taught.count, taught.is_listed)
    < score_of(rival_cost, rival.count, rival.is_listed)
}

// Two slips could turn a short word into almost any other.
fn max_cost(key: Str) -> Int {
  if key.char_count() <= 4 { 1400 } else { 2000 }
}

// Returns the usual form and the score of each word that could have been misread as `key`.
fn scored_candidates(key: Str, lexicon: Lexicon, lessons: Lessons) -> List<(Text, Int)> {
  if key.char_count() > max_compared_chars { return [] }

  suspect = Suspect(key, lessons.habits)
  limit = max_cost(key)
  var scored = List<(Text, Int)>()
  lexicon.each_key(lessons, candidate => {
    if suspect.least_cost(candidate) > limit { return }

    cost = suspect.cost(candidate)
    if cost <= limit and worthy_entry(candidate, lexicon, lessons) is some(entry) {
      scored.push((entry.usual, score_of(cost, entry.count, entry.is_listed)))
    }
  })

  if as_number(key) is some(number) { scored.push((number, suspect.cost(number))) }

  // Nothing needs inventing for a word that's known to be a word.
  if lexicon.look_up(key, lessons)?.is_listed == true { return scored }
  for pair in as_two_words(key, lexicon, lessons) {
    scored.push((pair, suspect.cost(written.fold(pair))))
  }

  for guess in guesses(key, lessons) { scored.push((guess, suspect.cost(guess) + guess_penalty)) }
  scored
}

// Reads "18o2" as "1802". At least half of the word has to be digits already.
fn as_number(key: Str) -> Text? {
  if key.bytes.count(byte => byte.is_digit()) * 2 < key.char_count() { return none }

  var number = Text()
  for char in key.chars {
    digit = look_alikes.first_where(each => each.seen == "{char}" and each.meant[0].is_digit())
    if char.is_digit() { number.push_char(char) } else { number.add(try digit?.meant) }
  }

  number
}

// Returns each way to make two listed words by putting back a space.
fn as_two_words(key: Str, lexicon: Lexicon, lessons: Lessons) -> List<Text> {
  unicode.char_indices(key).filter_map(((at, _)) => {
    (first, second) =
      (try lexicon.look_up(key[..at], lessons), try lexicon.look_up(key[at..], lessons))
    if first.is_listed and second.is_listed { "{first.usual} {second.usual}" } else { none }
  })
}

// A well-worn habit is worth offering even if its result is in no vocabulary, as with a name that
// appears only once. A habit of one letter would match nearly every word, so it's left out.
fn guesses(key: Str, lessons: Lessons) -> List<Text> {
  lessons.habits
    .filter(habit => habit.times_fixed >= 3 and habit.confusion.seen.char_count() >= 2)
    .flat_map(habit => habit.repairs_of(key))
    .filter(guess => not guess.is_empty())
}

// Returns this key's entry, unless there's none or the word looks like a scanning mistake itself.
fn worthy_entry(key: Str, lexicon: Lexicon, lessons: Lessons) -> Entry? {
  entry = try lexicon.look_up(key, lessons)
  doubt = doubt_about(Spelling { text: entry.usual, key, count: entry.count }, lexicon, lessons)
  if doubt?.is_likely_error == true { none } else { entry }
}
