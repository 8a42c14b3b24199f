// Finds what a word may have been, and ranks the possibilities.
part proofs/suggest

import unicode
import ./capitals { cased_like }
import ./choices { Choices, remembers, remembers_no_other }
import ./confusion { look_alikes, max_compared_chars }
import ./doubt { doubt_about, likelier_words }
import ./habits { Habit, ScannedWord, habit_cost, is_untaught }
import ./lessons { Correction, Lessons }
import ./lexicon { Entry, Lexicon }
import ./numbers { is_decade, is_number_or_decade, readings_of }
import ./ranking { Suggestion, best_of, max_suggestions, puts_first }
import ./scan { Spelling }
import ./written

// What a candidate loses for being in no vocabulary.
const guess_penalty = 700

// What a word may have been. `usual` is how the word with this key is normally capitalized.
data Candidate { key: Text, usual: Text, score: Int }

// Returns the best suggestions, the best first. The reader's own fixes of this word come before
// anything else, and those in this text before those in others.
pub fn suggestions_for(spelling: Spelling, lexicon: Lexicon, lessons: Lessons) -> List<Suggestion> {
  claim every text: Correction {
    if remembers(lessons.here.choices, spelling, text) and text != spelling.text {
      puts_first(result, text)
    }
  }

  claim every text: Correction {
    if remembers_no_other(lessons.here.choices, spelling, text) {
      every each in result { each.times_chosen == 0 or each.text == text }
    }
  }

  claim every at, each in result {
    every earlier in 0..at { result[earlier].text != each.text }
  }

  // A word that a confusion with three fixes would repair comes before every word that no fix
  // speaks for, however common that is.
  claim every habit in lessons.habits {
    every key: Text {
      if habit.times_fixed >= 3
          and is_repair(habit, spelling.key, key)
          and worthy_entry(key, spelling.key, lexicon, lessons) returns some(entry)
          and offered_as(entry.usual, spelling, lexicon, lessons) returns text
          and text != spelling.text {
        lifts(result, text, spelling.key, lessons.habits)
      }
    }
  }

  known = known_words(spelling, lexicon, lessons)
  numeric = numbers_and_decades(spelling, known, lexicon, lessons)
  found = known
    + known.flat_map(each => other_spellings(each, spelling, lexicon))
    + earlier_fixes(spelling, lexicon, lessons)
    + numeric
  best = best_of(found, spelling.text)

  // These steps are what keep the last claim's proof quick.
  prove every each in found {
    if each.key is some(key) {
      each.times_chosen == 0
        and each.times_brought == 0
        and is_not_favored(key, each.score, spelling.key, lessons.habits)
    }
  }

  prove every due in found {
    if due.text != spelling.text and due.score < best_untaught_score() {
      lifts(best, due.text, spelling.key, lessons.habits)
    }
  }

  if numeric.first() is some(number) and number.text != spelling.text {
    making_room_for(number, best)
  } else {
    best
  }
}

// A number takes the last place if likelier words would leave it out, unless the reader chose that.
fn making_room_for(number: Suggestion, best: [Suggestion]) -> List<Suggestion> {
  claim every text: Text {
    every scanned: Text {
      every known: List<Habit> {
        if number.key is none and lifts(best, text, scanned, known) {
          lifts(result, text, scanned, known)
        }
      }
    }
  }

  var list = copy best
  if best.size != max_suggestions { return list }

  last = best[max_suggestions - 1]
  if last.times_chosen == 0
      and last.times_brought == 0
      and not best.any(each => each.text == number.text) {
    list[max_suggestions - 1] = number
  }

  list
}

// Whether this text is in the list, unless that's full, and before each word that no fix speaks
// for.
spec fn lifts(list: [Suggestion], text: [u8], scanned: Str, known: [Habit]) -> Bool {
  opaque
  (list.size == max_suggestions or any each in list { each.text == text })
    and every at, other in list {
      if other.key is some(key) and is_untaught(known, scanned, key) {
        any earlier in 0..at { list[earlier].text == text }
      }
    }
}

// Whether this habit explains a word that's short enough to be compared.
spec fn is_repair(habit: Habit, scanned: Str, key: Str) -> Bool {
  scanned.char_count() <= max_compared_chars and habit.explains(scanned, key)
}

fn known_words(spelling: Spelling, lexicon: Lexicon, lessons: Lessons) -> List<Suggestion> {
  claim every each in result {
    each.times_chosen == 0
      and each.times_brought == 0
      and each.key is some(key)
      and is_not_favored(key, each.score, spelling.key, lessons.habits)
  }

  claim every habit in lessons.habits {
    every key: Text {
      if habit.times_fixed >= 3
          and is_repair(habit, spelling.key, key)
          and worthy_entry(key, spelling.key, lexicon, lessons) returns some(entry)
          and offered_as(entry.usual, spelling, lexicon, lessons) returns text {
        any each in result { each.text == text and each.score < best_untaught_score() }
      }
    }
  }

  scored_candidates(spelling.key, lexicon, lessons).map(each => Suggestion {
    text: offered_as(each.usual, spelling, lexicon, lessons),
    score: each.score,
    key: each.key,
  })
}

// A name that's listed in several capitals is offered in the others too, just behind the first.
fn other_spellings(first: Suggestion, spelling: Spelling, lexicon: Lexicon) -> List<Suggestion> {
  claim every each in result {
    each.key == first.key
      and each.score >= first.score
      and each.times_chosen == first.times_chosen
      and each.times_brought == first.times_brought
  }

  names = lexicon.name_spellings(first.key else return []) else return []
  if written.is_capitals(written.stem_of(first.text)) { return [] }

  (stem, possessive) = written.split_possessive(spelling.text)
  List.filled_by(names.size, at => Suggestion {
    ..first,
    text: written.with_possessive(with_apostrophes_of(stem, names[at]), possessive),
    score: first.score + 1 + at,
  })
}

// Gives a word the capitals, the apostrophes and the possessive of the one that it would replace.
fn offered_as(word: Str, spelling: Spelling, lexicon: Lexicon, lessons: Lessons) -> Text {
  possessive = written.possessive_of(spelling.text)
  written.with_possessive(written_like(spelling, word, lexicon, lessons), possessive)
}

fn written_like(spelling: Spelling, word: Str, lexicon: Lexicon, lessons: Lessons) -> Text {
  (stem, possessive) = written.split_possessive(spelling.text)
  bare = written.trimmed_for(word, possessive) else word
  with_apostrophes_of(stem, cased_like(spelling.text, bare, lexicon, lessons))
}

fn with_apostrophes_of(stem: Str, word: Str) -> Text {
  if stem.contains("’") { return word.replace("'", "’") }
  if stem.contains("'") { word.replace("’", "'") } else { word }
}

// Returns what the reader has chosen for this word, in this text and in others.
fn earlier_fixes(spelling: Spelling, lexicon: Lexicon, lessons: Lessons) -> List<Suggestion> {
  claim every each in result { each.key is none }
  claim every text: Text {
    if remembers_no_other(lessons.here.choices, spelling, text) {
      every each in result { each.times_chosen == 0 or each.text == text }
    }
  }

  claim every text: Text {
    if remembers(lessons.here.choices, spelling, text) {
      any each in result { each.text == text and each.times_chosen > 0 }
    }
  }

  brought = fixes_among(lessons.elsewhere.choices, spelling, lexicon, lessons)
    .map(each => Suggestion { ..each, times_chosen: 0, times_brought: each.times_chosen })
  own = fixes_among(lessons.here.choices, spelling, lexicon, lessons).map(each => Suggestion {
    ..each,
    times_brought: brought.first_where(other => other.text == each.text)?.times_brought else 0,
  })

  own + brought
}

fn fixes_among(
  made: Choices,
  spelling: Spelling,
  lexicon: Lexicon,
  lessons: Lessons,
) -> List<Suggestion> {
  claim every each in result { each.key is none }
  claim every text: Text {
    if remembers_no_other(made, spelling, text) {
      every each in result { each.text == text }
    }
  }

  claim every text: Text {
    if remembers(made, spelling, text) {
      any each in result { each.text == text and each.times_chosen > 0 }
    }
  }

  repairs = earlier_choices(made, spelling, lexicon, lessons)
    .map((text, times_chosen) => Suggestion { text, times_chosen, score: 0 })
  rewordings = made.rewordings.get(spelling.text) else return repairs
  repairs + rewordings.map((text, times_chosen) => Suggestion { text, times_chosen, score: 0 })
}

// Returns what the reader has changed this word to, with its possessive, and how often. Where it
// was scanned with the same capitals, the reader's own are kept, and the same fix in other capitals
// counts toward them.
fn earlier_choices(
  made: Choices,
  spelling: Spelling,
  lexicon: Lexicon,
  lessons: Lessons,
) -> Map<Text, Size> {
  spec seen = written.stem_of(spelling.text)
  spec ending = written.possessive_of(spelling.text)
  claim every text, _ in result {
    made.repairs.get(spelling.key) is some(repairs) and any repair, _ in repairs {
      repair.seen != seen
        or not written.can_take(repair.meant, ending)
        or repair.meant + ending == text
    }
  }

  claim if made.repairs.get(spelling.key) is some(repairs) {
    every repair, times in repairs {
      if repair.seen == seen
          and not repair.meant.is_empty()
          and written.can_take(repair.meant, ending) {
        any text, total in result { text == repair.meant + ending and total >= times }
      }
    }
  }

  key = spelling.key
  (stem, possessive) = written.split_possessive(spelling.text)
  var totals = Map<Text, Size>()
  repairs = made.repairs.get(key) else return totals
  typed =
    typed_for(lessons.here.choices, stem, key) + typed_for(lessons.elsewhere.choices, stem, key)
  for repair, times in repairs {
    invariant every done, done_times in repairs {
      if not _rest.has(done)
          and done.seen == stem
          and not done.meant.is_empty()
          and written.can_take(done.meant, possessive) {
        any text: Text {
          text == done.meant + possessive
            and totals.get(text) is some(total)
            and total >= done_times
        }
      }
    }

    if repair.meant.is_empty() { continue }

    alike = typed.first_where(each => written.fold(each) == written.fold(repair.meant))
    text = if repair.seen == stem {
      repair.meant
    } else {
      alike else written_like(spelling, repair.meant, lexicon, lessons)
    }

    totals.get_or_insert(written.with_possessive(text, possessive), 0) += times
  }

  totals
}

// Returns what was typed for exactly this stem, the commonest first.
fn typed_for(made: Choices, stem: Str, key: Str) -> List<Text> {
  repairs = made.repairs.get(key) else return []
  typed = repairs.entry_list().filter(each => each.key.seen == stem)
  typed.sorted_by(each => -each.value).map(each => each.key.meant)
}

// Offers "1860s" for "l860s", with a score that only the reader's own fixes come before. The
// numbers that the reader's confusions give go just ahead of the best number, of them or of
// `known`.
fn numbers_and_decades(
  spelling: Spelling,
  known: [Suggestion],
  lexicon: Lexicon,
  lessons: Lessons,
) -> List<Suggestion> {
  claim every each in result { each.key is none and each.times_chosen == 0 }

  readings = readings_of(spelling.key, lessons.habits).sorted_by(each => {
    entry = lexicon.look_up(each.text, lessons)
    (each.rank(), entry.map(it => score_of(0, it.count, it.is_listed)) else 0, each.text[..])
  })

  known_numbers = known.filter(each => each.key is some(key) and is_number_or_decade(key))
  best =
    (readings.map(each => each.cost) + known_numbers.map(each => each.score)).min() else return []
  (stem, possessive) = written.split_possessive(spelling.text)
  ending = stem.last_bytes(1)
  var found = List<Suggestion>()
  for at, reading in readings {
    if is_decade(reading.text) and ending is "s" | "S" {
      text = "{reading.text.replace("s", ending)}{possessive}"
      found.push(Suggestion { text, score: Int.min_value() + at })
    } else if reading.is_taught() {
      found.push(Suggestion {
        text: "{reading.text}{possessive}",
        score: best - readings.size + at,
      })
    }
  }

  found
}

// Returns a candidate's score, where lower is better. A common word gets a head start, but not
// enough to beat a confusion that the reader has fixed three times.
pub fn score_of(cost: Int, count: Size, is_listed: Bool) -> Int {
  cost - 25 * min(count.bit_width(), 8) - if is_listed { 120 } else { 0 }
}

// A repair by one confusion that has been fixed three times scores better than a repair that needs
// a slip or an untaught look-alike, however common that one's word is.
pub proof fn three_fixes_outweigh_frequency(
  times_fixed: Size,
  taught: Entry,
  untaught: Entry,
  untaught_cost: Int,
) {
  require times_fixed >= 3 and untaught_cost >= habits.habit_cost(0)

  claim score_of(habits.habit_cost(times_fixed), taught.count, taught.is_listed)
    < score_of(untaught_cost, untaught.count, untaught.is_listed)
}

// Two slips could turn a short word into almost any other.
fn max_cost(key: Str) -> Int {
  if key.char_count() <= 4 { 1400 } else { 2000 }
}

// Returns each word that could have been misread as `key`.
fn scored_candidates(key: Str, lexicon: Lexicon, lessons: Lessons) -> List<Candidate> {
  claim every habit in lessons.habits {
    every repair: Text {
      if is_repair(habit, key, repair)
          and worthy_entry(repair, key, lexicon, lessons) returns some(entry) {
        any each in result { is_scored_by(habit, entry, each) }
      }
    }
  }

  claim every each in result { is_not_favored(each.key, each.score, key, lessons.habits) }

  if key.char_count() > max_compared_chars { return [] }

  scanned = ScannedWord(key, lessons.habits)
  var scored = known_candidates(scanned, max_cost(key), lexicon, lessons)
  if as_number(key) is some(number) { scored.push(invented(number, number, scanned)) }

  // Nothing needs inventing for a word that's known to be a word.
  if lexicon.look_up(key, lessons)?.is_listed == true { return scored }
  scored
    + as_two_words(key, lexicon, lessons).map(pair => invented(written.fold(pair), pair, scanned))
    + guesses(key, lessons).map(guess => invented(guess, guess, scanned, guess_penalty))
}

// Tries each key that the lexicon can look up, once.
fn known_candidates(
  scanned: ScannedWord,
  limit: Int,
  lexicon: Lexicon,
  lessons: Lessons,
) -> List<Candidate> {
  proved require limit >= habit_cost(0)
  claim every key: Text { has_if_repair(result, key, scanned, lexicon, lessons) }
  claim are_not_favored(result, scanned)

  var known = List<Candidate>()
  for key, _ in lexicon.entries {
    invariant are_not_favored(known, scanned)
    invariant every done, _ in lexicon.entries {
      _rest.has(done) or has_if_repair(known, done, scanned, lexicon, lessons)
    }

    if known_candidate(key, scanned, limit, lexicon, lessons) is some(found) { known.push(found) }
  }

  for key, _ in lessons.vouched {
    invariant are_not_favored(known, scanned)
    invariant every done: Text {
      (_rest.has(done) and not lexicon.entries.has(done))
        or has_if_repair(known, done, scanned, lexicon, lessons)
    }

    if lexicon.entries.has(key) { continue }
    if known_candidate(key, scanned, limit, lexicon, lessons) is some(found) { known.push(found) }
  }

  known
}

// Returns none if this word isn't worth offering, or misreading it would cost over `limit`.
fn known_candidate(
  key: Str,
  scanned: ScannedWord,
  limit: Int,
  lexicon: Lexicon,
  lessons: Lessons,
) -> Candidate? {
  proved require limit >= habit_cost(0)
  claim every habit in scanned.habits {
    if habit.explains(scanned.word, key)
        and worthy_entry(key, scanned.word, lexicon, lessons) returns some(entry) {
      result is some(found) and is_scored_by(habit, entry, found)
    }
  }

  claim if result is some(found) {
    is_not_favored(found.key, found.score, scanned.word, scanned.habits)
  }

  if scanned.least_cost(key) > limit { return none }

  cost = scanned.cost(key)
  if cost > limit { return none }

  entry = try worthy_entry(key, scanned.word, lexicon, lessons)
  Candidate { key, usual: entry.usual, score: score_of(cost, entry.count, entry.is_listed) }
}

// Returns a candidate that's in no vocabulary as it stands.
fn invented(key: Str, usual: Str, scanned: ScannedWord, penalty: Size = 0) -> Candidate {
  Candidate { key, usual, score: scanned.cost(key) + penalty }
}

// Reads "18o2" as "1802", by the look-alikes alone. At least half of the word has to be digits
// already.
fn as_number(key: Str) -> Text? {
  if key.bytes.count(byte => byte.is_digit()) * 2 < key.char_count() { return none }

  var number = Text()
  for char in key.chars {
    digit = look_alikes.first_where(each => each.seen == "{char}" and each.meant[0].is_digit())
    if char.is_digit() { number.push_char(char) } else { number.add(try digit?.meant) }
  }

  number
}

// Returns each way to make two listed words by putting back a space.
fn as_two_words(key: Str, lexicon: Lexicon, lessons: Lessons) -> List<Text> {
  unicode.char_indices(key).filter_map(((at, _)) => {
    (first, second) =
      (try lexicon.look_up(key[..at], lessons), try lexicon.look_up(key[at..], lessons))
    if first.is_listed and second.is_listed { "{first.usual} {second.usual}" } else { none }
  })
}

// A well-worn habit is worth offering even if its result is in no vocabulary, as with a name that
// appears only once. A habit of one letter would match nearly every word, so it's left out.
fn guesses(key: Str, lessons: Lessons) -> List<Text> {
  lessons.habits
    .filter(habit => habit.is_well_worn() and habit.confusion.seen.char_count() >= 2)
    .flat_map(habit => habit.repairs_of(key))
    .filter(guess => not guess.is_empty())
}

// Returns this key's entry, unless there's none or the word looks like a scanning mistake itself.
// `scanned` is the key of the word that it would replace.
fn worthy_entry(key: Str, scanned: Str, lexicon: Lexicon, lessons: Lessons) -> Entry? {
  claim if result is not none { lexicon.entries.has(key) or lessons.vouched.has(key) }

  entry = try lexicon.look_up(key, lessons)
  spelling = Spelling { text: entry.usual, key, count: entry.count }
  doubt = doubt_about(spelling, lexicon, lessons) else return entry

  // A right name can be like the reader's fixes too, as "Varney" is if the text has "Vamey".
  is_excused = doubt is :like_your_fixes
    or (doubt is :misreading and is_only_outnumbered(spelling, scanned, lexicon, lessons))
  if doubt.is_likely_error and not is_excused { none } else { entry }
}

// Whether all that's against a word is that the text has `scanned` more often, though three fixes
// say that it's `scanned` that's the misreading.
fn is_only_outnumbered(word: Spelling, scanned: Str, lexicon: Lexicon, lessons: Lessons) -> Bool {
  lexicon.look_up(scanned, lessons)?.is_listed != true
    and likelier_words(word.key, word.count, lexicon, lessons).all(other => other == scanned)
    and lessons.habits.any(
      habit => habit.is_well_worn() and habit.repairs_of(scanned).has(word.key)
    )
}
