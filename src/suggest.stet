// Finds what a word may have been, and ranks the possibilities.
import ./capitals { cased_like }
import ./choices { Choices, remembers, remembers_no_other }
import ./habits { Habit, is_untaught }
import ./lessons { Correction, Lessons }
import ./lexicon { Lexicon }
import ./numbers { is_decade, is_number_or_decade, readings_of }
import ./ranking { Suggestion, best_of, max_suggestions, puts_first }
import ./scan { Spelling }
import ./scores { best_untaught_score, is_not_favored, score_of }
import ./search { is_repair, scored_candidates, worthy_entry }
import ./written

// Returns the best suggestions, the best first. The reader's own fixes of this word come before
// anything else, and those in this text before those in others.
pub fn suggestions_for(spelling: Spelling, lexicon: Lexicon, lessons: Lessons) -> List<Suggestion> {
  claim every text: Correction {
    if remembers(lessons.here.choices, spelling, text) and text != spelling.text {
      puts_first(result, text)
    }
  }

  claim every text: Correction {
    if remembers_no_other(lessons.here.choices, spelling, text) {
      every each in result { each.times_chosen == 0 or each.text == text }
    }
  }

  claim every at, each in result {
    every earlier in 0..at { result[earlier].text != each.text }
  }

  // A word that a confusion with three fixes would repair comes before every word that no fix
  // speaks for, however common that is.
  claim every habit in lessons.habits {
    every key: Text {
      if habit.times_fixed >= 3
          and is_repair(habit, spelling.key, key)
          and worthy_entry(key, spelling.key, lexicon, lessons) returns some(entry)
          and offered_as(entry.usual, spelling, lexicon, lessons) returns text
          and text != spelling.text {
        lifts(result, text, spelling.key, lessons.habits)
      }
    }
  }

  known = known_words(spelling, lexicon, lessons)
  numeric = numbers_and_decades(spelling, known, lexicon, lessons)
  found = known
    + known.flat_map(each => other_spellings(each, spelling, lexicon))
    + earlier_fixes(spelling, lexicon, lessons)
    + numeric
  best = best_of(found, spelling.text)

  // These steps are what keep the last claim's proof quick.
  prove every each in found {
    if each.key is some(key) {
      each.times_chosen == 0
        and each.times_brought == 0
        and is_not_favored(key, each.score, spelling.key, lessons.habits)
    }
  }

  prove every due in found {
    if due.text != spelling.text and due.score < best_untaught_score() {
      lifts(best, due.text, spelling.key, lessons.habits)
    }
  }

  if numeric.first() is some(number) and number.text != spelling.text {
    making_room_for(number, best)
  } else {
    best
  }
}

// A number takes the last place if likelier words would leave it out, unless the reader chose that.
fn making_room_for(number: Suggestion, best: [Suggestion]) -> List<Suggestion> {
  claim every text: Text {
    every scanned: Text {
      every known: List<Habit> {
        if number.key is none and lifts(best, text, scanned, known) {
          lifts(result, text, scanned, known)
        }
      }
    }
  }

  var list = copy best
  if best.size != max_suggestions { return list }

  last = best[max_suggestions - 1]
  if last.times_chosen == 0
      and last.times_brought == 0
      and not best.any(each => each.text == number.text) {
    list[max_suggestions - 1] = number
  }

  list
}

// Whether this text is in the list, unless that's full, and before each word that no fix speaks
// for.
spec fn lifts(list: [Suggestion], text: [u8], scanned: Str, known: [Habit]) -> Bool {
  opaque
  (list.size == max_suggestions or any each in list { each.text == text })
    and every at, other in list {
      if other.key is some(key) and is_untaught(known, scanned, key) {
        any earlier in 0..at { list[earlier].text == text }
      }
    }
}

fn known_words(spelling: Spelling, lexicon: Lexicon, lessons: Lessons) -> List<Suggestion> {
  claim every each in result {
    each.times_chosen == 0
      and each.times_brought == 0
      and each.key is some(key)
      and is_not_favored(key, each.score, spelling.key, lessons.habits)
  }

  claim every habit in lessons.habits {
    every key: Text {
      if habit.times_fixed >= 3
          and is_repair(habit, spelling.key, key)
          and worthy_entry(key, spelling.key, lexicon, lessons) returns some(entry)
          and offered_as(entry.usual, spelling, lexicon, lessons) returns text {
        any each in result { each.text == text and each.score < best_untaught_score() }
      }
    }
  }

  scored_candidates(spelling.key, lexicon, lessons).map(each => Suggestion {
    text: offered_as(each.usual, spelling, lexicon, lessons),
    score: each.score,
    key: each.key,
  })
}

// A name that's listed in several capitals is offered in the others too, just behind the first.
fn other_spellings(first: Suggestion, spelling: Spelling, lexicon: Lexicon) -> List<Suggestion> {
  claim every each in result {
    each.key == first.key
      and each.score >= first.score
      and each.times_chosen == first.times_chosen
      and each.times_brought == first.times_brought
  }

  names = lexicon.name_spellings(first.key else return []) else return []
  if written.is_capitals(written.stem_of(first.text)) { return [] }

  (stem, possessive) = written.split_possessive(spelling.text)
  List.filled_by(names.size, at => Suggestion {
    ..first,
    text: written.with_possessive(with_apostrophes_of(stem, names[at]), possessive),
    score: first.score + 1 + at,
  })
}

// Gives a word the capitals, the apostrophes and the possessive of the one that it would replace.
fn offered_as(word: Str, spelling: Spelling, lexicon: Lexicon, lessons: Lessons) -> Text {
  possessive = written.possessive_of(spelling.text)
  written.with_possessive(written_like(spelling, word, lexicon, lessons), possessive)
}

fn written_like(spelling: Spelling, word: Str, lexicon: Lexicon, lessons: Lessons) -> Text {
  (stem, possessive) = written.split_possessive(spelling.text)
  bare = written.trimmed_for(word, possessive) else word
  with_apostrophes_of(stem, cased_like(spelling.text, bare, lexicon, lessons))
}

fn with_apostrophes_of(stem: Str, word: Str) -> Text {
  if stem.contains("’") { return word.replace("'", "’") }
  if stem.contains("'") { word.replace("’", "'") } else { word }
}

// Returns what the reader has chosen for this word, in this text and in others.
fn earlier_fixes(spelling: Spelling, lexicon: Lexicon, lessons: Lessons) -> List<Suggestion> {
  claim every each in result { each.key is none }
  claim every text: Text {
    if remembers_no_other(lessons.here.choices, spelling, text) {
      every each in result { each.times_chosen == 0 or each.text == text }
    }
  }

  claim every text: Text {
    if remembers(lessons.here.choices, spelling, text) {
      any each in result { each.text == text and each.times_chosen > 0 }
    }
  }

  brought = fixes_among(lessons.elsewhere.choices, spelling, lexicon, lessons)
    .map(each => Suggestion { ..each, times_chosen: 0, times_brought: each.times_chosen })
  own = fixes_among(lessons.here.choices, spelling, lexicon, lessons).map(each => Suggestion {
    ..each,
    times_brought: brought.first_where(other => other.text == each.text)?.times_brought else 0,
  })

  own + brought
}

fn fixes_among(
  made: Choices,
  spelling: Spelling,
  lexicon: Lexicon,
  lessons: Lessons,
) -> List<Suggestion> {
  claim every each in result { each.key is none }
  claim every text: Text {
    if remembers_no_other(made, spelling, text) {
      every each in result { each.text == text }
    }
  }

  claim every text: Text {
    if remembers(made, spelling, text) {
      any each in result { each.text == text and each.times_chosen > 0 }
    }
  }

  repairs = earlier_choices(made, spelling, lexicon, lessons)
    .map((text, times_chosen) => Suggestion { text, times_chosen, score: 0 })
  rewordings = made.rewordings.get(spelling.text) else return repairs
  repairs + rewordings.map((text, times_chosen) => Suggestion { text, times_chosen, score: 0 })
}

// Returns what the reader has changed this word to, with its possessive, and how often. Where it
// was scanned with the same capitals, the reader's own are kept, and the same fix in other capitals
// counts toward them.
fn earlier_choices(
  made: Choices,
  spelling: Spelling,
  lexicon: Lexicon,
  lessons: Lessons,
) -> Map<Text, Size> {
  spec seen = written.stem_of(spelling.text)
  spec ending = written.possessive_of(spelling.text)
  claim every text, _ in result {
    made.repairs.get(spelling.key) is some(repairs) and any repair, _ in repairs {
      repair.seen != seen
        or not written.can_take(repair.meant, ending)
        or repair.meant + ending == text
    }
  }

  claim if made.repairs.get(spelling.key) is some(repairs) {
    every repair, times in repairs {
      if repair.seen == seen
          and not repair.meant.is_empty()
          and written.can_take(repair.meant, ending) {
        any text, total in result { text == repair.meant + ending and total >= times }
      }
    }
  }

  key = spelling.key
  (stem, possessive) = written.split_possessive(spelling.text)
  var totals = Map<Text, Size>()
  repairs = made.repairs.get(key) else return totals
  typed =
    typed_for(lessons.here.choices, stem, key) + typed_for(lessons.elsewhere.choices, stem, key)
  for repair, times in repairs {
    invariant every done, done_times in repairs {
      if not _rest.has(done)
          and done.seen == stem
          and not done.meant.is_empty()
          and written.can_take(done.meant, possessive) {
        any text: Text {
          text == done.meant + possessive
            and totals.get(text) is some(total)
            and total >= done_times
        }
      }
    }

    if repair.meant.is_empty() { continue }

    alike = typed.first_where(each => written.fold(each) == written.fold(repair.meant))
    text = if repair.seen == stem {
      repair.meant
    } else {
      alike else written_like(spelling, repair.meant, lexicon, lessons)
    }

    totals.get_or_insert(written.with_possessive(text, possessive), 0) += times
  }

  totals
}

// Returns what was typed for exactly this stem, the commonest first.
fn typed_for(made: Choices, stem: Str, key: Str) -> List<Text> {
  repairs = made.repairs.get(key) else return []
  typed = repairs.entry_list().filter(each => each.key.seen == stem)
  typed.sorted_by(each => -each.value).map(each => each.key.meant)
}

// Offers "1860s" for "l860s", with a score that only the reader's own fixes come before. The
// numbers that the reader's confusions give go just ahead of the best number, of them or of
// `known`.
fn numbers_and_decades(
  spelling: Spelling,
  known: [Suggestion],
  lexicon: Lexicon,
  lessons: Lessons,
) -> List<Suggestion> {
  claim every each in result { each.key is none and each.times_chosen == 0 }

  readings = readings_of(spelling.key, lessons.habits).sorted_by(each => {
    entry = lexicon.look_up(each.text, lessons)
    (each.rank(), entry.map(it => score_of(0, it.count, it.is_listed)) else 0, each.text[..])
  })

  known_numbers = known.filter(each => each.key is some(key) and is_number_or_decade(key))
  best =
    (readings.map(each => each.cost) + known_numbers.map(each => each.score)).min() else return []
  (stem, possessive) = written.split_possessive(spelling.text)
  ending = stem.last_bytes(1)
  var found = List<Suggestion>()
  for at, reading in readings {
    if is_decade(reading.text) and ending is "s" | "S" {
      text = "{reading.text.replace("s", ending)}{possessive}"
      found.push(Suggestion { text, score: Int.min_value() + at })
    } else if reading.is_taught() {
      found.push(Suggestion {
        text: "{reading.text}{possessive}",
        score: best - readings.size + at,
      })
    }
  }

  found
}
