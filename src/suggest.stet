// Gathers a word's suggestions: the words that the search finds, the reader's earlier choices and
// the numbers.
import ./choices { remembers, remembers_no_other }
import ./dress { offered_as, punctuated_like }
import ./habits { Habit, is_untaught }
import ./lessons { Correction, Lessons }
import ./lexicon { Lexicon }
import ./numbers { numbers_and_decades }
import ./ranking { Suggestion, best_of, max_suggestions, puts_first }
import ./recall { chosen_before }
import ./scan { Spelling }
import ./scores { best_untaught_score, is_not_favored }
import ./search { is_repair, scored_candidates, worthy_entry }
import ./written

// Returns the best suggestions, the best first. The reader's own fixes of this word come before
// anything else, and those in this text before those in others.
pub fn suggestions_for(spelling: Spelling, lexicon: Lexicon, lessons: Lessons) -> List<Suggestion> {
  claim every text: Correction {
    if remembers(lessons.here.choices, spelling, text) and text != spelling.text {
      puts_first(result, text)
    }
  }

  claim every text: Correction {
    if remembers_no_other(lessons.here.choices, spelling, text) {
      every each in result { each.times_chosen == 0 or each.text == text }
    }
  }

  claim every at, each in result {
    every earlier in 0..at { result[earlier].text != each.text }
  }

  // A word that a confusion with three fixes would repair comes before every word that no fix
  // speaks for, however common that is.
  claim every habit in lessons.habits {
    every key: Text {
      if habit.times_fixed >= 3
          and is_repair(habit, spelling.key, key)
          and worthy_entry(key, spelling.key, lexicon, lessons) returns some(entry)
          and offered_as(entry.usual, spelling, lexicon, lessons) returns text
          and text != spelling.text {
        lifts(result, text, spelling.key, lessons.habits)
      }
    }
  }

  known = known_words(spelling, lexicon, lessons)
  found = known
    + known.flat_map(each => other_spellings(each, spelling, lexicon))
    + chosen_before(spelling, lexicon, lessons)
    + numbers_and_decades(spelling, known, lexicon, lessons)
  best = best_of(found, spelling.text)

  // These steps are what keep the last claim's proof quick.
  prove every each in found {
    if each.key is some(key) {
      each.times_chosen == 0
        and each.times_brought == 0
        and each.standing is :by_score
        and is_not_favored(key, each.score, spelling.key, lessons.habits)
    }
  }

  prove every due in found {
    if due.text != spelling.text and due.score < best_untaught_score() {
      lifts(best, due.text, spelling.key, lessons.habits)
    }
  }

  best
}

// Whether this text is in the list, unless that's full, and before each word that no fix speaks
// for.
spec fn lifts(list: [Suggestion], text: [u8], scanned: Str, known: [Habit]) -> Bool {
  opaque
  (list.size == max_suggestions or any each in list { each.text == text })
    and every at, other in list {
      if other.key is some(key) and is_untaught(known, scanned, key) {
        any earlier in 0..at { list[earlier].text == text }
      }
    }
}

fn known_words(spelling: Spelling, lexicon: Lexicon, lessons: Lessons) -> List<Suggestion> {
  claim every each in result {
    each.times_chosen == 0
      and each.times_brought == 0
      and each.standing is :by_score
      and each.key is some(key)
      and is_not_favored(key, each.score, spelling.key, lessons.habits)
  }

  claim every habit in lessons.habits {
    every key: Text {
      if habit.times_fixed >= 3
          and is_repair(habit, spelling.key, key)
          and worthy_entry(key, spelling.key, lexicon, lessons) returns some(entry)
          and offered_as(entry.usual, spelling, lexicon, lessons) returns text {
        any each in result { each.text == text and each.score < best_untaught_score() }
      }
    }
  }

  scored_candidates(spelling.key, lexicon, lessons).map(each => Suggestion {
    text: offered_as(each.usual, spelling, lexicon, lessons),
    score: each.score,
    key: each.key,
  })
}

// A name that's listed in several capitals is offered in the others too, just behind the first.
fn other_spellings(first: Suggestion, spelling: Spelling, lexicon: Lexicon) -> List<Suggestion> {
  claim every each in result {
    each.key == first.key
      and each.score >= first.score
      and each.times_chosen == first.times_chosen
      and each.times_brought == first.times_brought
      and each.standing == first.standing
  }

  names = lexicon.name_spellings(first.key else return []) else return []
  if written.is_capitals(written.stem_of(first.text)) { return [] }

  List.filled_by(names.size, at => Suggestion {
    ..first,
    text: punctuated_like(spelling, names[at]),
    score: first.score + 1 + at,
  })
}
