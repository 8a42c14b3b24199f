// Offers again what the reader has chosen for a word before.
import ./choices { Choices, remembers, remembers_no_other }
import ./dress { offered_as }
import ./lessons { Lessons }
import ./lexicon { Lexicon }
import ./ranking { Suggestion }
import ./scan { Spelling }
import ./written

// Returns what the reader has chosen for this word, in this text and in others.
pub fn chosen_before(spelling: Spelling, lexicon: Lexicon, lessons: Lessons) -> List<Suggestion> {
  claim every each in result { each.key is none }
  claim every text: Text {
    if remembers_no_other(lessons.here.choices, spelling, text) {
      every each in result { each.times_chosen == 0 or each.text == text }
    }
  }

  claim every text: Text {
    if remembers(lessons.here.choices, spelling, text) {
      any each in result { each.text == text and each.times_chosen > 0 }
    }
  }

  brought = repairs_and_rewordings(lessons.elsewhere.choices, spelling, lexicon, lessons)
    .map(each => Suggestion { ..each, times_chosen: 0, times_brought: each.times_chosen })
  own = repairs_and_rewordings(lessons.here.choices, spelling, lexicon, lessons)
    .map(each => Suggestion {
      ..each,
      times_brought: brought.first_where(other => other.text == each.text)?.times_brought else 0,
    })

  own + brought
}

// Returns what one record has for this word. Each `times_chosen` is that record's count.
fn repairs_and_rewordings(
  made: Choices,
  spelling: Spelling,
  lexicon: Lexicon,
  lessons: Lessons,
) -> List<Suggestion> {
  claim every each in result { each.key is none }
  claim every text: Text {
    if remembers_no_other(made, spelling, text) {
      every each in result { each.text == text }
    }
  }

  claim every text: Text {
    if remembers(made, spelling, text) {
      any each in result { each.text == text and each.times_chosen > 0 }
    }
  }

  repairs = stem_repairs(made, spelling, lexicon, lessons)
    .map((text, times_chosen) => Suggestion { text, times_chosen, score: 0 })
  rewordings = made.rewordings.get(spelling.text) else return repairs
  repairs + rewordings.map((text, times_chosen) => Suggestion { text, times_chosen, score: 0 })
}

// Returns what the word's stem was changed to, with this spelling's possessive, and how often.
// Where it was scanned with the same capitals, the reader's own are kept, and the same fix in other
// capitals counts toward them.
fn stem_repairs(
  made: Choices,
  spelling: Spelling,
  lexicon: Lexicon,
  lessons: Lessons,
) -> Map<Text, Size> {
  spec seen = written.stem_of(spelling.text)
  spec ending = written.possessive_of(spelling.text)
  claim every text, _ in result {
    made.repairs.get(spelling.key) is some(repairs) and any repair, _ in repairs {
      repair.seen != seen
        or not written.can_take(repair.meant, ending)
        or repair.meant + ending == text
    }
  }

  claim if made.repairs.get(spelling.key) is some(repairs) {
    every repair, times in repairs {
      if repair.seen == seen
          and not repair.meant.is_empty()
          and written.can_take(repair.meant, ending) {
        any text, total in result { text == repair.meant + ending and total >= times }
      }
    }
  }

  key = spelling.key
  (stem, possessive) = written.split_possessive(spelling.text)
  var totals = Map<Text, Size>()
  repairs = made.repairs.get(key) else return totals
  typed =
    typed_for(lessons.here.choices, stem, key) + typed_for(lessons.elsewhere.choices, stem, key)
  for repair, times in repairs {
    invariant every done, done_times in repairs {
      if not _rest.has(done)
          and done.seen == stem
          and not done.meant.is_empty()
          and written.can_take(done.meant, possessive) {
        any text: Text {
          text == done.meant + possessive
            and totals.get(text) is some(total)
            and total >= done_times
        }
      }
    }

    if repair.meant.is_empty() { continue }

    alike = typed.first_where(each => written.fold(each) == written.fold(repair.meant))
    text = if repair.seen == stem {
      written.with_possessive(repair.meant, possessive)
    } else if alike is some(word) {
      written.with_possessive(word, possessive)
    } else {
      offered_as(repair.meant, spelling, lexicon, lessons)
    }

    totals.get_or_insert(text, 0) += times
  }

  totals
}

// Returns what was typed for exactly this stem, the commonest first.
fn typed_for(made: Choices, stem: Str, key: Str) -> List<Text> {
  repairs = made.repairs.get(key) else return []
  typed = repairs.entry_list().filter(each => each.key.seen == stem)
  typed.sorted_by(each => -each.value).map(each => each.key.meant)
}
