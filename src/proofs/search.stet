// What each stage of the search tells the next about the candidates' scores.
part of search

pub spec fn is_scored_by(habit: Habit, entry: Entry, candidate: Candidate) -> Bool {
  candidate.usual == entry.usual
    and candidate.score <= score_of(habit_cost(habit.times_fixed), entry.count, entry.is_listed)
}

// Whether the word with this key is among the candidates, if one habit explains it and it's worth
// offering.
spec fn has_if_repair(
  candidates: [Candidate],
  key: Str,
  scanned: ScannedWord,
  lexicon: Lexicon,
  lessons: Lessons,
) -> Bool {
  every habit in scanned.habits {
    if habit.explains(scanned.word, key)
        and worthy_entry(key, scanned.word, lexicon, lessons) returns some(entry) {
      any each in candidates { is_scored_by(habit, entry, each) }
    }
  }
}

spec fn are_not_favored(candidates: [Candidate], scanned: ScannedWord) -> Bool {
  every each in candidates {
    is_not_favored(each.key, each.score, scanned.word, scanned.habits)
  }
}
