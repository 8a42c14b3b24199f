// The reader's decisions, and all that follows from them.
//
// Lessons are never updated. They're worked out afresh from the decisions that stand, so a
// decision that was undone or overruled can't leave anything behind.
import ./choices { adds_fix, is_consistent_with, remembers, remembers_no_other }
import ./confusion { Confusion }
import ./habit_index { HabitIndex }
import ./habits { Habit, are_habits_of, habits_of }
import ./pieces { confusions_in }
import ./scan { Scan, Spelling }
import ./sieve { Sieve }
import ./verdicts { Verdicts, keep_key }
import ./vouched { Vouched, vouch_for, vouch_for_all }
import ./written

// What's put in a word's place. It may be several words, or none, but it can't start a new line.
pub type Correction = Text where it.bytes.all(byte => byte >= ' ')

// A word is given by its index in the scan.
pub type Decision = keep(word: Size) | fix(words: Words, text: Correction)

pub type Words = List<Size> where it.size > 0

// Returns the first word that it's about.
pub fn Decision.word(self) -> Size {
  match self {
    :keep(word) => word
    :fix(words, _) => words[0]
  }
}

// Whether its words are in this text, and were all scanned the same. Only such a decision can be
// saved.
pub spec fn Decision.fits(self, scan: Scan) -> Bool {
  match self {
    :keep(word) => word < scan.words.size
    :fix(words, _) => are_alike(words, scan)
  }
}

pub spec fn are_alike(words: [Size], scan: Scan) -> Bool {
  (every word in words { word < scan.words.size })
    and every word in words { scan.text_of(word) == scan.text_of(words[0]) }
}

// In this many places, `word` now reads as `fix`. `break_at` is as in its Spelling, but a notebook
// from an earlier version has none.
pub data NotedFix { word: Text, break_at: Size? = none, fix: Correction, places: Size }
  where break_at is none or word.slice(0, break_at else 0) is not none

// What one text has to teach the others. Its words are as they were scanned.
pub data Notes { keeps: List<Text>, fixes: List<NotedFix> }

// What the notebook's other texts have taught. It can't change during a run.
pub data Brought { verdicts: Frozen<Verdicts>, vouched: Vouched, confusions: Map<Confusion, Size> }

// All that the flags and the suggestions of this text go by.
pub data Lessons {
  // What each fixed word now reads, by its index.
  fixes: Map<Size, Correction> = Map(),
  // This text's verdicts stay apart from the others', since its choices come before theirs.
  here: Verdicts = Verdicts {},
  elsewhere: Frozen<Verdicts> = Frozen.of(Verdicts {}),
  // The rest is for all the texts together.
  vouched: Vouched = Map(),
  vouched_sieve: Sieve = Sieve.of_keys(Vouched()),
  // How many times the fixes have put each of the scanner's mistakes right.
  confusions: Map<Confusion, Size> = Map(),
  // Those confusions, and the built-in look-alikes.
  habits: List<Habit> = habits_of(Map()),
  // The habits that cast doubt.
  telling_habits: HabitIndex = HabitIndex(habits_of(Map())),
  // The habits that cast doubt even where their repair is the rarer word.
  well_worn_habits: HabitIndex = HabitIndex([]),
}

spec fn records_keep(lessons: Lessons, word: Spelling) -> Bool {
  lessons.here.kept.has(keep_key(word))
    and (written.has_capital(word.text) or lessons.here.kept_in_lower_case.has(keep_key(word)))
    and lessons.vouched.has(word.key)
}

pub spec fn honors_keeps(lessons: Lessons, scan: Scan, decisions: [Decision]) -> Bool {
  every decision in decisions {
    if decision is :keep(word) {
      word < scan.words.size
        and scan.words[word].spelling < scan.spellings.size
        and records_keep(lessons, scan.spellings[scan.words[word].spelling])
    }
  }
}

// Returns the text of the latest decision that fixed this word.
pub spec fn last_fix(decisions: [Decision], word: Size) -> Correction? {
  last = decisions.last() else return none
  if last is :fix(words, text) and words.has(word) { return text }
  last_fix(decisions[..decisions.size - 1], word)
}

// Returns what the reader wants in this word's place, or none if it's to stay as it was scanned.
pub spec fn chosen_for(scan: Scan, decisions: [Decision], word: Size) -> Correction? {
  text = try last_fix(decisions, word)
  place = try scan.words.get(word)
  if text == scan.spellings[place.spelling].text { none } else { text }
}

pub spec fn honors_fixes(lessons: Lessons, scan: Scan, decisions: [Decision]) -> Bool {
  every word: Size { lessons.fixes.get(word) == chosen_for(scan, decisions, word) }
}

pub spec fn remembers_fixes(lessons: Lessons, scan: Scan) -> Bool {
  every word, text in lessons.fixes {
    word < scan.words.size
      and (text.is_empty()
        or remembers(lessons.here.choices, scan.spellings[scan.words[word].spelling], text))
  }
}

pub spec fn has_no_other_fix(
  fixes: Map<Size, Correction>,
  scan: Scan,
  seen: Spelling,
  meant: [u8],
) -> Bool {
  every word, text in fixes {
    word < scan.words.size
      and is_consistent_with(scan.spellings[scan.words[word].spelling], text, seen, meant)
  }
}

// Whether a word's record has nothing but the one way that it was fixed, if there's only one.
pub spec fn invents_no_fixes(lessons: Lessons, scan: Scan) -> Bool {
  every seen: Spelling {
    every meant: Text {
      if has_no_other_fix(lessons.fixes, scan, seen, meant) {
        remembers_no_other(lessons.here.choices, seen, meant)
      }
    }
  }
}

pub fn brought_by(others: [Notes]) -> Brought {
  var verdicts = Verdicts {}, vouched = Vouched(), confusions = Map<Confusion, Size>()
  var tally = Map<(Text, Size?, Text), Size>()
  for notes in others {
    for word in notes.keeps { study_keep(Spelling.of(word), edit verdicts, edit vouched) }
    for each in notes.fixes {
      tally.get_or_insert((each.word, each.break_at, each.fix), 0) += each.places
    }
  }

  for (word, break_at, fix), places in tally {
    seen = Spelling { ..Spelling.of(word), break_at }
    study_fix(seen, fix, places, edit verdicts, edit vouched, edit confusions)
  }

  Brought { verdicts: Frozen.of(verdicts), vouched, confusions }
}

pub fn learn(scan: Scan, decisions: [Decision], brought: Brought) -> Lessons {
  claim are_habits_of(result.habits, result.confusions)
  claim invents_no_fixes(result, scan)
  claim remembers_fixes(result, scan)
  claim honors_fixes(result, scan, decisions)
  claim honors_keeps(result, scan, decisions)
  claim if decisions.all(decision => decision is :keep(_)) { result.fixes.is_empty() }

  var lessons = Lessons { elsewhere: brought.verdicts, confusions: copy brought.confusions }
  for done, decision in decisions {
    invariant honors_keeps(lessons, scan, decisions[..done])
    invariant every word: Size { lessons.fixes.get(word) == last_fix(decisions[..done], word) }

    match decision {
      :keep(word) => study_keep(scan.spelling_of(word), edit lessons.here, edit lessons.vouched)
      :fix(words, text) => lessons.fix(words, text)
    }
  }

  // A word that was typed back as it was scanned is no longer fixed.
  lessons.fixes.retain((word, text) => text != scan.text_of(word))

  // The order settles a word's usual form: the keeps here, the other texts, and then the fixes
  // here.
  vouch_for_all(edit lessons.vouched, brought.vouched)
  lessons.study_fixes(scan)
  lessons
}

// Returns whether a keep leaves this spelling beyond doubt. Keeping the surname "Horne" doesn't
// cover "horne", which may well be "home".
pub fn Lessons.keeps_cover(self, spelling: Spelling) -> Bool {
  if written.has_capital(spelling.text) { return @has_kept(spelling) }

  key = keep_key(spelling)
  @here.kept_in_lower_case.has(key) or @elsewhere.kept_in_lower_case.has(key)
}

// Returns whether the reader has kept this word, in any capitals.
pub fn Lessons.has_kept(self, spelling: Spelling) -> Bool {
  key = keep_key(spelling)
  @here.kept.has(key) or @elsewhere.kept.has(key)
}

// Returns whether the word with this key has been fixed in more than its possessive.
pub fn Lessons.is_mistaken(self, key: Str) -> Bool {
  @here.mistaken.has(key) or @elsewhere.mistaken.has(key)
}

// Returns whether a fix gave this very spelling other capitals, and no fix put it in.
pub fn Lessons.rejects_capitals(self, text: Str) -> Bool {
  if @here.recased.is_empty() and @elsewhere.recased.is_empty() { return false }

  [text, written.stem_of(text)].any(form => {
    (@here.recased.has(form) or @elsewhere.recased.has(form))
      and not (@here.put_in.has(form) or @elsewhere.put_in.has(form))
  })
}

fn Lessons.fix(edit self, words: [Size], text: Correction) {
  claim every word: Size {
    @fixes.get(word) == if words.has(word) { some(text) } else { (old @fixes).get(word) }
  }

  for word in words { @fixes[word] = text }
}

fn Lessons.study_fixes(edit self, scan: Scan) {
  claim identical(@fixes, old @fixes) and identical(@here.kept, old @here.kept)
  claim identical(@here.kept_in_lower_case, old @here.kept_in_lower_case)
  claim every key, _ in old @vouched { @vouched.has(key) }
  claim are_habits_of(@habits, @confusions)
  claim remembers_fixes(self, scan)
  claim if (old @here.choices.repairs).is_empty() and (old @here.choices.rewordings).is_empty() {
    invents_no_fixes(self, scan)
  }

  // One fix may have been made in thousands of places, and it only needs studying once.
  var tally = Map<(Size, Text), Int>()
  for word, text in @fixes {
    invariant every _, times in tally { times > 0 }
    invariant every counted, _ in tally {
      any place, fix in @fixes {
        place < scan.words.size and counted == (scan.words[place].spelling, fix)
      }
    }

    invariant every done, fix in @fixes {
      _rest.has(done) or (done < scan.words.size and tally.has((scan.words[done].spelling, fix)))
    }

    tally.increment((scan.words[word].spelling, text))
  }

  for (spelling, text), times in tally {
    invariant if (old @here.choices.repairs).is_empty()
        and (old @here.choices.rewordings).is_empty() {
      invents_no_fixes(self, scan)
    }

    invariant every done, _ in tally {
      _rest.has(done)
        or done.1.is_empty()
        or (done.0 < scan.spellings.size
          and remembers(@here.choices, scan.spellings[done.0], done.1))
    }

    study_fix(scan.spellings[spelling], text, times, edit @here, edit @vouched, edit @confusions)
  }

  @vouched_sieve = Sieve.of_keys(@vouched)
  @habits = habits_of(@confusions)
  @telling_habits = HabitIndex(@habits.filter(habit => habit.casts_doubt()))
  @well_worn_habits = HabitIndex(@habits.filter(habit => habit.is_well_worn()))
}

fn study_keep(word: Spelling, edit verdicts: Verdicts, edit vouched: Vouched) {
  verdicts.add_keep(word)
  vouch_for(edit vouched, word)
}

fn study_fix(
  seen: Spelling,
  meant: Str,
  times: Size,
  edit verdicts: Verdicts,
  edit vouched: Vouched,
  edit confusions: Map<Confusion, Size>,
) {
  claim adds_fix(old verdicts.choices, verdicts.choices, seen, meant, times)
  claim identical(verdicts.kept, old verdicts.kept)
  claim identical(verdicts.kept_in_lower_case, old verdicts.kept_in_lower_case)
  claim every key, _ in old vouched { vouched.has(key) }

  words = Scan.new(copy meant.bytes).spellings
  verdicts.add_fix(seen, meant, words, times)
  for word in words { vouch_for(edit vouched, word) }
  for mistake in confusions_in(seen, meant) { confusions.get_or_insert(mistake, 0) += times }
}
