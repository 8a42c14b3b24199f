// The reader's decisions, and all that follows from them.
//
// Lessons are never updated. They're worked out afresh from the decisions that stand, so a
// decision that was undone or overruled can't leave anything behind.
import unicode
import ./choices { Choices, is_consistent_with, remembers, remembers_no_other }
import ./confusion { Confusion }
import ./habit_index { HabitIndex }
import ./habits { Habit, are_habits_of, habits_of }
import ./pieces { confusions_in }
import ./scan { Scan, Spelling }
import ./sieve { Sieve }
import ./vouched { Vouched, vouch_for, vouch_for_all }
import ./written

// What's put in a word's place. It may be several words, or none, but it can't start a new line.
pub type Correction = Text where it.bytes.all(byte => byte >= ' ')

// A word is given by its index in the scan.
pub type Decision = keep(word: Size) | fix(words: Words, text: Correction)

pub type Words = List<Size> where it.size > 0

// Returns the first word that it's about.
pub fn Decision.word(self) -> Size {
  match self {
    :keep(word) => word
    :fix(words, _) => words[0]
  }
}

// Whether its words are in this text, and were all scanned the same. Only such a decision can be
// saved.
pub spec fn Decision.fits(self, scan: Scan) -> Bool {
  match self {
    :keep(word) => word < scan.words.size
    :fix(words, _) => are_alike(words, scan)
  }
}

pub spec fn are_alike(words: [Size], scan: Scan) -> Bool {
  (every word in words { word < scan.words.size })
    and every word in words { scan.text_of(word) == scan.text_of(words[0]) }
}

// In this many places, `word` now reads as `fix`. `break_at` is as in its Spelling, but a notebook
// from an earlier version has none.
pub data NotedFix { word: Text, break_at: Size? = none, fix: Correction, places: Size }
  where break_at is none or word.slice(0, break_at else 0) is not none

// What one text has to teach the others. Its words are as they were scanned.
pub data Notes { keeps: List<Text>, fixes: List<NotedFix> }

// Only `fixes` and `choices` are this text's alone. The rest take in what other texts have brought.
pub data Lessons {
  // The `approval_of` each word that the reader has kept.
  approved: Set<(Text, Bool)> = Set(),
  // What each fixed word now reads, by its index.
  fixes: Map<Size, Correction> = Map(),
  vouched: Vouched = Map(),
  vouched_sieve: Sieve = Sieve.of_keys(Vouched()),
  // The keys of the words that have been fixed in more than their possessive.
  mistaken: Set<Text> = Set(),
  // The spellings that fixes gave other capitals. The possessive is left off, unless it's all that
  // changed.
  recased: Set<Text> = Set(),
  // The spellings that fixes put into the text, with and without any possessive.
  put_in: Set<Text> = Set(),
  choices: Choices = Choices {},
  brought_choices: Frozen<Choices> = Frozen.of(Choices {}),
  // How many times the fixes have put each of the scanner's mistakes right.
  confusions: Map<Confusion, Size> = Map(),
  // Those confusions, and the built-in look-alikes.
  habits: List<Habit> = habits_of(Map()),
  // The habits that cast doubt.
  telling_habits: HabitIndex = HabitIndex(habits_of(Map())),
  // The habits that cast doubt even where their repair is the rarer word.
  well_worn_habits: HabitIndex = HabitIndex([]),
}

pub spec fn honors_keeps(lessons: Lessons, scan: Scan, decisions: [Decision]) -> Bool {
  every decision in decisions {
    if decision is :keep(word) {
      word < scan.words.size
        and scan.words[word].spelling < scan.spellings.size
        and lessons.approved.has(approval_of(scan.spellings[scan.words[word].spelling]))
        and lessons.vouched.has(scan.spellings[scan.words[word].spelling].key)
    }
  }
}

// Returns the text of the latest decision that fixed this word.
pub spec fn last_fix(decisions: [Decision], word: Size) -> Correction? {
  last = decisions.last() else return none
  if last is :fix(words, text) and words.has(word) { return text }
  last_fix(decisions[..decisions.size - 1], word)
}

// Returns what the reader wants in this word's place, or none if it's to stay as it was scanned.
pub spec fn chosen_for(scan: Scan, decisions: [Decision], word: Size) -> Correction? {
  text = try last_fix(decisions, word)
  place = try scan.words.get(word)
  if text == scan.spellings[place.spelling].text { none } else { text }
}

pub spec fn honors_fixes(lessons: Lessons, scan: Scan, decisions: [Decision]) -> Bool {
  every word: Size { lessons.fixes.get(word) == chosen_for(scan, decisions, word) }
}

pub spec fn remembers_fixes(lessons: Lessons, scan: Scan) -> Bool {
  every word, text in lessons.fixes {
    word < scan.words.size
      and (text.is_empty()
        or remembers(lessons.choices, scan.spellings[scan.words[word].spelling], text))
  }
}

pub spec fn has_no_other_fix(
  fixes: Map<Size, Correction>,
  scan: Scan,
  seen: Spelling,
  meant: [u8],
) -> Bool {
  every word, text in fixes {
    word < scan.words.size
      and is_consistent_with(scan.spellings[scan.words[word].spelling], text, seen, meant)
  }
}

// Whether a word's record has nothing but the one way that it was fixed, if there's only one.
pub spec fn invents_no_fixes(lessons: Lessons, scan: Scan) -> Bool {
  every seen: Spelling {
    every meant: Text {
      if has_no_other_fix(lessons.fixes, scan, seen, meant) {
        remembers_no_other(lessons.choices, seen, meant)
      }
    }
  }
}

// Returns what other texts bring to `learn`. They can't change during a run, so it's done once.
pub fn brought_by(others: [Notes]) -> Lessons {
  var brought = Lessons {}, tally = Map<(Text, Size?, Text), Size>()
  for notes in others {
    for word in notes.keeps { brought.approve(Spelling.of(word)) }
    for each in notes.fixes {
      tally.get_or_insert((each.word, each.break_at, each.fix), 0) += each.places
    }
  }

  for (word, break_at, fix), places in tally {
    brought.study(Spelling { ..Spelling.of(word), break_at }, fix, places)
  }

  brought.brought_choices = Frozen.of(replace(edit brought.choices, Choices {}))
  brought
}

pub fn learn(scan: Scan, decisions: [Decision], brought: Lessons) -> Lessons {
  claim are_habits_of(result.habits, result.confusions)
  claim invents_no_fixes(result, scan)
  claim remembers_fixes(result, scan)
  claim honors_fixes(result, scan, decisions)
  claim honors_keeps(result, scan, decisions)
  claim if decisions.all(decision => decision is :keep(_)) { result.fixes.is_empty() }

  var lessons = Lessons {}
  for done, decision in decisions {
    invariant honors_keeps(lessons, scan, decisions[..done])
    invariant every word: Size { lessons.fixes.get(word) == last_fix(decisions[..done], word) }

    match decision {
      :keep(word) => lessons.approve(scan.spelling_of(word))
      :fix(words, text) => lessons.fix(words, text)
    }
  }

  // A word that was typed back as it was scanned is no longer fixed.
  lessons.fixes.retain((word, text) => text != scan.text_of(word))

  lessons.take_in(brought)
  lessons.study_fixes(scan)
  lessons
}

// Returns the word's key, folded so that "Weiß" and "WEISS" agree, and whether it has a capital.
fn approval_of(spelling: Spelling) -> (Text, Bool) {
  (unicode.fold_full(spelling.key), written.has_capital(spelling.text))
}

// Keeping the surname "Horne" doesn't approve "horne", which may well be "home".
pub fn Lessons.approves(self, spelling: Spelling) -> Bool {
  approval = approval_of(spelling)
  @approved.has(approval) or @approved.has((approval.0, false))
}

// Returns whether the reader has kept this word, in any capitals.
pub fn Lessons.has_kept(self, spelling: Spelling) -> Bool {
  key = approval_of(spelling).0
  @approved.has((key, true)) or @approved.has((key, false))
}

// Returns whether a fix gave this very spelling other capitals, and no fix put it in.
pub fn Lessons.rejects_capitals(self, text: Str) -> Bool {
  [text, written.stem_of(text)].any(form => @recased.has(form) and not @put_in.has(form))
}

fn Lessons.approve(edit self, kept: Spelling) {
  @approved.add(approval_of(kept))
  vouch_for(edit @vouched, kept)
}

fn Lessons.fix(edit self, words: [Size], text: Correction) {
  claim every word: Size {
    @fixes.get(word) == if words.has(word) { some(text) } else { (old @fixes).get(word) }
  }

  for word in words { @fixes[word] = text }
}

// Adds what other texts have taught, as if it had been taught here.
fn Lessons.take_in(edit self, brought: Lessons) {
  claim identical(@fixes, old @fixes) and identical(@choices, old @choices)
  claim every approval in old @approved { @approved.has(approval) }
  claim every key, _ in old @vouched { @vouched.has(key) }

  @approved.add_all(brought.approved)
  vouch_for_all(edit @vouched, brought.vouched)
  @mistaken.add_all(brought.mistaken)
  @recased.add_all(brought.recased)
  @put_in.add_all(brought.put_in)
  @brought_choices = brought.brought_choices
  for mistake, times in brought.confusions { @confusions.get_or_insert(mistake, 0) += times }
}

fn Lessons.study_fixes(edit self, scan: Scan) {
  claim identical(@approved, old @approved) and identical(@fixes, old @fixes)
  claim every key, _ in old @vouched { @vouched.has(key) }
  claim are_habits_of(@habits, @confusions)
  claim remembers_fixes(self, scan)
  claim if (old @choices.repairs).is_empty() and (old @choices.rewordings).is_empty() {
    invents_no_fixes(self, scan)
  }

  // One fix may have been made in thousands of places, and it only needs studying once.
  var tally = Map<(Size, Text), Int>()
  for word, text in @fixes {
    invariant every _, times in tally { times > 0 }
    invariant every counted, _ in tally {
      any place, fix in @fixes {
        place < scan.words.size and counted == (scan.words[place].spelling, fix)
      }
    }

    invariant every done, fix in @fixes {
      _rest.has(done) or (done < scan.words.size and tally.has((scan.words[done].spelling, fix)))
    }

    tally.increment((scan.words[word].spelling, text))
  }

  for (spelling, text), times in tally {
    invariant if (old @choices.repairs).is_empty() and (old @choices.rewordings).is_empty() {
      invents_no_fixes(self, scan)
    }

    invariant every done, _ in tally {
      _rest.has(done)
        or done.1.is_empty()
        or (done.0 < scan.spellings.size and remembers(@choices, scan.spellings[done.0], done.1))
    }

    @study(scan.spellings[spelling], text, times)
  }

  @vouched_sieve = Sieve.of_keys(@vouched)
  @habits = habits_of(@confusions)
  @telling_habits = HabitIndex(@habits.filter(habit => habit.casts_doubt()))
  @well_worn_habits = HabitIndex(@habits.filter(habit => habit.is_well_worn()))
}

fn Lessons.study(edit self, seen: Spelling, meant: Str, times: Size) {
  claim identical(@approved, old @approved) and identical(@fixes, old @fixes)
  claim every key, _ in old @vouched { @vouched.has(key) }
  claim if times > 0 and not meant.is_empty() { remembers(@choices, seen, meant) }
  claim every other: Spelling {
    every text: Text {
      if remembers_no_other(old @choices, other, text)
          and is_consistent_with(seen, meant, other, text) {
        remembers_no_other(@choices, other, text)
      }
    }
  }

  claim every other: Spelling {
    every text: Text {
      if remembers(old @choices, other, text) { remembers(@choices, other, text) }
    }
  }

  for word in Scan.new(copy meant.bytes).spellings {
    vouch_for(edit @vouched, word)
    @study_capitals(seen.text, word.text)
  }

  for mistake in confusions_in(seen, meant) { @confusions.get_or_insert(mistake, 0) += times }

  if written.possessive_of(seen.text).is_empty() or not is_with_s(seen.key, meant) {
    @mistaken.add(seen.key)
  }

  @choices.record(seen, meant, times)
}

// `meant` is one word of the fix.
fn Lessons.study_capitals(edit self, seen: Str, meant: Str) {
  (seen_stem, meant_stem) = (written.stem_of(seen), written.stem_of(meant))
  @put_in.add(meant)
  @put_in.add(meant_stem)
  if written.differ_in_capitals_only(seen_stem, meant_stem) {
    @recased.add(seen_stem)
  } else if written.differ_in_capitals_only(seen, meant) {
    @recased.add(seen)
  }
}

// Returns true for "Pruitts", "Pruitts'" and "Pruitt's", if the key is "pruitt".
fn is_with_s(key: Str, text: Str) -> Bool {
  written.fold(text).strip_prefix(key) is some("s" | "s'" | "'s")
}
