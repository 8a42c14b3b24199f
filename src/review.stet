// A text that's being proofread: the reader's decisions, and which words are still in doubt.
import unicode
import ./choices { remembers }
import ./doubt { Doubt, doubt_about, flag_for }
import ./joins { Join, excused_words, find_joins }
import ./lessons {
  Brought, Correction, Decision, Lessons, NotedFix, Notes, are_alike, brought_by, learn, chosen_for,
  honors_fixes, honors_keeps, invents_no_fixes, has_no_other_fix, remembers_fixes,
}
import ./lexicon { Lexicon }
import ./pieces { Piece, are_apart, edits_of, make_it_read, pieces_of, replaces_part_of }
import ./ranking { Suggestion, puts_first }
import ./scan { Scan }
import ./splice { Edit, splice }
import ./suggest { suggestions_for }
import ./suspects { Suspects }
import ./written { has_capital, key_of }

pub type Direction = forward | backward

pub type Review {
  pub readonly scan: Frozen<Scan>,
  lexicon: Frozen<Lexicon>,
  joins: Frozen<List<Join>>,
  suspects: Frozen<Suspects>,
  brought: Frozen<Brought>,
  // The oldest comes first. The fields below follow from the fields above.
  pub readonly decisions: List<Decision>,
  pub readonly lessons: Lessons,
  // The doubt about each of the scan's spellings.
  doubts: List<Doubt?>,
  // The words that would be flagged, if they weren't pieces of a known word.
  excused: Set<Size>,
}
  claim every decision in @decisions { decision.fits(@scan.value) }

  // Nothing has been learned from anything but the decisions that stand, and the other texts.
  claim identical(@lessons, learn(@scan.value, @decisions, @brought.value))
  claim honors_fixes(@lessons, @scan.value, @decisions)
  claim remembers_fixes(@lessons, @scan.value)
  claim invents_no_fixes(@lessons, @scan.value)
  claim honors_keeps(@lessons, @scan.value, @decisions)
  claim if @decisions.all(decision => decision is :keep(_)) { @lessons.fixes.is_empty() }
  claim @doubts == doubts_after(@scan.value, @lexicon.value, @lessons, @suspects.value)
  claim identical(
    @excused,
    excused_after(@scan.value, @lexicon.value, @joins.value, @lessons, @doubts),
  )
  claim every word in @excused {
    excused_words(@scan.value, @joins.value, @lexicon.value, @lessons).has(word)
  }

pub fn Review.new(
  take scan: Scan,
  word_lists: [List<u8>],
  others: [Notes] = [],
  suspects: Suspects = Suspects([]),
) -> Review {
  lexicon = Lexicon.new(scan, word_lists)
  joins = find_joins(scan)
  brought = brought_by(others)
  review_after(
    Frozen.of(scan),
    Frozen.of(lexicon),
    Frozen.of(joins),
    Frozen.of(suspects),
    Frozen.of(brought),
    [],
  )
}

fn review_after(
  scan: Frozen<Scan>,
  lexicon: Frozen<Lexicon>,
  joins: Frozen<List<Join>>,
  suspects: Frozen<Suspects>,
  brought: Frozen<Brought>,
  take decisions: List<Decision>,
) -> Review {
  proved require every decision in decisions { decision.fits(scan.value) }

  lessons = learn(scan.value, decisions, brought.value)
  doubts = doubts_after(scan.value, lexicon.value, lessons, suspects.value)
  excused = excused_after(scan.value, lexicon.value, joins.value, lessons, doubts)
  Review { scan, lexicon, joins, suspects, brought, decisions, lessons, doubts, excused }
}

fn doubts_after(
  scan: Scan,
  lexicon: Lexicon,
  lessons: Lessons,
  suspects: Suspects,
) -> List<Doubt?> {
  scan.spellings.map(spelling => flag_for(spelling, lexicon, lessons, suspects))
}

fn excused_after(
  scan: Scan,
  lexicon: Lexicon,
  joins: [Join],
  lessons: Lessons,
  doubts: [Doubt?],
) -> Set<Size> {
  claim every word: Size {
    result.has(word)
      == (excused_words(scan, joins, lexicon, lessons).has(word)
        and doubts[scan.words[word].spelling] is not none
        and not lessons.fixes.has(word))
  }

  var excused = excused_words(scan, joins, lexicon, lessons)
  excused.retain(
    word => doubts[scan.words[word].spelling] is not none and not lessons.fixes.has(word)
  )
  excused
}

// Takes these decisions in place of any that were made.
pub fn Review.restore(edit self, take decisions: List<Decision>) {
  proved require every decision in decisions { decision.fits(@scan.value) }
  claim @decisions == old decisions and identical(@scan, old @scan)

  self = review_after(@scan, @lexicon, @joins, @suspects, @brought, decisions)
}

pub fn Review.decide(edit self, take decision: Decision) {
  proved require decision.fits(@scan.value)

  self = review_after(@scan, @lexicon, @joins, @suspects, @brought, @decisions + [decision])
}

// Takes back the last decision and returns it, or returns none if there are none.
pub fn Review.undo(edit self) -> Decision? {
  var decisions = @decisions
  last = try decisions.pop()
  self = review_after(@scan, @lexicon, @joins, @suspects, @brought, decisions)
  last
}

// Undo leaves the review exactly as it was before the decision, so it also has the same flags,
// suggestions, confusions and corrected text.
pub fn undo_reverses_a_decision(review: Review, decision: Decision) -> ProofOnly<Bool> {
  proved require decision.fits(review.scan.value)
  claim result

  var changed = copy review
  changed.decide(decision)
  undone = changed.undo()
  proof_only(undone == decision and identical(changed, review))
}

// After the same decisions, two runs that differ only in their suspects offer the same for every
// word. They flag it alike too, unless it's a suspect in just one of them.
pub fn suspects_change_nothing_else(
  scan: Scan,
  word_lists: [List<u8>],
  others: [Notes],
  decisions: List<Decision>,
  some_suspects: Suspects,
  other_suspects: Suspects,
  word: Size,
) -> ProofOnly<Bool> {
  proved require every decision in decisions { decision.fits(scan) }
  claim result

  var one = Review.new(scan, word_lists, others, some_suspects)
  var other = Review.new(scan, word_lists, others, other_suspects)
  one.restore(decisions)
  other.restore(decisions)

  spelling = scan.spelling_of(word)
  is_listed_alike = some_suspects.has(spelling) == other_suspects.has(spelling)
  is_flagged_alike = one.doubt_at(word) == other.doubt_at(word)
  is_offered_alike = one.suggestions_at(word) == other.suggestions_at(word)

  // Only `doubts` and `excused` follow from the suspects. These steps keep the proof quick.
  prove identical(one.lessons, other.lessons)
    and identical(one.lexicon, other.lexicon)
    and identical(one.joins, other.joins)
  prove is_offered_alike
  prove if is_listed_alike {
    one.doubts[scan.words[word].spelling] == other.doubts[scan.words[word].spelling]
  }

  prove if is_listed_alike { one.excused.has(word) == other.excused.has(word) }
  prove one.is_fixed(word) == other.is_fixed(word)
  prove identical(one.scan.value, scan) and identical(other.scan.value, scan)
  prove if is_listed_alike { is_flagged_alike }
  proof_only(is_offered_alike and if is_listed_alike { is_flagged_alike })
}

// Returns the keeps and the fixes that stand in this text, and nothing that was brought to it.
pub fn Review.notes(self) -> Notes {
  var keeps = List<Text>(), tally = Map<(Size, Correction), Size>()
  for decision in @decisions {
    if decision is :keep(word) { keeps.push(@scan.text_of(word)) }
  }

  for word, fix in @lessons.fixes {
    tally.get_or_insert((@scan.words[word].spelling, fix), 0) += 1
  }

  fixes = tally.map(((index, fix), places) => {
    spelling = @scan.spellings[index]
    NotedFix { word: spelling.text, break_at: spelling.break_at, fix, places }
  })

  Notes { keeps, fixes }
}

pub fn Review.is_fixed(self, word: Size) -> Bool { @lessons.fixes.has(word) }

// Returns the word with this index as it now reads.
pub fn Review.text_of(self, word: Size) -> Str {
  claim result == (chosen_for(@scan.value, @decisions, word) else @scan.text_of(word))

  if @lessons.fixes.get(word) is some(text) { text } else { @scan.text_of(word) }
}

pub fn Review.pieces_of(self, word: Size) -> List<Piece> {
  pieces_of(@scan.value, word, @text_of(word))
}

// Returns why the word with this index is flagged, or none if it isn't.
pub fn Review.doubt_at(self, word: Size) -> Doubt? {
  // Once a word has been kept, it isn't flagged anywhere, in any capitals, with or without a
  // possessive. Only where a name has no capital can it still be taken for a misreading. Being a
  // suspect then only changes the reason that's given.
  claim every decision in @decisions {
    if decision is :keep(kept) and key_of(@scan.text_of(kept)) == key_of(@scan.text_of(word)) {
      result is none
        or (doubt_about(@scan.spelling_of(word), @lexicon.value, @lessons) == :misreading
          and result
            == if @suspects.has(@scan.spelling_of(word)) { Doubt.suspect } else { Doubt.misreading }
          and has_capital(@scan.text_of(kept))
          and not has_capital(@scan.text_of(word)))
    }
  }

  // That goes for capitals that don't match letter for letter too, as in "Weiß" and "WEISS".
  claim every decision in @decisions {
    if decision is :keep(kept)
        and unicode.fold_full(key_of(@scan.text_of(kept)))
          == unicode.fold_full(key_of(@scan.text_of(word)))
        and (has_capital(@scan.text_of(word)) or not has_capital(@scan.text_of(kept))) {
      result is none
    }
  }

  // Unless it's kept, or is a piece of a known word, a suspect is flagged until that place is
  // fixed.
  claim if @suspects.has(@scan.spelling_of(word))
      and chosen_for(@scan.value, @decisions, word) is none
      and not @lessons.has_kept(@scan.spelling_of(word))
      and not excused_words(@scan.value, @joins.value, @lexicon.value, @lessons).has(word) {
    result is some(found) and found == :suspect and found.is_likely_error
  }

  claim if chosen_for(@scan.value, @decisions, word) is not none { result is none }

  // This is what `suspects_change_nothing_else` needs.
  claim result
    == if @is_fixed(word) or @excused.has(word) {
      none
    } else {
      @doubts[@scan.words[word].spelling]
    }

  by_spelling = @doubts[@scan.words[word].spelling]
  if @is_fixed(word) or @excused.has(word) { none } else { by_spelling }
}

// For a word that has been fixed, these are the other things that it may have been.
pub fn Review.suggestions_at(self, word: Size) -> List<Suggestion> {
  // What the reader put in place of the same spelling elsewhere comes before all that the reader
  // hasn't chosen. It's the very first, unless the word has been fixed in another way too.
  claim every other in 0..@scan.words.size {
    if not @is_fixed(word)
        and @scan.text_of(other) == @scan.text_of(word)
        and chosen_for(@scan.value, @decisions, other) is some(text)
        and not text.is_empty() {
      puts_first(result, text)
        and if has_no_other_fix(@lessons.fixes, @scan.value, @scan.spelling_of(word), text) {
          result.first()?.text == text
        }
    }
  }

  // It's the ranked list itself, so that list's claims hold of what the reader sees.
  claim if not @is_fixed(word) {
    result == suggestions_for(@scan.spelling_of(word), @lexicon.value, @lessons)
  }

  spelling = @scan.spelling_of(word)
  found = suggestions_for(spelling, @lexicon.value, @lessons)
  others = found.filter(each => each.text != @text_of(word))

  // These steps keep the first claim's proof quick.
  prove if not @is_fixed(word) { others == found }
  prove every other, text in @lessons.fixes {
    if @scan.spellings[@scan.words[other].spelling].text == spelling.text and not text.is_empty() {
      remembers(@lessons.here.choices, spelling, text) and text != spelling.text
    }
  }

  others
}

// Returns the flagged words that were scanned exactly as this one was.
pub fn Review.flagged_like(self, word: Size) -> List<Size> {
  claim every other in result {
    other < @scan.words.size
      and @scan.text_of(other) == @scan.text_of(word)
      and @doubt_at(other) is not none
  }

  is_alike = @scan.spellings.map(spelling => spelling.text == @scan.text_of(word))
  var alike = List<Size>()
  for other, place in @scan.words {
    if is_alike[place.spelling] and @doubt_at(other) is not none { alike.push(other) }
  }

  alike
}

pub fn Review.flagged_count(self) -> Int {
  var count = 0
  for index, spelling in @scan.spellings {
    if @doubts[index] is not none { count += spelling.count }
  }

  fixed = @lessons.fixes.count((word, _) => @doubts[@scan.words[word].spelling] is not none)
  count - fixed - @excused.size
}

// Returns the nearest flagged word after or before `from`. The search goes round the ends of the
// text, and tries `from` itself last.
pub fn Review.find_flagged(
  self,
  from: Int,
  direction: Direction,
  only_likely_errors: Bool = false,
) -> Size? {
  claim if result is some(word) { word < @scan.words.size and @doubt_at(word) is not none }

  count = @scan.words.size
  for distance in 1..=count {
    word = (if direction is :forward { from + distance } else { from - distance }).floor_mod(count)
    if @doubt_at(word) is some(found) and (found.is_likely_error or not only_likely_errors) {
      return word
    }
  }

  none
}

// Returns the whole text with the reader's fixes in it.
pub fn Review.corrected(self) -> List<u8> {
  claim result == splice(@scan.bytes, @edits())
  claim splice.line_breaks(result) == splice.line_breaks(@scan.bytes)
  claim if @decisions.all(decision => decision is :keep(_)) { result == @scan.bytes }

  splice(@scan.bytes, @edits())
}

// Returns what has to be replaced in the scanned text, in order.
fn Review.edits(self) -> List<Edit> {
  // Nothing is replaced but the words that the reader has fixed.
  claim every change in result {
    any word, place in @scan.words {
      chosen_for(@scan.value, @decisions, word) is not none and replaces_part_of(change, place)
    }
  }

  // Each of those then reads as the reader chose.
  claim every word, place in @scan.words {
    if chosen_for(@scan.value, @decisions, word) is some(text) { make_it_read(result, place, text) }
  }

  claim every i in 1..result.size { result[i - 1].end <= result[i].start }

  var edits = List<Edit>()
  for word, text in @lessons.fixes {
    invariant are_apart(edits)
    invariant every change in edits {
      any index, place in @scan.words {
        @lessons.fixes.has(index) and not _rest.has(index) and replaces_part_of(change, place)
      }
    }

    invariant every index, place in @scan.words {
      if @lessons.fixes.get(index) is some(fix) and not _rest.has(index) {
        make_it_read(edits, place, fix)
      }
    }

    edits.append(edits_of(@scan.value, word, text))
  }

  edits.sort_by(each => each.start)
  edits
}
