// The state of the interface, and what the reader can do to it. Nothing here knows about the
// screen or about files.
import ./lessons { Correction, Decision, Words, are_alike }
import ./ranking { Suggestion }
import ./review { Direction, Review }

pub data SaveRequest { overwrites: Bool = false, then_quits: Bool = false }

// `saving` and `finished` are requests to state.stet, which has the files.
pub type Mode =
  | reading
  | editing
  | showing_help
  | confirming_quit
  | confirming_overwrite(SaveRequest)
  | saving(SaveRequest)
  | finished

// The last fix could be made in these other places too.
pub data Offer { words: Frozen<Words>, text: Correction }

// The event loop copies this at every key, so whatever grows with the text is Frozen.
pub type App {
  pub readonly title: Text,
  pub readonly copy_name: Text,
  pub readonly review: Frozen<Review>,
  // The index of the highlighted word.
  pub readonly cursor: Size,
  // These are for the highlighted word.
  pub readonly suggestions: List<Suggestion>,
  // It lasts until the next decision or undo.
  pub readonly offer: Offer? = none,
  pub mode: Mode = :reading,
  // The hand correction that's being typed.
  pub draft: Text = "",
  // Goes up at each decision and undo, so that state.stet can tell when to save the progress.
  pub readonly revision: Size = 0,
  // Why the progress can't be saved, for as long as it can't.
  pub warning: Text? = none,
  // The same for the notebook.
  pub notebook_warning: Text? = none,
  // Whether the fixes have changed since the copy was saved.
  pub has_unsaved_fixes: Bool = false,
  // What the last key did. The next one clears it.
  pub notice: Text = "",
  // What the notebook has brought. The first key clears it.
  pub notebook_summary: Text? = none,
}
  claim @cursor < @review.scan.words.size
  claim if @offer is some(offer) { are_alike(offer.words.value, @review.scan.value) }

  // The suggestions never lag behind a decision, an undo or a move.
  claim @suggestions == @review.suggestions_at(@cursor)

  // Only these change the text or the decisions, and `revision` shows every change.
  claim every method except [
    accept,
    accept_best,
    keep,
    finish_editing,
    fix,
    accept_offer,
    undo,
    decide,
  ] { identical(@review, old @review) }
  claim every method {
    @revision > old @revision or (@revision == old @revision and identical(@review, old @review))
  }

// Starts at the first doubtful word. The text has to have a word in it, for the cursor to be on.
pub fn App.new(title: Str, copy_name: Str, take review: Review) -> App {
  require not review.scan.words.is_empty()

  cursor = review.find_flagged(-1, :forward) else 0
  suggestions = review.suggestions_at(cursor)
  notice = if review.scan.bytes.utf8() is none {
    "Some of this isn't UTF-8, and is kept as it is."
  } else {
    ""
  }

  App { title, copy_name, review: Frozen.of(review), cursor, suggestions, notice }
}

// Moves to the word with this index, and stops at either end of the text.
pub fn App.go_to(edit self, word: Int) {
  @cursor = word.clamp(0, @review.scan.words.size - 1)
  @suggestions = @review.suggestions_at(@cursor)
}

pub fn App.jump(edit self, direction: Direction, only_likely_errors: Bool = false) {
  (word, notice) = next_stop(@review.value, @cursor, direction, only_likely_errors)
  @notice = notice
  @go_to(word)
}

// Returns the word that a jump ends on, and what to tell the reader about it.
fn next_stop(
  review: Review,
  from: Size,
  direction: Direction,
  only_likely_errors: Bool = false,
) -> (Size, Text) {
  found = review.find_flagged(from, direction, only_likely_errors)
  notice: Text = match (found, direction) {
    (none, _) if only_likely_errors => "No likely errors are left."
    (none, _) => "No doubtful words are left."
    (some(word), :forward) if word <= from => "Went round to the start."
    (some(word), :backward) if word >= from => "Went round to the end."
    else => ""
  }

  (found else from, notice)
}

// Accepts the suggestion at this position, if there is one.
pub fn App.accept(edit self, position: Size) {
  claim @review.decisions
    == old @review.decisions
      + if (old @suggestions).get(position) is some(shown) {
        [Decision.fix([old @cursor], shown.text)]
      } else {
        []
      }

  suggestion = @suggestions.get(position) else {
    @notice = "There's no suggestion {position + 1}. Press e to edit."
    return
  }

  @fix(suggestion.text)
}

// This only works on a flagged word, so that one Enter too many can't spoil a good one.
pub fn App.accept_best(edit self) {
  if @review.doubt_at(@cursor) is not none { return @accept(0) }
  @notice = "Not in doubt. Press a digit or e to change it."
}

// Keeps the highlighted word, wherever it appears.
pub fn App.keep(edit self) {
  claim @review.decisions
    == old @review.decisions
      + if (old @review).is_fixed(old @cursor) { [] } else { [Decision.keep(old @cursor)] }

  if @review.is_fixed(@cursor) {
    @notice = "You have already fixed this word."
    return
  }

  @decide(:keep(@cursor), "Kept {@review.scan.text_of(@cursor)}.")
}

pub fn App.start_editing(edit self) { (@mode, @draft) = (:editing, @review.text_of(@cursor)) }

pub fn App.finish_editing(edit self) {
  text = Correction.of(@draft) else {
    @notice = "A correction can't have a tab or a line break in it."
    return
  }

  @mode = :reading
  if text == @review.text_of(@cursor) { @notice = "Nothing was changed." } else { @fix(text) }
}

fn App.fix(edit self, text: Correction) {
  claim @review.decisions == old @review.decisions + [Decision.fix([old @cursor], text)]

  word = @cursor
  scanned: Text = @review.scan.text_of(word)
  notice = if text.is_empty() { "Removed {scanned}." } else { "Fixed {scanned} → {text}." }
  @decide(:fix([word], text), notice)
  if text != scanned and Words.of(@review.flagged_like(word)) is some(words) {
    @offer = Offer { words: Frozen.of(words), text }
  }
}

// Makes the last fix in all the other places, as one decision.
pub fn App.accept_offer(edit self) {
  Offer { words, text } = @offer else {
    @notice = "There's no fix to repeat."
    return
  }

  @decide(:fix(words.value, text), "Fixed {words.value.size.with_commas()} more.")
}

pub fn App.undo(edit self) {
  claim @review.decisions == (old @review.decisions)[..max((old @review.decisions).size - 1, 0)]

  undone = @review.edit_value(review => review.undo()) else {
    @notice = "There's nothing to undo."
    return
  }

  if undone is :fix(_, _) { @has_unsaved_fixes = true }
  (@offer, @revision) = (none, @revision + 1)
  (@cursor, @suggestions) = (undone.word(), @review.suggestions_at(undone.word()))
  @notice = "Undid your decision about {@review.scan.text_of(@cursor)}."
}

pub fn App.ask_to_quit(edit self) {
  @mode = if @has_unsaved_fixes { :confirming_quit } else { :finished }
}

// Records a decision, and goes on to the next doubtful word if this one is settled.
fn App.decide(edit self, decision: Decision, notice: Str) {
  proved require decision.fits(@review.scan.value)
  claim @review.decisions == old @review.decisions + [decision]

  @review.edit_value(review => review.decide(decision))
  if decision is :fix(_, _) { @has_unsaved_fixes = true }
  (@offer, @revision) = (none, @revision + 1)
  (word, remark) = if @review.doubt_at(@cursor) is none {
    next_stop(@review.value, @cursor, :forward)
  } else {
    (@cursor, Text())
  }

  (@cursor, @suggestions, @notice) = (word, @review.suggestions_at(word), "{notice} {remark}")
}
