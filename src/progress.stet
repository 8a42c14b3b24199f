// What's saved of a job so that it can be resumed. Words are saved by their byte offsets, which
// don't depend on how a version of this program counts words.
import codec
import json { Json }
import sha256
import ./lessons { Correction, Decision }
import ./scan { Scan }

type Offsets = List<Size> where it.size > 0

// A decision with no `fix` keeps the word. `word` is as it was scanned.
data SavedDecision { word: Text, at: Offsets, fix: Correction? }

data SavedProgress {
  text_digest: Text,
  copy_digest: Text?,
  cursor: Size,
  decisions: List<SavedDecision>,
}

SavedProgress is Json { is_saved = true }

// `copy_digest` is that of the corrected copy that was last saved.
pub data Progress { decisions: List<Decision>, cursor: Size, copy_digest: Text? }

pub spec fn Progress.fits(self, scan: Scan) -> Bool {
  @cursor < scan.words.size and every decision in @decisions { decision.fits(scan) }
}

pub table Problem | message: LogLine {
  damaged         | "it's damaged, or from another version"
  other_text      | "it's for another text, or this one has been changed"
}

pub fn digest(bytes: [u8]) -> Text { codec.hex(sha256.sha256(bytes)) }

// Whether these bytes are a record of this progress through this text.
pub spec fn is_record_of(bytes: [u8], progress: Progress, scan: Scan, text_digest: Str) -> Bool {
  any saved: SavedProgress {
    json.spells(bytes, saved) and describes(saved, progress, scan, text_digest)
  }
}

spec fn describes(saved: SavedProgress, progress: Progress, scan: Scan, text_digest: Str) -> Bool {
  saved.text_digest == text_digest
    and saved.copy_digest == progress.copy_digest
    and starts_at(scan, progress.cursor, saved.cursor)
    and saved.decisions.size == progress.decisions.size
    and every at, each in saved.decisions { stands_for(each, progress.decisions[at], scan) }
}

spec fn stands_for(saved: SavedDecision, decision: Decision, scan: Scan) -> Bool {
  match decision {
    :keep(word) => saved.fix is none and are_saved_in(saved, [word], scan)
    :fix(words, text) => saved.fix == text and are_saved_in(saved, words, scan)
  }
}

spec fn are_saved_in(saved: SavedDecision, words: [Size], scan: Scan) -> Bool {
  saved.at.size == words.size and every at, word in words {
    starts_at(scan, word, saved.at[at])
      and scan.spellings[scan.words[word].spelling].text == saved.word
  }
}

spec fn starts_at(scan: Scan, word: Int, offset: Int) -> Bool {
  0 <= word < scan.words.size and scan.words[word].head.start == offset
}

pub fn Progress.encode(self, scan: Scan, text_digest: Str) -> Text {
  proved require @fits(scan)
  claim is_record_of(result, self, scan, text_digest)

  decisions = @decisions.map(decision => saved_form(decision, scan))
  cursor = scan.words[@cursor].head.start
  saved = SavedProgress { text_digest, copy_digest: @copy_digest, cursor, decisions }
  json.encode(saved)
}

fn saved_form(decision: Decision, scan: Scan) -> SavedDecision {
  claim if decision.fits(scan) { stands_for(result, decision, scan) }

  word: Text = scan.text_of(decision.word())
  match decision {
    :keep(index) => SavedDecision { word, at: [scan.words[index].head.start], fix: none }
    :fix(words, fix) => SavedDecision {
      word,
      at: words.map(index => scan.words[index].head.start),
      fix,
    }
  }
}

pub fn decode(bytes: [u8], scan: Scan, text_digest: Str) -> Progress {
  claim if succeeds { result.fits(scan) }

  // A record is never refused, and gives back every decision, in order, and the reader's place.
  claim every progress: Progress {
    if is_record_of(bytes, progress, scan, text_digest) { succeeds and result == progress }
  }

  saved = json.decode_saved<SavedProgress>(bytes) catch _ { fail Problem.damaged }
  restored(saved, scan, text_digest)
}

fn restored(saved: SavedProgress, scan: Scan, text_digest: Str) -> Progress {
  claim if succeeds { result.fits(scan) }
  claim every progress: Progress {
    if describes(saved, progress, scan, text_digest) { succeeds and result == progress }
  }

  if saved.text_digest != text_digest { fail Problem.other_text }

  decisions = saved.decisions.map(each => decision_from(each, scan))
  Progress { decisions, cursor: word_at(scan, saved.cursor), copy_digest: saved.copy_digest }
}

fn decision_from(saved: SavedDecision, scan: Scan) -> Decision {
  claim if succeeds { result.fits(scan) }
  claim every decision: Decision {
    if stands_for(saved, decision, scan) { succeeds and result == decision }
  }

  words = saved.at.map(offset => word_at(scan, offset))
  if words.any(word => scan.text_of(word) != saved.word) { fail Problem.damaged }
  if saved.fix is some(text) { :fix(words, text) } else { :keep(words[0]) }
}

fn word_at(scan: Scan, offset: Size) -> Size {
  claim if succeeds { starts_at(scan, result, offset) }
  claim every word in 0..scan.words.size {
    if starts_at(scan, word, offset) { succeeds and result == word }
  }

  index = scan.words.partition_point(word => word.head.start < offset)
  if scan.words.get(index)?.head.start != offset { fail Problem.damaged }
  index
}

pub proof fn progress_reads_back(progress: Progress, scan: Scan, text_digest: Str) {
  require progress.fits(scan)

  claim decode(progress.encode(scan, text_digest), scan, text_digest) == progress
}
