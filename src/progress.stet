// What's saved of a job so that it can be resumed. Words are saved by their byte offsets, which
// don't depend on how a version of this program counts words.
import codec
import json { Json }
import sha256
import ./lessons { Correction, Decision }
import ./scan { Scan }

type Offsets = List<Size> where it.size > 0

// A decision with no `fix` keeps the word. `word` is as it was scanned.
data SavedDecision { word: Text, at: Offsets, fix: Correction? }

data SavedProgress {
  text_digest: Text,
  copy_digest: Text?,
  cursor: Size,
  decisions: List<SavedDecision>,
}

SavedProgress is Json { is_saved = true }

// `copy_digest` is that of the corrected copy that was last saved.
pub data Progress { decisions: List<Decision>, cursor: Size, copy_digest: Text? }

pub spec fn Progress.fits(self, scan: Scan) -> Bool {
  @cursor < scan.words.size and every decision in @decisions { decision.fits(scan) }
}

pub table Problem | message: LogLine {
  damaged         | "it's damaged, or from another version"
  other_text      | "it's for another text, or this one has been changed"
}

pub fn digest(bytes: [u8]) -> Text { codec.hex(sha256.sha256(bytes)) }

pub fn Progress.encode(self, scan: Scan, text_digest: Str) -> Text {
  decisions = @decisions.map(decision => {
    word: Text = scan.text_of(decision.word())
    match decision {
      :keep(index) => SavedDecision { word, at: [scan.words[index].head.start], fix: none }
      :fix(words, fix) => SavedDecision {
        word,
        at: words.map(index => scan.words[index].head.start),
        fix,
      }
    }
  })

  cursor = scan.words[@cursor].head.start
  json.encode(SavedProgress { text_digest, copy_digest: @copy_digest, cursor, decisions })
}

pub fn decode(bytes: [u8], scan: Scan, text_digest: Str) -> Progress {
  claim if succeeds { result.fits(scan) }

  saved = json.decode_saved<SavedProgress>(bytes) catch _ { fail Problem.damaged }
  if saved.text_digest != text_digest { fail Problem.other_text }

  var decisions = List<Decision>()
  for decision in saved.decisions {
    words = decision.at.map(offset => word_at(scan, offset))
    if words.any(word => scan.text_of(word) != decision.word) { fail Problem.damaged }
    decisions.push(if decision.fix is some(text) { :fix(words, text) } else { :keep(words[0]) })
  }

  Progress { decisions, cursor: word_at(scan, saved.cursor), copy_digest: saved.copy_digest }
}

fn word_at(scan: Scan, offset: Size) -> Size {
  index = scan.words.partition_point(word => word.head.start < offset)
  if scan.words.get(index)?.head.start != offset { fail Problem.damaged }
  index
}
