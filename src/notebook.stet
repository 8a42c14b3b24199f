// The notes of the texts that share what they've been taught, and how those are saved.
import json { Json }
import ./lessons { Notes }
import ./progress { digest }

// A saved notebook has this, the digest of its JSON, a line break and then the JSON. The digest
// shows up damage that would still read as a notebook, such as a wrong letter or count.
const mark = "proofread notebook "

// `texts` has the notes of each text that has any, by the digest of its scanned contents.
pub data Notebook { texts: Map<Text, Notes> }

pub Notebook is Json { is_saved = true }

pub table Problem | message: LogLine {
  other_file      | "it isn't a notebook"
  damaged         | "it's damaged, or from another version"
}

Problem is Shown {
  fn text(self) -> LogLine { @message }
}

pub fn Notebook.new() -> Notebook { Notebook { texts: Map() } }

pub fn Notebook.notes_of(self, text_digest: Str) -> Notes {
  @texts.get(text_digest) else Notes { keeps: [], fixes: [] }
}

// Replaces what it had from this text.
pub fn Notebook.put(edit self, text_digest: Str, notes: Notes) {
  claim @texts.get(text_digest)
    == if notes.keeps.is_empty() and notes.fixes.is_empty() { none } else { some(notes) }
  claim every other: Text {
    other == text_digest or @texts.get(other) == (old @texts).get(other)
  }

  if notes.keeps.is_empty() and notes.fixes.is_empty() {
    @texts.retain((each, _) => each != text_digest)
  } else {
    @texts[text_digest] = notes
  }
}

// Returns the notes of every text but this one.
pub fn Notebook.others(self, text_digest: Str) -> List<Notes> {
  @texts.filter_map((each, notes) => if each == text_digest { none } else { some(notes) })
}

// Returns the opening message.
pub fn summary(others: [Notes]) -> Text {
  keeps = others.sum(notes => notes.keeps.size).with_noun("keep")
  fixes = others.sum(notes => notes.fixes.sum(each => each.places)).with_noun("fix", "fixes")
  "Notebook: {others.size.with_noun("other text")}, {keeps}, {fixes}."
}

pub fn Notebook.encode(self) -> Text {
  body = json.encode(self)
  "{mark}{digest(body)}\n{body}"
}

pub fn decode(bytes: [u8]) -> Notebook {
  rest = bytes.strip_prefix(mark) else fail Problem.other_file
  (body_digest, some(body)) = rest.cut('\n') else fail Problem.damaged
  if body_digest != digest(body).bytes { fail Problem.damaged }
  json.decode_saved<Notebook>(body) catch _ { fail Problem.damaged }
}
