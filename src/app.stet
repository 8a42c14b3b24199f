// The state of the interface, and what the reader can do to it. Nothing here knows about the
// screen or about files.
import ./scan { Scan }

// The event loop copies this at every key, so whatever grows with the text is Frozen.
pub type App {
  pub readonly title: Text,
  pub readonly scan: Frozen<Scan>,
  // The index of the highlighted word.
  pub readonly cursor: Size = 0,
}

// The text has to have a word in it, for the cursor to be on.
pub fn App.new(title: Str, take scan: Scan) -> App {
  require not scan.words.is_empty()

  App { title, scan: Frozen.of(scan) }
}

// Moves to the word with this index, and stops at either end of the text.
pub fn App.go_to(edit self, word: Int) { @cursor = word.clamp(0, @scan.words.size - 1) }
