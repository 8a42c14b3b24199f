// The notebook's file, as the run on one text uses it.
import ./job { read_if_there, refuse_unless_file }
import ./lessons { Notes }
import ./notebook { Notebook }
import ./original { Original }

pub type NotebookFile {
  original: Original,
  path: Path,
  text_digest: Text,
  // What the file held when it was last read, so that nothing is lost if it's deleted.
  last_read: Frozen<Notebook>,
}

pub data Refusal { reason: LogLine }

pub fn NotebookFile.new(original: Original, path: Path, text_digest: Str) -> NotebookFile {
  found = load(path) catch e { fail Refusal { reason: "{e}" } }
  NotebookFile { original, path, text_digest, last_read: Frozen.of(found else Notebook()) }
}

pub fn NotebookFile.others(self) -> List<Notes> { @last_read.others(@text_digest) }

// Makes these this text's notes. The file is read first, so that nothing else in it is saved over.
pub fn NotebookFile.update(edit self, notes: Notes) {
  found = load(@path)
  if found is some(current) { @last_read = Frozen.of(current) }

  var updated = copy @last_read.value
  updated.put(@text_digest, notes)
  if found != updated { @original.save_other(@path, updated.encode()) }
}

// Returns none if it's missing.
fn load(path: Path) -> Notebook? {
  refuse_unless_file(path)
  notebook.decode(try read_if_there(path))
}
