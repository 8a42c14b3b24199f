// The notebook's file, as the run on one text uses it.
import file_details
import io
import ./disk { read_if_there }
import ./lessons { Notes }
import ./locks { lock_beside }
import ./notebook { Notebook }
import ./original { Original }

pub type NotebookFile {
  original: Original,
  pub readonly path: Path,
  text_digest: Text,
  // It has the other texts as they were last read, so that they aren't lost if the file is deleted.
  latest: Frozen<Notebook>,
}

// The notebook or its lock would be this other file.
pub data Clash { path: Path }

Clash is Shown {
  fn text(self) -> LogLine { "that would write to {@path}, which this run already uses" }
}

// Reads the notebook, and changes nothing. `run_files` are all the other files that this run uses.
pub fn NotebookFile.new(
  original: Original,
  named: Path,
  text_digest: Str,
  run_files: [Path],
) -> NotebookFile {
  // Every symbolic link to a notebook has to lead to the same lock.
  path = file_details.resolve_link(named)
  for other in run_files {
    if are_one_file(path, other) or are_one_file(lock_beside(path), other) {
      fail Clash { path: other }
    }
  }

  NotebookFile { original, path, text_digest, latest: Frozen.of(load(path) else Notebook()) }
}

// Returns whether both lead to the same file, or will once it's made.
fn are_one_file(one: Path, other: Path) -> Bool {
  if io.stat(one) is not none or io.stat(other) is not none { return io.is_same_file(one, other) }

  (first, second) = (file_details.resolve_link(one), file_details.resolve_link(other))
  io.is_within(first, second) and io.is_within(second, first)
}

// Creates the file if it's missing, and locks it against a run that comes by a hard link, and so
// misses the lock beside it. A file that can't be written can't be locked, and needn't be.
pub fn NotebookFile.hold(self) -> io.Lock? {
  if io.stat(@path) is none { @original.save_other(@path, @latest.encode()) }
  @original.lock_other(@path) catch io.Error { reason: :denied, .. } { none }
}

pub fn NotebookFile.others(self) -> List<Notes> { @latest.others(@text_digest) }

// Makes these this text's notes. The file is read first, so that nothing else in it is saved over.
pub fn NotebookFile.update(edit self, notes: Notes) {
  claim before io.save(path, contents, _) {
    path == old @path and last Notebook.encode returned text and contents == text.bytes
  }

  claim before Notebook.encode(saved) { saved.notes_of(old @text_digest) == notes }

  // No other text's notes are lost, changed or made up.
  claim before Notebook.encode(saved) {
    last load returned loaded and every other: Text {
      other == old @text_digest
        or saved.texts.get(other) == (loaded else old @latest.value).texts.get(other)
    }
  }

  claim if succeeds {
    io.save returned _ or (last load returned loaded and loaded?.notes_of(@text_digest) == notes)
  }

  found = load(@path)
  is_current = found?.notes_of(@text_digest) == notes
  if take found is some(current) { @latest = Frozen.of(current) }
  if is_current { return }

  @latest.edit_value(current => current.put(@text_digest, notes))
  @original.save_other(@path, @latest.encode())
}

// Returns none if it's missing.
fn load(path: Path) -> Notebook? {
  // Reading a pipe or a device may never end.
  if (try io.stat(path)).kind is not :file { fail notebook.Problem.other_file }
  notebook.decode(try read_if_there(path))
}
