// The command line, and the files that it names. Nothing here changes a file.
import cli
import io
import ./failure { Failure, notebook_failure }
import ./job { Job }
import ./locks { lock_beside }
import ./notebook_file { NotebookFile }
import ./original { Original }
import ./progress
import ./scan { Scan }
import ./suspects { Suspects }

// Proofreads the scanned text in FILE. With no FILE, it opens a sample.
//
// A suspect is a word that passes for right, such as "be" for "he". It's flagged
// wherever it was scanned, until you fix that place or keep the word. The lists
// of suspects only last for the run.
//
// Texts that are opened with the same notebook share their keeps and fixes.
// A missing notebook is created. There are two limits:
// - A chapter that's scanned again is a new text.
// - A wrong keep can only be undone in the text where you made it.
pub data Options {
  file: cli.File?,
  out: cli.File?,            // save the corrected copy here, and not beside FILE
  words: List<cli.File>,     // trust the words in this file too
  suspects: List<cli.File>,  // flag the words in this file as suspects
  notebook: cli.File?,       // share keeps and fixes with other texts in this notebook
}

pub Options is cli.Cli {
  file as "FILE",
  out as "-o --out COPY",
  words as "-w --words LIST",
  suspects as "--suspects LIST",
  notebook as "--notebook FILE"
}

pub const sample: [u8] = embed "../texts/sample.txt"

// What a run starts from, apart from the progress and the notebook.
pub data Inputs {
  title: Text,
  original: Original,
  text: List<u8>,
  copy_path: Path,
  word_lists: List<List<u8>>,
  suspects: Suspects,
}

pub fn read_inputs(options: Options) -> Inputs {
  word_lists = options.words.map(list => read_word_list(list))
  suspects = Suspects(options.suspects.map(list => read_word_list(list)))
  (original, out) = (Original(options.file?.path()), copy_path(options))
  title: Text = options.file?.text() else "sample"
  text = if options.file is some(file) { read_scan(file, original, out) } else { copy sample }
  Inputs { title, original, text, copy_path: out, word_lists, suspects }
}

fn read_scan(file: cli.File, original: Original, out: Path) -> List<u8> {
  text = io.read(file.path())
  original.spare(out)

  // Earlier versions opened such a text, and what was decided there mustn't be lost.
  if is_utf16(text) and not Job.new(original, text, out).can_resume(Scan.new(text)) {
    fail utf16_failure(file.text())
  }

  text
}

fn read_word_list(list: cli.File) -> List<u8> {
  contents = io.read(list.path())
  if is_utf16(contents) { fail utf16_failure(list.text()) }
  contents
}

// The copy of town.txt is town.corrected.txt. Any other extension is kept, so that page.1 and
// page.2 get different copies.
fn copy_path(options: Options) -> Path {
  if options.out is some(out) { return out.path() }
  file = options.file else return "sample.corrected.txt"
  if file.text().ends_with(".txt")
      and file.setting().with_extension("corrected.txt") is some(name) {
    return "{name}"
  }

  "{file.path()}.corrected.txt"
}

fn is_utf16(contents: [u8]) -> Bool { contents is [0xff, 0xfe, ..] | [0xfe, 0xff, ..] }

fn utf16_failure(name: Str) -> Failure {
  Failure { message: "{name} is in UTF-16, so save it as UTF-8" }
}

// Returns none if no notebook was named.
pub fn read_notebook(options: Options, inputs: Inputs) -> NotebookFile? {
  file = try options.notebook
  source = inputs.original.path else fail notebook_failure("it needs a text, and not the sample")
  if is_notebook_repeated() { fail notebook_failure("--notebook was given twice") }

  out = inputs.copy_path
  run_files = (options.words + options.suspects).map(list => list.path())
    + [source, out, job.progress_beside(out), lock_beside(out)]
  NotebookFile(inputs.original, file.path(), progress.digest(inputs.text), run_files) catch e {
    fail notebook_failure("{e}")
  }
}

// cli can only refuse repeats of every option or of none, and a second --out is allowed.
fn is_notebook_repeated() -> Bool {
  args = Env.args()
  end = args.find_where(arg => arg == "--") else args.size
  args[..end].count(arg => arg == "--notebook" or arg.starts_with("--notebook=")) > 1
}
