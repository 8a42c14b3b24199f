// proofread [FILE] [--out COPY] [--words LIST]... [--suspects LIST]... [--notebook FILE]
//
// Opens a scanned text, or the built-in sample, on the whole terminal.
import cli
import io
import screen_io { ScreenIo }
import terminal
import extra/term_ui as ui
import ./app { App, SaveRequest }
import ./job { Job }
import ./locks { LockError, Locks, lock_beside, with_locks }
import ./notebook
import ./notebook_file { NotebookFile }
import ./original { IsTheOriginal, Original }
import ./progress
import ./review { Review }
import ./scan { Scan }
import ./suspects { Suspects }
import ./view

// Proofreads the scanned text in FILE. With no FILE, it opens a sample.
//
// A suspect is a word that passes for right, such as "be" for "he". It's flagged
// wherever it was scanned, until you fix that place or keep the word. The lists
// of suspects only last for the run.
//
// Texts that are opened with the same notebook share their keeps and fixes.
// A missing notebook is created. There are two limits:
// - A chapter that's scanned again is a new text.
// - A wrong keep can only be undone in the text where you made it.
data Options {
  file: cli.File?,
  out: cli.File?,            // save the corrected copy here, and not beside FILE
  words: List<cli.File>,     // trust the words in this file too
  suspects: List<cli.File>,  // flag the words in this file as suspects
  notebook: cli.File?,       // share keeps and fixes with other texts in this notebook
}

Options is cli.Cli {
  file as "FILE",
  out as "-o --out COPY",
  words as "-w --words LIST",
  suspects as "--suspects LIST",
  notebook as "--notebook FILE"
}

// What a run starts from, apart from the progress and the notebook.
data Inputs {
  title: Text,
  original: Original,
  text: List<u8>,
  copy_path: Path,
  word_lists: List<List<u8>>,
  suspects: Suspects,
}

// Only an Original changes the disk, and every Original spares the file on the command line.
claim never uses files except [
  files.read,
  Original.save_other,
  Original.lock_other,
  Original.remove_other,
]

claim before Original.new(path) {
  any cli.read<Options>(_, _, _, _, _) returned options { identical(path, options.file?.path()) }
}

const sample: [u8] = embed "../texts/sample.txt"

// How long the program has to finish after a signal such as SIGTERM.
const time_to_stop = 5s

const notebook_in_use: LogLine = "another run is using it"

type Failure { message: LogLine }

// `autosaved` is the app's revision when its progress was last saved, or that was last tried.
// `resumes_at` is the word that the next run would start at, if nothing more were saved.
type State { app: App, job: Job, notebook: NotebookFile?, autosaved: Size = 0, resumes_at: Size }

// The copy of town.txt is town.corrected.txt. Any other extension is kept, so that page.1 and
// page.2 get different copies.
fn copy_path(options: Options) -> Path {
  if options.out is some(out) { return out.path() }
  file = options.file else return "sample.corrected.txt"
  if file.text().ends_with(".txt")
      and file.setting().with_extension("corrected.txt") is some(name) {
    return "{name}"
  }

  "{file.path()}.corrected.txt"
}

fn is_utf16(contents: [u8]) -> Bool { contents is [0xff, 0xfe, ..] | [0xfe, 0xff, ..] }

fn utf16_failure(name: Str) -> Failure {
  Failure { message: "{name} is in UTF-16, so save it as UTF-8" }
}

// Changes no file.
fn read_inputs(options: Options) -> Inputs {
  word_lists = options.words.map(list => read_word_list(list))
  suspects = Suspects(options.suspects.map(list => read_word_list(list)))
  (original, out) = (Original(options.file?.path()), copy_path(options))
  title: Text = options.file?.text() else "sample"
  text = if options.file is some(file) { read_scan(file, original, out) } else { copy sample }
  Inputs { title, original, text, copy_path: out, word_lists, suspects }
}

fn read_scan(file: cli.File, original: Original, out: Path) -> List<u8> {
  text = io.read(file.path())
  original.spare(out)

  // Earlier versions opened such a text, and what was decided there mustn't be lost.
  if is_utf16(text) and not Job.new(original, text, out).can_resume(Scan.new(text)) {
    fail utf16_failure(file.text())
  }

  text
}

fn read_word_list(list: cli.File) -> List<u8> {
  contents = io.read(list.path())
  if is_utf16(contents) { fail utf16_failure(list.text()) }
  contents
}

fn notebook_failure(reason: LogLine) -> Failure {
  Failure { message: "can't use the notebook: {reason}" }
}

// cli can only refuse repeats of every option or of none, and a second --out is allowed.
fn is_notebook_repeated() -> Bool {
  args = Env.args()
  end = args.find_where(arg => arg == "--") else args.size
  args[..end].count(arg => arg == "--notebook" or arg.starts_with("--notebook=")) > 1
}

// Changes no file. Returns none if no notebook was named.
fn read_notebook(options: Options, inputs: Inputs) -> NotebookFile? {
  file = try options.notebook
  source = inputs.original.path else fail notebook_failure("it needs a text, and not the sample")
  if is_notebook_repeated() { fail notebook_failure("--notebook was given twice") }

  out = inputs.copy_path
  run_files = (options.words + options.suspects).map(list => list.path())
    + [source, out, job.progress_beside(out), lock_beside(out)]
  NotebookFile(inputs.original, file.path(), progress.digest(inputs.text), run_files) catch e {
    fail notebook_failure("{e}")
  }
}

fn open(inputs: Inputs, shared: NotebookFile?) -> State {
  // It starts with just the decisions that were saved, where the reader stopped.
  claim if succeeds {
    last Job.load_progress returned loaded and match loaded {
      some(earlier) =>
        result.app.review.decisions == earlier.decisions and result.app.cursor == earlier.cursor
      none => result.app.review.decisions.is_empty()
    }
  }

  claim if succeeds { result.autosaved == result.app.revision }

  var job = Job.new(inputs.original, inputs.text, inputs.copy_path)
  scan = Scan.new(inputs.text)
  if scan.words.is_empty() {
    fail Failure { message: "there are no words in {inputs.title}" }
  }

  saved = job.load_progress(scan) catch progress.Problem(problem) {
    fail Failure {
      message: "can't resume from {job.progress_path()}: {problem.message}. To start again, move it away or choose another --out",
    }
  }

  others = shared?.others() else []
  var review = Review.new(scan, inputs.word_lists, others, inputs.suspects)
  if saved is some(earlier) { review.restore(earlier.decisions) }
  var app = App.new(inputs.title, job.copy_path.display(), review)
  if saved is some(earlier) {
    app.go_to(earlier.cursor)
    app.has_unsaved_fixes = job.is_copy_behind(app.review.value)
    app.notice = "Resumed after {earlier.decisions.size.with_noun("decision", "decisions")}."
  }

  if shared is not none { app.notebook_summary = notebook.summary(others) }
  State { resumes_at: app.cursor, app, job, notebook: shared }
}

fn save_progress(edit state: State) {
  state.job.save_progress(state.app.review.value, state.app.cursor)
  state.resumes_at = state.app.cursor
}

fn save_notes(edit state: State) {
  if edit state.notebook is some(file) { file.update(state.app.review.notes()) }
}

// The reader can carry on after a failure, and the next decision tries again.
fn autosave(edit state: State) {
  claim before Job.save_progress(_, current, cursor) {
    identical(current, (old state).app.review.value) and cursor == (old state).app.cursor
  }

  claim Job.save_progress returned _ or state.app.warning is not none
  claim state.autosaved == state.app.revision

  (state.autosaved, state.app.warning) = (state.app.revision, none)
  save_progress(edit state) catch e { state.app.warning = "Your progress isn't being saved: {e}" }
}

// As with the progress, the reader can carry on after a failure.
fn update_notebook(edit state: State) {
  state.app.notebook_warning = none
  save_notes(edit state) catch e {
    state.app.notebook_warning = "Your notebook isn't being saved: {e}"
  }
}

fn save_copy(edit state: State, request: SaveRequest) {
  claim before Job.save_copy(_, contents, overwrites) {
    contents == (old state.app.review).corrected() and overwrites == request.overwrites
  }

  claim if old state.autosaved == old state.app.revision { state.autosaved == state.app.revision }

  edit app = state.app
  app.mode = :reading
  state.job.save_copy(app.review.corrected(), request.overwrites) catch e {
    match e {
      job.HasOtherContents(_) => app.mode = :confirming_overwrite(request)
      IsTheOriginal(_) => app.notice = "Not saved: that would replace the original."
      io.Error(reason) => app.notice = "Not saved: {reason}"
    }

    return
  }

  (app.has_unsaved_fixes, app.notice) = (false, "Saved {app.copy_name}.")
  if request.then_quits { app.mode = :finished }
  autosave(edit state)
  update_notebook(edit state)
}

// Runs the view once, and then does what it has asked for.
fn show(edit state: State) {
  claim state.app.revision == old state.autosaved or Job.save_progress called

  // So the next decision can't be taken for one that has been saved.
  claim state.autosaved == state.app.revision

  view.show(edit state.app)
  if state.autosaved != state.app.revision {
    autosave(edit state)
    update_notebook(edit state)
  }

  if state.app.mode is :saving(request) { save_copy(edit state, request) }
  if state.app.mode is :finished { ui.quit() }
}

// Takes over the terminal, runs the view until it ends, and then puts the terminal back.
fn run_on_screen(edit state: State) -> ui.Ending {
  (ending, received) = terminal.full_screen(time_to_stop, screen => with ScreenIo = screen.io() {
    ui.run(edit state, (edit draft, edit provider) => with ui.View = edit provider {
      show(edit draft)
    })
  }) catch e {
    fail Failure { message: "can't use the terminal: {e}" }
  }

  // If a signal stopped the program, it exits by that signal once main has returned.
  if received is some(signal) { Signals.exit_with_signal(signal) }
  ending
}

// Saves the progress and catches the notebook up. Each is tried even if the other fails.
fn shut_down(edit state: State) {
  var failure: Failure? = none

  // A text that was only glanced at gets no progress file.
  if state.app.cursor != state.resumes_at or state.app.revision > 0 {
    save_progress(edit state) catch e {
      failure = Failure { message: "can't save your progress: {e}" }
    }
  }

  if state.app.notebook_warning is not none {
    save_notes(edit state) catch e {
      fail failure else Failure { message: "can't save your notebook: {e}" }
    }
  }

  if failure is some(unsaved) { fail unsaved }
}

// Each step may refuse the run, so those that change no file come first.
fn start_up(options: Options, edit locks: Locks) -> State {
  inputs = read_inputs(options)

  // The notebook is read before it's locked, so that a refusal touches no file. It's read again
  // after, since another run may have finished in between.
  if read_notebook(options, inputs) is some(file) { lock_notebook(file, inputs, edit locks) }
  shared = read_notebook(options, inputs)
  if options.file is some(source) { lock_copy(source, inputs, edit locks) }

  var state = open(inputs, shared)
  if shared is some(file) { hold_notebook(file, edit locks) }
  update_notebook(edit state)
  state
}

fn lock_notebook(file: NotebookFile, inputs: Inputs, edit locks: Locks) {
  locks.take_beside(file.path, inputs.original) catch LockError(e) {
    fail notebook_failure(match e {
      :busy => notebook_in_use
      :unwritable(reason) => "can't write beside it: {reason}"
    })
  }
}

fn lock_copy(source: cli.File, inputs: Inputs, edit locks: Locks) {
  locks.take_beside(inputs.copy_path, inputs.original) catch LockError(e) {
    fail Failure {
      message: match e {
        :busy => "{source} is already being proofread"
        :unwritable(reason) => "can't write beside the copy, so choose another --out: {reason}"
      },
    }
  }
}

// This creates a missing notebook, so it waits until the text has been opened.
fn hold_notebook(file: NotebookFile, edit locks: Locks) {
  held = file.hold() catch e {
    fail notebook_failure(if e is io.Error { reason: :busy, .. } { notebook_in_use } else { "{e}" })
  }

  if take held is some(lock) { locks.add(lock) }
}

fn run(options: Options) -> ui.Ending {
  with_locks((edit locks) => {
    var state = start_up(options, edit locks)
    ending = run_on_screen(edit state)
    shut_down(edit state)
    ending
  })
}

fn main() -> u8 {
  options = cli.read<Options>("proofread") catch e { return cli.report(e) }
  ending = run(options) catch e {
    return match e {
      Failure(failure) => io.report(1, "proofread: {failure.message}")
      IsTheOriginal(clash) => io.report(1, "proofread: {clash}, so choose another --out")
      io.Error(reason) => io.report(1, "proofread: can't read {reason}")
    }
  }

  match ending {
    :quit => 0
    :interrupted => 130  // as a shell reports Ctrl-C
  }
}
