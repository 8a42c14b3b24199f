// proofread [FILE] [--out COPY] [--words LIST]...
//
// Opens a scanned text, or the built-in sample, on the whole terminal.
import cli
import io
import screen_io { ScreenIo }
import terminal
import extra/term_ui as ui
import ./app { App, SaveRequest }
import ./job { Job }
import ./review { Review }
import ./scan { Scan }
import ./view

// Proofreads the scanned text in FILE. With no FILE, it opens a sample.
data Options {
  file: cli.File?,
  out: cli.File?,         // save the corrected copy here, and not beside FILE
  words: List<cli.File>,  // trust the words in this file too
}

Options is cli.Cli {
  file as "FILE", out as "-o --out COPY", words as "-w --words LIST"
}

const sample: [u8] = embed "../texts/sample.txt"

// How long the program has to finish after a signal such as SIGTERM.
const time_to_stop = 5s

type Failure { message: LogLine }

type State { app: App, job: Job }

// The copy of town.txt is town.corrected.txt. Any other extension is kept, so that page.1 and
// page.2 get different copies.
fn copy_path(options: Options) -> Path {
  if options.out is some(out) { return out.path() }
  file = options.file else return "sample.corrected.txt"
  if file.text().ends_with(".txt")
      and file.setting().with_extension("corrected.txt") is some(name) {
    return "{name}"
  }

  "{file.path()}.corrected.txt"
}

fn read_input(file: cli.File) -> List<u8> {
  io.read(file.path()) catch e { fail Failure { message: "can't read {e}" } }
}

fn open(options: Options) -> State {
  title: Text = options.file?.text() else "sample"
  scan = Scan.new(if options.file is some(file) { read_input(file) } else { copy sample })
  if scan.words.is_empty() { fail Failure { message: "there are no words in {title}" } }
  job = Job.new(options.file?.path(), copy_path(options))
  review = Review.new(scan, options.words.map(read_input))
  State { app: App.new(title, job.copy_path.display(), review), job }
}

fn save_copy(edit state: State, request: SaveRequest) {
  edit app = state.app
  app.mode = :reading
  state.job.save_copy(app.review.corrected(), request.overwrites) catch e {
    match e {
      job.SaveError(:has_other_contents) => app.mode = :confirming_overwrite(request)
      job.SaveError(:is_the_source) => app.notice = "Not saved: that would replace the original."
      io.Error(reason) => app.notice = "Not saved: {reason}"
    }

    return
  }

  (app.has_unsaved_fixes, app.notice) = (false, "Saved {app.copy_name}.")
  if request.then_quits { app.mode = :finished }
}

// Runs the view once, and then does what it has asked for.
fn show(edit state: State) {
  view.show(edit state.app)
  if state.app.mode is :saving(request) { save_copy(edit state, request) }
  if state.app.mode is :finished { ui.quit() }
}

// Takes over the terminal, runs the view until it ends, and then puts the terminal back.
fn run_on_screen(edit state: State) -> ui.Ending {
  (ending, received) = terminal.full_screen(time_to_stop, screen => with ScreenIo = screen.io() {
    ui.run(edit state, (edit draft, edit provider) => with ui.View = edit provider {
      show(edit draft)
    })
  }) catch e {
    fail Failure { message: "can't use the terminal: {e}" }
  }

  // If a signal stopped the program, it exits by that signal once main has returned.
  if received is some(signal) { Signals.exit_with_signal(signal) }
  ending
}

fn run(options: Options) -> ui.Ending {
  var state = open(options)
  run_on_screen(edit state)
}

fn main() -> u8 {
  options = cli.read<Options>("proofread") catch e { return cli.report(e) }
  ending = run(options) catch failure { return io.report(1, "proofread: {failure.message}") }
  match ending {
    :quit => 0
    :interrupted => 130  // as a shell reports Ctrl-C
  }
}
