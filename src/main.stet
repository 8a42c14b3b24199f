// proofread [FILE] [--words LIST]...
//
// Opens a scanned text, or the built-in sample, on the whole terminal.
import cli
import io
import screen_io { ScreenIo }
import terminal
import extra/term_ui as ui
import ./app { App }
import ./review { Review }
import ./scan { Scan }
import ./view

// Proofreads the scanned text in FILE. With no FILE, it opens a sample.
data Options {
  file: cli.File?,
  words: List<cli.File>,  // trust the words in this file too
}

Options is cli.Cli { file as "FILE", words as "-w --words LIST" }

const sample: [u8] = embed "../texts/sample.txt"

// How long the program has to finish after a signal such as SIGTERM.
const time_to_stop = 5s

type Failure { message: LogLine }

fn read_input(file: cli.File) -> List<u8> {
  io.read(file.path()) catch e { fail Failure { message: "can't read {e}" } }
}

fn open(options: Options) -> App {
  title: Text = options.file?.text() else "sample"
  scan = Scan.new(if options.file is some(file) { read_input(file) } else { copy sample })
  if scan.words.is_empty() { fail Failure { message: "there are no words in {title}" } }
  App.new(title, Review.new(scan, options.words.map(read_input)))
}

// Takes over the terminal, runs the view until it ends, and then puts the terminal back.
fn run_on_screen(edit app: App) -> ui.Ending {
  (ending, received) = terminal.full_screen(time_to_stop, screen => with ScreenIo = screen.io() {
    ui.run(edit app, (edit draft, edit provider) => with ui.View = edit provider {
      view.show(edit draft)
    })
  }) catch e {
    fail Failure { message: "can't use the terminal: {e}" }
  }

  // If a signal stopped the program, it exits by that signal once main has returned.
  if received is some(signal) { Signals.exit_with_signal(signal) }
  ending
}

fn run(options: Options) -> ui.Ending {
  var app = open(options)
  run_on_screen(edit app)
}

fn main() -> u8 {
  options = cli.read<Options>("proofread") catch e { return cli.report(e) }
  ending = run(options) catch failure { return io.report(1, "proofread: {failure.message}") }
  match ending {
    :quit => 0
    :interrupted => 130  // as a shell reports Ctrl-C
  }
}
