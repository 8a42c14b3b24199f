// proofread [FILE] [--out COPY] [--words LIST]... [--suspects LIST]... [--notebook FILE]
//
// Opens a scanned text, or the built-in sample, on the whole terminal.
import cli
import io
import screen_io { ScreenIo }
import terminal
import extra/term_ui as ui
import ./failure { Failure, notebook_failure }
import ./inputs { Inputs, Options, read_inputs, read_notebook }
import ./locks { LockError, Locks, with_locks }
import ./notebook_file { NotebookFile }
import ./original { IsTheOriginal, Original }
import ./state { State, open, show, shut_down, update_notebook }

// Only an Original changes the disk, and every Original spares the file on the command line.
claim never uses files except [
  files.read,
  Original.save_other,
  Original.lock_other,
  Original.remove_other,
]

claim before Original.new(path) {
  any cli.read<Options>(_, _, _, _, _) returned options { identical(path, options.file?.path()) }
}

// How long the program has to finish after a signal such as SIGTERM.
const time_to_stop = 5s

const notebook_in_use: LogLine = "another run is using it"

fn main() -> u8 {
  options = cli.read<Options>("proofread") catch e { return cli.report(e) }
  ending = run(options) catch e {
    return match e {
      Failure(failure) => io.report(1, "proofread: {failure.message}")
      IsTheOriginal(clash) => io.report(1, "proofread: {clash}, so choose another --out")
      io.Error(reason) => io.report(1, "proofread: can't read {reason}")
    }
  }

  match ending {
    :quit => 0
    :interrupted => 130  // as a shell reports Ctrl-C
  }
}

fn run(options: Options) -> ui.Ending {
  with_locks((edit locks) => {
    var state = start_up(options, edit locks)
    ending = run_on_screen(edit state)
    shut_down(edit state)
    ending
  })
}

// Each step may refuse the run, so those that change no file come first.
fn start_up(options: Options, edit locks: Locks) -> State {
  inputs = read_inputs(options)

  // The notebook is read before it's locked, so that a refusal touches no file. It's read again
  // after, since another run may have finished in between.
  if read_notebook(options, inputs) is some(file) { lock_notebook(file, inputs, edit locks) }
  shared = read_notebook(options, inputs)
  if options.file is some(source) { lock_copy(source, inputs, edit locks) }

  var state = open(inputs, shared)
  if shared is some(file) { hold_notebook(file, edit locks) }
  update_notebook(edit state)
  state
}

fn lock_notebook(file: NotebookFile, inputs: Inputs, edit locks: Locks) {
  locks.take_beside(file.path, inputs.original) catch LockError(e) {
    fail notebook_failure(match e {
      :busy => notebook_in_use
      :unwritable(reason) => "can't write beside it: {reason}"
    })
  }
}

fn lock_copy(source: cli.File, inputs: Inputs, edit locks: Locks) {
  locks.take_beside(inputs.copy_path, inputs.original) catch LockError(e) {
    fail Failure {
      message: match e {
        :busy => "{source} is already being proofread"
        :unwritable(reason) => "can't write beside the copy, so choose another --out: {reason}"
      },
    }
  }
}

// This creates a missing notebook, so it waits until the text has been opened.
fn hold_notebook(file: NotebookFile, edit locks: Locks) {
  held = file.hold() catch e {
    fail notebook_failure(if e is io.Error { reason: :busy, .. } { notebook_in_use } else { "{e}" })
  }

  if take held is some(lock) { locks.add(lock) }
}

// Takes over the terminal, runs the view until it ends, and then puts the terminal back.
fn run_on_screen(edit state: State) -> ui.Ending {
  (ending, received) = terminal.full_screen(time_to_stop, screen => with ScreenIo = screen.io() {
    ui.run(edit state, (edit draft, edit provider) => with ui.View = edit provider {
      show(edit draft)
    })
  }) catch e {
    fail Failure { message: "can't use the terminal: {e}" }
  }

  // If a signal stopped the program, it exits by that signal once main has returned.
  if received is some(signal) { Signals.exit_with_signal(signal) }
  ending
}
