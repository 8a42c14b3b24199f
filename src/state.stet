// A text that's open: the interface, the files that go with it, and when each of those is saved.
import io
import extra/term_ui as ui
import ./app { App, SaveRequest }
import ./failure { Failure }
import ./inputs { Inputs }
import ./job { Job }
import ./notebook
import ./notebook_file { NotebookFile }
import ./original { IsTheOriginal }
import ./progress
import ./review { Review }
import ./scan { Scan }
import ./view

// `autosaved` is the app's revision when its progress was last saved, or that was last tried.
// `resumes_at` is the word that the next run would start at, if nothing more were saved.
pub type State {
  app: App,
  job: Job,
  notebook: NotebookFile?,
  autosaved: Size = 0,
  resumes_at: Size,
}

pub fn open(inputs: Inputs, shared: NotebookFile?) -> State {
  // It starts with just the decisions that were saved, where the reader stopped.
  claim if succeeds {
    last Job.load_progress returned loaded and match loaded {
      some(earlier) =>
        result.app.review.decisions == earlier.decisions and result.app.cursor == earlier.cursor
      none => result.app.review.decisions.is_empty()
    }
  }

  claim if succeeds { result.autosaved == result.app.revision }

  var job = Job.new(inputs.original, inputs.text, inputs.copy_path)
  scan = Scan.new(inputs.text)
  if scan.words.is_empty() {
    fail Failure { message: "there are no words in {inputs.title}" }
  }

  saved = job.load_progress(scan) catch progress.Problem(problem) {
    fail Failure {
      message: "can't resume from {job.progress_path()}: {problem.message}. To start again, move it away or choose another --out",
    }
  }

  others = shared?.others() else []
  var review = Review.new(scan, inputs.word_lists, others, inputs.suspects)
  if saved is some(earlier) { review.restore(earlier.decisions) }
  var app = App.new(inputs.title, job.copy_path.display(), review)
  if saved is some(earlier) {
    app.go_to(earlier.cursor)
    app.has_unsaved_fixes = job.is_copy_behind(app.review.value)
    app.notice = "Resumed after {earlier.decisions.size.with_noun("decision", "decisions")}."
  }

  if shared is not none { app.notebook_summary = notebook.summary(others) }
  State { resumes_at: app.cursor, app, job, notebook: shared }
}

fn save_progress(edit state: State) {
  state.job.save_progress(state.app.review.value, state.app.cursor)
  state.resumes_at = state.app.cursor
}

fn save_notes(edit state: State) {
  if edit state.notebook is some(file) { file.update(state.app.review.notes()) }
}

// The reader can carry on after a failure, and the next decision tries again.
fn autosave(edit state: State) {
  claim before Job.save_progress(_, current, cursor) {
    identical(current, (old state).app.review.value) and cursor == (old state).app.cursor
  }

  claim Job.save_progress returned _ or state.app.warning is not none
  claim state.autosaved == state.app.revision

  (state.autosaved, state.app.warning) = (state.app.revision, none)
  save_progress(edit state) catch e { state.app.warning = "Your progress isn't being saved: {e}" }
}

// As with the progress, the reader can carry on after a failure.
pub fn update_notebook(edit state: State) {
  state.app.notebook_warning = none
  save_notes(edit state) catch e {
    state.app.notebook_warning = "Your notebook isn't being saved: {e}"
  }
}

fn save_copy(edit state: State, request: SaveRequest) {
  claim before Job.save_copy(_, contents, overwrites) {
    contents == (old state.app.review).corrected() and overwrites == request.overwrites
  }

  claim if old state.autosaved == old state.app.revision { state.autosaved == state.app.revision }

  edit app = state.app
  app.mode = :reading
  state.job.save_copy(app.review.corrected(), request.overwrites) catch e {
    match e {
      job.HasOtherContents(_) => app.mode = :confirming_overwrite(request)
      IsTheOriginal(_) => app.notice = "Not saved: that would replace the original."
      io.Error(reason) => app.notice = "Not saved: {reason}"
    }

    return
  }

  (app.has_unsaved_fixes, app.notice) = (false, "Saved {app.copy_name}.")
  if request.then_quits { app.mode = :finished }
  autosave(edit state)
  update_notebook(edit state)
}

// Runs the view once, and then does what it has asked for.
pub fn show(edit state: State) {
  claim state.app.revision == old state.autosaved or Job.save_progress called

  // So the next decision can't be taken for one that has been saved.
  claim state.autosaved == state.app.revision

  view.show(edit state.app)
  if state.autosaved != state.app.revision {
    autosave(edit state)
    update_notebook(edit state)
  }

  if state.app.mode is :saving(request) { save_copy(edit state, request) }
  if state.app.mode is :finished { ui.quit() }
}

// Saves the progress and catches the notebook up. Each is tried even if the other fails.
pub fn shut_down(edit state: State) {
  var failure: Failure? = none

  // A text that was only glanced at gets no progress file.
  if state.app.cursor != state.resumes_at or state.app.revision > 0 {
    save_progress(edit state) catch e {
      failure = Failure { message: "can't save your progress: {e}" }
    }
  }

  if state.app.notebook_warning is not none {
    save_notes(edit state) catch e {
      fail failure else Failure { message: "can't save your notebook: {e}" }
    }
  }

  if failure is some(unsaved) { fail unsaved }
}
