// What the screen shows, and what each key does.
import extra/term_ui as ui
import extra/tui { Run, Style }
import ./app { App }
import ./page

// This runs again after every key, so it changes the state only inside a handler.
pub fn show(edit app: App) {
  ui.intercept_keys(_ => {
    app.notice.clear()
    false
  })

  text_panel(edit app)
  word_panel(app)
  status_line(app)
  decision_keys(edit app)
  jump_keys(edit app)
  if ui.is_pressed(:char('q'), help: "quit") { ui.quit() }
  ui.key_help()
}

fn text_panel(edit app: App) {
  line = app.review.scan.line_number(app.review.scan.words[app.cursor].head.start)
  ui.panel("{app.title}, line {line}", width: :fill, height: :fill, padding: (1, 0), () => {
    ui.with_size((columns, rows) => {
      movement_keys(edit app, columns, rows)
      ui.canvas((edit frame) => {
        for at, row in page.visible_rows(app, frame.columns, frame.rows) {
          frame.put_row(0, at, row.runs)
        }
      })
    })
  })
}

// Says what's known about the highlighted word.
fn word_panel(app: App) {
  reason = app.review.doubt_at(app.cursor)?.reason else "isn't in doubt"
  style = Style { ..page.word_style(app, app.cursor), reverse: false }
  ui.panel("", padding: (1, 0), () => {
    ui.styled_text(
      [Run { text: app.review.scan.text_of(app.cursor), style }, Run { text: " {reason}." }],
      wraps: false,
    )
  })
}

fn status_line(app: App) {
  ui.row(gap: 2, padding: (1, 0), () => {
    ui.label(app.notice, style: Style { bold: true }, width: :fill)
    ui.label("{app.review.flagged_count().with_commas()} doubtful")
  })
}

fn decision_keys(edit app: App) {
  if ui.is_pressed(:char('k'), help: "keep") { app.keep() }
  if ui.is_pressed(:char('u'), help: "undo") { app.undo() }
}

fn jump_keys(edit app: App) {
  if ui.is_pressed(:char('n'), help: "next") or ui.is_pressed(:char(' ')) { app.jump(:forward) }
  if ui.is_pressed(:char('p')) { app.jump(:backward) }
  if ui.is_pressed(:tab) { app.jump(:forward, only_likely_errors: true) }
  if ui.is_pressed(:tab, mods: :shift) { app.jump(:backward, only_likely_errors: true) }
}

fn movement_keys(edit app: App, columns: Size, rows: Size) {
  if ui.is_pressed(:left) { app.go_to(app.cursor - 1) }
  if ui.is_pressed(:right) { app.go_to(app.cursor + 1) }
  if ui.is_pressed(:up) { app.go_to(page.word_rows_away(app, columns, -1)) }
  if ui.is_pressed(:down) { app.go_to(page.word_rows_away(app, columns, 1)) }
  if ui.is_pressed(:page_up) { app.go_to(page.word_rows_away(app, columns, -rows)) }
  if ui.is_pressed(:page_down) { app.go_to(page.word_rows_away(app, columns, rows)) }
  if ui.is_pressed(:home) { app.go_to(0) }
  if ui.is_pressed(:end) { app.go_to(app.review.scan.words.size - 1) }
}
