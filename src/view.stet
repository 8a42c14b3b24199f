// What the screen shows, and what each key does.
import extra/term_ui as ui
import extra/tui
import ./app { App }
import ./page

// This runs again after every key, so it changes the state only inside a handler.
pub fn show(edit app: App) {
  text_panel(edit app)
  if ui.is_pressed(:char('q'), help: "quit") { ui.quit() }
  ui.key_help()
}

fn text_panel(edit app: App) {
  line = app.scan.line_number(app.scan.words[app.cursor].head.start)
  ui.panel("{app.title}, line {line}", width: :fill, height: :fill, padding: (1, 0), () => {
    ui.with_size((columns, rows) => {
      movement_keys(edit app, columns, rows)
      ui.canvas((edit frame) => {
        for at, row in page.visible_rows(app, frame.columns, frame.rows) {
          frame.put_row(0, at, row.runs)
        }
      })
    })
  })
}

fn movement_keys(edit app: App, columns: Size, rows: Size) {
  if ui.is_pressed(:left) { app.go_to(app.cursor - 1) }
  if ui.is_pressed(:right) { app.go_to(app.cursor + 1) }
  if ui.is_pressed(:up) { app.go_to(page.word_rows_away(app, columns, -1)) }
  if ui.is_pressed(:down) { app.go_to(page.word_rows_away(app, columns, 1)) }
  if ui.is_pressed(:page_up) { app.go_to(page.word_rows_away(app, columns, -rows)) }
  if ui.is_pressed(:page_down) { app.go_to(page.word_rows_away(app, columns, rows)) }
  if ui.is_pressed(:home) { app.go_to(0) }
  if ui.is_pressed(:end) { app.go_to(app.scan.words.size - 1) }
}
