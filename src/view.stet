// What the screen shows, and what each key does.
import extra/term_ui as ui
import ./app { App }

// This runs again after every key, so it changes the state only inside a handler.
pub fn show(edit app: App) {
  line = app.scan.line_number(app.scan.words[app.cursor].head.start)
  ui.panel("{app.title}, line {line}", height: :fill, () => ui.label(app.scan.text_of(app.cursor)))
  if ui.is_pressed(:left) { app.step(-1) }
  if ui.is_pressed(:right) { app.step(1) }
  if ui.is_pressed(:char('q'), help: "quit") { ui.quit() }
  ui.key_help()
}
