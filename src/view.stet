// What the screen shows, and what each key does.
import extra/term_ui as ui
import extra/tui { Run, Style }
import ./app { App, SaveRequest }
import ./confusion { Confusion }
import ./page
import ./pieces { confusions_in }
import ./ranking { Suggestion }

const side_panel_columns = 18
const min_columns_for_side_panel = 40
const suggestion_gap = 3

const help = """
  Enter        accept the first suggestion
  1 to 5       accept that suggestion
  e            correct the word by hand
  k            keep the word, and stop flagging it
  a            repeat the last fix wherever it's flagged
  u            undo, along with what it taught
  n, Space, p  next or previous doubtful word
  Tab, S-Tab   next or previous likely error
  arrows       any word; also PgUp, PgDn, Home and End
  s            save the corrected copy
  q            quit
  """

// This runs again after every key, so it changes the state only inside a handler.
pub fn show(edit app: App) {
  ui.intercept_keys(_ => {
    app.notice.clear()
    app.notebook_summary = none
    false
  })

  ui.with_size((columns, _) => ui.row(() => {
    text_panel(edit app)
    if columns >= min_columns_for_side_panel { learned_panel(app) }
  }))

  word_panel(edit app)
  if app.warning is some(warning) { ui.label(warning, style: ui.theme().error) }
  if app.notebook_warning is some(warning) { ui.label(warning, style: ui.theme().error) }
  if app.notebook_summary is some(summary) { ui.label(" {summary}", style: Style { bold: true }) }
  status_line(app)
  if app.mode is :reading {
    decision_keys(edit app)
    jump_keys(edit app)
    if ui.is_pressed(:char('s'), help: "save") { app.mode = :saving(SaveRequest {}) }
    if ui.is_pressed(:char('q'), help: "quit") { app.ask_to_quit() }
    if ui.is_pressed(:char('?'), help: "help") { app.mode = :showing_help }
  }

  ui.key_help()
  if app.mode is :showing_help { help_dialog(edit app) }
  if app.mode is :confirming_quit { quit_dialog(edit app) }
  if app.mode is :confirming_overwrite(request) { overwrite_dialog(edit app, request) }
}

fn text_panel(edit app: App) {
  line = app.review.scan.line_number(app.review.scan.words[app.cursor].head.start)
  ui.panel("{app.title}, line {line}", width: :fill, height: :fill, padding: (1, 0), () => {
    ui.with_size((columns, rows) => {
      if app.mode is :reading { movement_keys(edit app, columns, rows) }
      ui.canvas((edit frame) => {
        for at, row in page.visible_rows(app, frame.columns, frame.rows) {
          frame.put_row(0, at, row.runs)
        }
      })
    })
  })
}

// Lists the confusions that the reader's fixes have taught, the commonest first.
fn learned_panel(app: App) {
  learned = app.review.lessons.confusions.entry_list().sorted_by(entry => -entry.value)
  ui.panel("Learned", width: :fixed(side_panel_columns), height: :fill, padding: (1, 0), () => {
    if learned.is_empty() {
      ui.text("As you fix words, the scanner's mistakes are listed here.", style: ui.theme().muted)
    }

    ui.with_size((_, rows) => {
      for entry in learned.first_items(rows) {
        ui.row(() => {
          ui.label(describe(entry.key), style: Style { color: :cyan }, width: :fill)
          ui.label("×{entry.value}")
        })
      }
    })
  })
}

fn describe(confusion: Confusion) -> Text {
  sides = [confusion.seen, confusion.meant]
  sides.map(side => if side.is_empty() { "∅" } else { side.replace(" ", "␣") }).join(" → ")
}

// Its height is fixed, so that the text above it stays still.
fn word_panel(edit app: App) {
  ui.panel(offer_text(app), height: :fixed(5), padding: (1, 0), () => {
    word_summary(app)
    if app.mode is :editing { correction_input(edit app) } else { suggestion_rows(app) }
  })
}

fn offer_text(app: App) -> Text {
  offer = app.offer else return ""
  (count, scanned) =
    (offer.words.value.size.with_commas(), app.review.scan.text_of(offer.words.value[0]))
  "Press a to fix {count} more: {scanned} → {page.visible(offer.text)}"
}

fn word_summary(app: App) {
  remark: Text = if app.review.is_fixed(app.cursor) {
    "is your fix for {app.review.scan.text_of(app.cursor)}"
  } else {
    app.review.doubt_at(app.cursor)?.reason else "isn't in doubt"
  }

  style = Style { ..page.word_style(app, app.cursor), reverse: false }
  word = Run { text: page.visible(app.review.text_of(app.cursor)), style }
  ui.styled_text([word, Run { text: " {remark}." }], wraps: false)
}

// Below each suggestion is what the reader has taught that speaks for it. If they don't fit side by
// side, that row goes to the later suggestions instead, so that none is accepted unseen.
fn suggestion_rows(app: App) {
  if app.suggestions.is_empty() { return ui.label("No suggestions.", style: ui.theme().muted) }

  remarks = app.suggestions.map(suggestion => "  {evidence(app, suggestion)}")
  widths = app.suggestions.map(suggestion => tui.display_width("1 {suggestion.text}"))
  widths_with_remarks =
    List.filled_by(widths.size, at => max(widths[at], tui.display_width(remarks[at])))
  ui.with_size((columns, _) => {
    if count_that_fit(widths_with_remarks, columns) == widths.size {
      return ui.row(gap: suggestion_gap, () => {
        for position, remark in remarks {
          ui.column(() => {
            numbered_suggestion(app, position)
            ui.label(remark, style: Style { color: :cyan })
          })
        }
      })
    }

    in_first_row = max(count_that_fit(widths, columns), 1)
    for (first, end) in [(0, in_first_row), (in_first_row, widths.size)] {
      ui.row(gap: suggestion_gap, () => {
        for position in first..end { numbered_suggestion(app, position) }
      })
    }
  })
}

fn count_that_fit(widths: [Int], columns: Size) -> Size {
  var left: Int = columns
  for count, width in widths {
    if width > left { return count }
    left -= width + suggestion_gap
  }

  widths.size
}

fn numbered_suggestion(app: App, position: Size) {
  number = Run { text: "{position + 1} ", style: ui.theme().muted }
  word = Run { text: app.suggestions[position].text, style: Style { bold: position == 0 } }
  ui.styled_text([number, word], wraps: false)
}

fn evidence(app: App, suggestion: Suggestion) -> Text {
  times = suggestion.times_chosen + suggestion.times_brought
  if times > 0 { return "chosen ×{times}" }

  confusions = confusions_in(app.review.scan.spelling_of(app.cursor), suggestion.text)
  learned = confusions.filter(each => app.review.lessons.confusions.has(each))
  Set.of(learned).map(describe).join(", ")
}

fn correction_input(edit app: App) {
  ui.row(() => {
    ui.label("Change it to: ")
    if ui.text_input("correction", edit app.draft, placeholder: "nothing, to remove it") {
      app.finish_editing()
    }
  })

  ui.label("Enter confirms, and Ctrl-U clears.", style: ui.theme().muted)
  if ui.is_pressed(:escape, help: "cancel") { app.mode = :reading }
}

fn status_line(app: App) {
  ui.row(gap: 2, padding: (1, 0), () => {
    ui.label(app.notice, style: Style { bold: true }, width: :fill)
    if app.has_unsaved_fixes { ui.label("not saved", style: ui.theme().muted) }
    ui.label("{app.review.flagged_count().with_commas()} doubtful")
  })
}

fn decision_keys(edit app: App) {
  if ui.is_pressed(:enter, help: "accept") { app.accept_best() }
  for position, digit in "12345".char_list() {
    if ui.is_pressed(:char(digit)) { app.accept(position) }
  }

  if ui.is_pressed(:char('a')) { app.accept_offer() }
  if ui.is_pressed(:char('k'), help: "keep") { app.keep() }
  if ui.is_pressed(:char('e'), help: "edit") { app.start_editing() }
  if ui.is_pressed(:char('u'), help: "undo") { app.undo() }
}

fn jump_keys(edit app: App) {
  if ui.is_pressed(:char('n'), help: "next") or ui.is_pressed(:char(' ')) { app.jump(:forward) }
  if ui.is_pressed(:char('p')) { app.jump(:backward) }
  if ui.is_pressed(:tab) { app.jump(:forward, only_likely_errors: true) }
  if ui.is_pressed(:tab, mods: :shift) { app.jump(:backward, only_likely_errors: true) }
}

fn movement_keys(edit app: App, columns: Size, rows: Size) {
  if ui.is_pressed(:left) { app.go_to(app.cursor - 1) }
  if ui.is_pressed(:right) { app.go_to(app.cursor + 1) }
  if ui.is_pressed(:up) { app.go_to(page.word_rows_away(app, columns, -1)) }
  if ui.is_pressed(:down) { app.go_to(page.word_rows_away(app, columns, 1)) }
  if ui.is_pressed(:page_up) { app.go_to(page.word_rows_away(app, columns, -rows)) }
  if ui.is_pressed(:page_down) { app.go_to(page.word_rows_away(app, columns, rows)) }
  if ui.is_pressed(:home) { app.go_to(0) }
  if ui.is_pressed(:end) { app.go_to(app.review.scan.words.size - 1) }
}

fn quit_dialog(edit app: App) {
  ui.dialog("quit", "Save the corrected copy first?", gap: 1, () => {
    ui.text("Your latest fixes aren't in it yet.")
    if ui.is_pressed(:char('y'), help: "save and quit") {
      app.mode = :saving(SaveRequest { then_quits: true })
    }

    if ui.is_pressed(:char('n'), help: "just quit") { app.mode = :finished }
    if ui.is_pressed(:escape, help: "stay") { app.mode = :reading }
    ui.key_help()
  })
}

fn overwrite_dialog(edit app: App, request: SaveRequest) {
  ui.dialog("overwrite", "Replace the file that's there?", gap: 1, () => {
    ui.text("{app.copy_name} holds something that wasn't saved from here, which would be lost.")

    // This isn't y, so that a y too many in the quit dialog doesn't answer it.
    if ui.is_pressed(:char('r'), help: "replace it") {
      app.mode = :saving(SaveRequest { ..request, overwrites: true })
    }

    if ui.is_pressed(:char('n'), help: "leave it") or ui.is_pressed(:escape) { app.mode = :reading }
    ui.key_help()
  })
}

fn help_dialog(edit app: App) {
  ui.dialog("help", "Keys", width: :fixed(60), gap: 1, () => {
    ui.text(help)
    ui.row(gap: 3, () => {
      ui.label("likely error", style: page.likely_error_style)
      ui.label("rare word", style: page.rare_style)
      ui.label("your fix", style: page.fixed_style)
    })

    if ui.is_pressed(:escape, help: "close")
        or ui.is_pressed(:char('?'))
        or ui.is_pressed(:char('q')) {
      app.mode = :reading
    }

    ui.key_help()
  })
}
