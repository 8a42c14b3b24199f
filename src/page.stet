// Lays the text out in rows around the highlighted word.
import extra/tui { Run, Style }
import ./app { App }
import ./scan { Span }

// These differ on a terminal with no colors too.
pub const likely_error_style = Style { color: :red, underline: true, bold: true }
pub const rare_style = Style { color: :yellow, underline: true }
pub const fixed_style = Style { color: :green, italic: true }

// `word_columns` has the column of each word that starts in this row. The first of those has the
// index `first_word`. If there are none, that's the next word in the text.
pub data Row { runs: List<Run>, first_word: Size, word_columns: List<Size> }

fn Row.has_word(self, word: Size) -> Bool { @first_word <= word < @first_word + @word_columns.size }

// Returns the rows that fill a view of this size, with the cursor as near the middle as it can be.
pub fn visible_rows(app: App, columns: Size, height: Size) -> List<Row> {
  (rows, cursor_row) = rows_around(app, columns, height)
  top = max(min(cursor_row - height / 2, rows.size - height), 0)
  copy rows[top..].first_items(height)
}

// Returns the word that's this many rows below the cursor, or above it if `distance` is negative.
// From a row with no words it carries on in the same direction, perhaps off the end of the text.
pub fn word_rows_away(app: App, columns: Size, distance: Int) -> Int {
  (rows, cursor_row) = rows_around(app, columns, distance.abs())
  column = rows[cursor_row].word_columns[app.cursor - rows[cursor_row].first_word]
  row = rows[(cursor_row + distance).clamp(0, rows.size - 1)]
  nearest = row.word_columns.find_min_by(other => (other - column).abs())
  row.first_word + (nearest else if distance < 0 { -1 } else { 0 })
}

// Returns at least `reach` rows on each side of the cursor's, if the text has them, and the index
// of the cursor's.
fn rows_around(app: App, columns: Size, reach: Size) -> (List<Row>, Size) {
  passages = app.review.scan.passages
  at = app.review.scan.words[app.cursor].head.start
  middle = passages.partition_point(passage => passage.start <= at) - 1
  var rows = lay_out(app, passages[middle], columns)
  var cursor_row =
    rows.find_where(row => row.has_word(app.cursor)) else panic("a word is in its own passage")

  for passage in passages[middle + 1..] {
    if rows.size - cursor_row > reach { break }
    rows.append(lay_out(app, passage, columns))
  }

  for passage in reverse passages[..middle] {
    if cursor_row >= reach { break }
    above = lay_out(app, passage, columns)
    cursor_row += above.size
    rows = above + rows
  }

  (rows, cursor_row)
}

// Wraps one passage. A blank one still has a row.
fn lay_out(app: App, passage: Span, columns: Size) -> List<Row> {
  var first_word = app.review.scan.words.partition_point(word => word.head.start < passage.start)
  line = styled_line(app, passage, first_word)
  var rows = List<Row>(), row_start = 0, starts = line.word_starts[..]
  for runs in tui.wrap(line.runs, columns) {
    text = runs.map(run => run.text).join("")
    count = starts.partition_point(start => start < row_start + text.size)
    word_columns = starts[..count].map(start => tui.display_width(text[..start - row_start]))
    rows.push(Row { runs, first_word, word_columns })
    (first_word, row_start, starts) = (first_word + count, row_start + text.size, starts[count..])
  }

  if rows.is_empty() { rows.push(Row { runs: [], first_word, word_columns: [] }) }
  rows
}

// A passage as it's drawn. `word_starts` has byte offsets into the text of the runs.
type Line { runs: List<Run> = [], size: Size = 0, word_starts: List<Size> = [] }

fn Line.add(edit self, text: Str, style: Style = Style {}) {
  if text.is_empty() { return }
  @runs.push(Run { text, style })
  @size += text.size
}

// It starts one word early, since that word may be hyphenated onto this line.
fn styled_line(app: App, passage: Span, first_word: Size) -> Line {
  scan = app.review.scan
  var line = Line {}, at = passage.start
  for word in max(first_word - 1, 0)..scan.words.size {
    head = scan.words[word].head
    if head.start >= passage.end { break }
    for piece in app.review.pieces_of(word) {
      if not passage.start <= piece.span.start < passage.end { continue }
      line.add(scan.bytes[at..piece.span.start].utf8_lossy())
      if piece.span == head { line.word_starts.push(line.size) }
      line.add(visible(piece.text), word_style(app, word))
      at = piece.span.end
    }
  }

  line.add(scan.bytes[at..passage.end].utf8_lossy())
  line
}

// A word that was removed leaves a mark, so that the cursor can still be on it.
pub fn visible(text: Str) -> Str {
  if text.is_empty() { "‸" } else { text }
}

pub fn word_style(app: App, word: Size) -> Style {
  style = match app.review.doubt_at(word) {
    some(doubt) => if doubt.is_likely_error { likely_error_style } else { rare_style }
    none => if app.review.is_fixed(word) { fixed_style } else { Style {} }
  }

  Style { ..style, reverse: word == app.cursor }
}
