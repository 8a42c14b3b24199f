// What tests type, and how they read the screen.

// Returns the keys that correct the highlighted word by hand.
pub fn correct_to(fix: Str) -> Text { "e\x15{fix}\r" }

// Returns the side panel's confusions, as in "rn→m×2 b→h×1", or "nothing" while it only says what
// it's for.
pub fn learned(screen: Str) -> Text {
  rows = screen.lines().filter_map(row => row.cut_text("││").1?.replace(" ", ""))
  text = rows.map(row => row.replace("│", "")).filter(row => not row.is_empty()).join(" ")
  if text.starts_with("Asyoufix") and not text.contains("×") { "nothing" } else { text }
}

// Returns the first row of suggestions, as in "1 learn 2 team".
pub fn offers(screen: Str) -> Text {
  row = screen.lines().filter_map(each => each.strip_prefix("│ 1 ")).last() else return ""
  "1 {row.replace("│", "").words().list().join(" ")}"
}
