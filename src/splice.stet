// Puts replacements into a text, and leaves every other byte as it was.

// Puts `text` in place of the bytes from `start` up to `end`.
pub data Edit { start: Size, end: Size, text: List<u8> } where start <= end

pub fn is_line_break(byte: u8) -> Bool { byte == '\n' or byte == '\r' }

// Returns whether an edit is inside the text, and neither removes a line break nor adds one.
fn Edit.fits(self, original: [u8]) -> Bool {
  @end <= original.size
    and not original[@start..@end].any(is_line_break)
    and not @text.any(is_line_break)
}

pub fn splice(original: [u8], edits: [Edit]) -> List<u8> {
  require edits.all(each => each.fits(original))
  require every i in 1..edits.size { edits[i - 1].end <= edits[i].start }

  var spliced = List<u8>(), at: Size = 0
  for change in edits {
    spliced.extend(original[at..change.start])
    spliced.extend(change.text)
    at = change.end
  }

  spliced.extend(original[at..])
  spliced
}

test "edits may touch each other and the ends of the text" {
  edits = [
    Edit { start: 0, end: 2, text: copy "m".bytes },
    Edit { start: 2, end: 3, text: [] },
    Edit { start: 6, end: 7, text: copy "long".bytes },
  ]
  expect splice("rnx \r\nz", edits) == "m \r\nlong".bytes
}
