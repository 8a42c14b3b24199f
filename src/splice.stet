// Puts replacements into a text, and leaves every other byte as it was.

// Puts `text` in place of the bytes from `start` up to `end`.
pub data Edit { start: Size, end: Size, text: List<u8> } where start <= end

pub fn is_line_break(byte: u8) -> Bool { byte == '\n' or byte == '\r' }

// Returns whether an edit is inside the text, and neither removes a line break nor adds one.
fn Edit.fits(self, original: [u8]) -> Bool {
  @end <= original.size
    and not original[@start..@end].any(is_line_break)
    and not @text.any(is_line_break)
}

// Returns where the last edit ends.
spec fn reach(edits: [Edit]) -> Int { edits.last()?.end else 0 }

// Returns the text as far as the last edit: the original bytes before each edit, and then its own.
spec fn edited_part(original: [u8], edits: [Edit]) -> [u8] {
  last = edits.last() else return []
  earlier = edits[..edits.size - 1]
  edited_part(original, earlier) + (original.slice(reach(earlier), last.start) else []) + last.text
}

pub spec fn line_breaks(text: [u8]) -> [u8] { text.filter(byte => byte == '\n' or byte == '\r') }

pub fn splice(original: [u8], edits: [Edit]) -> List<u8> {
  require edits.all(each => each.fits(original))
  require every i in 1..edits.size { edits[i - 1].end <= edits[i].start }

  // Outside the edits, every byte is copied once, and in order.
  claim result == edited_part(original, edits) + original[reach(edits)..]
  claim if edits.is_empty() { result == original }

  // No line break is lost, added or changed to another kind.
  claim line_breaks(result) == line_breaks(original)

  var spliced = List<u8>(), at: Size = 0
  for done, change in edits {
    invariant at == reach(edits[..done]) and at <= original.size
    invariant spliced == edited_part(original, edits[..done])
    invariant line_breaks(spliced) == line_breaks(original[..at])

    spliced.extend(original[at..change.start])
    spliced.extend(change.text)
    at = change.end
  }

  spliced.extend(original[at..])
  spliced
}

test "edits may touch each other and the ends of the text" {
  edits = [
    Edit { start: 0, end: 2, text: copy "m".bytes },
    Edit { start: 2, end: 3, text: [] },
    Edit { start: 6, end: 7, text: copy "long".bytes },
  ]
  expect splice("rnx \r\nz", edits) == "m \r\nlong".bytes
}
