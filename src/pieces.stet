// Where a word's text goes on the page. A hyphenated word keeps its hyphen and its line break when
// it's fixed, so the correction has to be shared out between the two lines.
import ./confusion { align }
import ./scan { Scan, Span, Word }
import ./splice { Edit }

pub data Piece { span: Span, text: Text }

// Whether these are the text's two parts, with or without the hyphen that stands between them.
spec fn read_across_lines(first: [u8], second: [u8], text: [u8]) -> Bool {
  first + second == text or first + ['-'] + second == text
}

// Whether this edit replaces the word, or its part on one line, and nothing else.
pub spec fn replaces_part_of(change: Edit, word: Word) -> Bool {
  covers(change, word.head) or (word.tail is some(tail) and covers(change, tail))
}

// Whether the word reads `text` once these edits are made.
pub spec fn make_it_read(edits: [Edit], word: Word, text: [u8]) -> Bool {
  match word.tail {
    none => any whole in edits { covers(whole, word.head) and whole.text == text }
    some(tail) => any first in edits {
      covers(first, word.head) and any second in edits {
        covers(second, tail) and read_across_lines(first.text, second.text, text)
      }
    }
  }
}

// Whether no byte is replaced twice.
pub spec fn are_apart(edits: [Edit]) -> Bool {
  every i, one in edits {
    one.start < one.end
      and every j, other in edits { i == j or one.end <= other.start or other.end <= one.start }
  }
}

spec fn covers(change: Edit, span: Span) -> Bool {
  change.start == span.start and change.end == span.end
}

// Returns the edits that make the word with this index read `text`.
pub fn edits_of(scan: Scan, word: Size, text: Str) -> List<Edit> {
  claim make_it_read(result, scan.words[word], text)
  claim are_apart(result)
  claim every change in result { replaces_part_of(change, scan.words[word]) }

  pieces_of(scan, word, text).map(piece => Edit {
    start: piece.span.start,
    end: piece.span.end,
    text: copy piece.text.bytes,
  })
}

// Returns the one or two pieces of the word with this index, if it reads `text`.
pub fn pieces_of(scan: Scan, word: Size, text: Str) -> List<Piece> {
  (place, spelling) = (scan.words[word], scan.spelling_of(word))
  (some(tail), some(break_at)) =
    (place.tail, spelling.break_at) else return [Piece { span: place.head, text }]

  (first, second) = share_out(spelling.text, break_at, text)
  [Piece { span: place.head, text: first }, Piece { span: tail, text: second }]
}

// Cuts a correction where the scanned word was cut, leaving something on each line if it can. A
// hyphen that the reader typed at that place is the one that's already there.
fn share_out(scanned: Str, break_at: Size, correction: Str) -> (Str, Str) {
  claim read_across_lines(result.0, result.1, correction)

  var passed = 0, cut = 0
  for step in align(scanned, correction) {
    if passed >= break_at { break }
    (passed, cut) = (passed + step.seen.size, cut + step.meant.size)
  }

  chars = correction.char_list()
  if chars.size >= 2 {
    cut = cut.clamp(chars[0].utf8_size(), correction.size - chars[chars.size - 1].utf8_size())
  }

  (first, second) = (correction[..cut], correction[cut..])
  if first.strip_suffix("-") is some(rest) {
    (rest, second)
  } else {
    (first, second.trim_prefix("-"))
  }
}

test "the break stays between the same letters" {
  expect share_out("governrnent", 6, "government") == ("govern", "ment")
  expect share_out("cornrnon", 4, "common") == ("com", "mon")
  expect share_out("wellknovvn", 4, "well-known") == ("well", "known")
  expect share_out("farrn", 4, "farm") == ("far", "m") and share_out("xxyy", 2, "") == ("", "")
}

test "the hyphen at the line's end stands for only one that was typed" {
  expect share_out("millaxthe", 5, "mill--the") == ("mill", "-the")
}

test "no letter of a correction is lost" (head: Text, tail: Text, correction: Text) {
  (first, second) = share_out(head + tail, head.size, correction)
  expect "{first}{second}".replace("-", "") == correction.replace("-", "")
  expect correction.starts_with(first) and correction.ends_with(second)
}
