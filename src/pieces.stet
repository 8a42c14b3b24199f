// Where a word's text goes on the page. A hyphenated word keeps its hyphen and its line break when
// it's fixed, so the correction has to be shared out between the two lines.
import ./confusion { Confusion, align, confusions_between, confusions_between_halves }
import ./scan { Scan, Span, Spelling, Word, hyphens }
import ./splice { Edit }
import ./written { fold }

pub data Piece { span: Span, text: Text }

// Whether these are the text's two parts, with or without the hyphen that stands between them.
spec fn read_across_lines(first: [u8], second: [u8], text: [u8]) -> Bool {
  first + second == text or any hyphen in hyphens { first + hyphen + second == text }
}

// Whether this edit replaces the word, or its part on one line, and nothing else.
pub spec fn replaces_part_of(change: Edit, word: Word) -> Bool {
  covers(change, word.head) or (word.tail is some(tail) and covers(change, tail))
}

// Whether the word reads `text` once these edits are made.
pub spec fn make_it_read(edits: [Edit], word: Word, text: [u8]) -> Bool {
  match word.tail {
    none => any whole in edits { covers(whole, word.head) and whole.text == text }
    some(tail) => any first in edits {
      covers(first, word.head) and any second in edits {
        covers(second, tail) and read_across_lines(first.text, second.text, text)
      }
    }
  }
}

// Whether no byte is replaced twice.
pub spec fn are_apart(edits: [Edit]) -> Bool {
  every i, one in edits {
    one.start < one.end
      and every j, other in edits { i == j or one.end <= other.start or other.end <= one.start }
  }
}

spec fn covers(change: Edit, span: Span) -> Bool {
  change.start == span.start and change.end == span.end
}

// Returns the edits that make the word with this index read `text`.
pub fn edits_of(scan: Scan, word: Size, text: Str) -> List<Edit> {
  claim make_it_read(result, scan.words[word], text)
  claim are_apart(result)
  claim every change in result { replaces_part_of(change, scan.words[word]) }

  pieces_of(scan, word, text).map(piece => Edit {
    start: piece.span.start,
    end: piece.span.end,
    text: copy piece.text.bytes,
  })
}

// Returns the one or two pieces of the word with this index, if it reads `text`.
pub fn pieces_of(scan: Scan, word: Size, text: Str) -> List<Piece> {
  (place, spelling) = (scan.words[word], scan.spelling_of(word))
  (some(tail), some(break_at)) =
    (place.tail, spelling.break_at) else return [Piece { span: place.head, text }]

  (first, second) = share_out(spelling.text, break_at, text)
  [Piece { span: place.head, text: first }, Piece { span: tail, text: second }]
}

// Returns the scanner's mistakes that this correction of a word puts right. The hyphen at its
// line's end is part of none.
pub fn confusions_in(spelling: Spelling, correction: Str) -> List<Confusion> {
  scanned = spelling.text
  if spelling.break_at is some(at) and typed_hyphen(scanned, at, correction) is some(hyphen) {
    return confusions_between_halves(
      (fold(scanned[..at]), fold(scanned[at..])),
      (fold(correction[..hyphen.start]), fold(correction[hyphen.end..])),
    )
  }

  confusions_between(fold(scanned), fold(correction))
}

// Returns a correction's parts on the two lines.
fn share_out(scanned: Str, break_at: Size, correction: Str) -> (Str, Str) {
  claim read_across_lines(result.0, result.1, correction)

  if typed_hyphen(scanned, break_at, correction) is some(hyphen) {
    return (correction[..hyphen.start], correction[hyphen.end..])
  }

  cut = matching_cut(scanned, break_at, correction)
  (correction[..cut], correction[cut..])
}

// Returns where a correction has the hyphen that's already at the line's end, if it has it.
//
// A letter that was left as scanned is lost to both halves if it lies between the two hyphens. So
// none does, if the halves keep as many as the whole word. Failing that, a hyphen right at the cut
// still can't be an addition, or the copy would have two in a row.
fn typed_hyphen(scanned: Str, break_at: Size, correction: Str) -> Span? {
  claim if result is some(hyphen) { is_hyphen_at(correction, hyphen) }

  typed = hyphens_in(correction)
  if typed.is_empty() { return none }

  cut = matching_cut(scanned, break_at, correction)
  nearest_first = typed.sorted_by(hyphen => max(hyphen.start - cut, cut - hyphen.end))
  kept = kept_chars(scanned, correction)
  nearest_first.first_where(hyphen => {
    in_first = kept_chars(scanned[..break_at], correction[..hyphen.start])
    in_first + kept_chars(scanned[break_at..], correction[hyphen.end..]) >= kept
  }) else nearest_first.first_where(hyphen => hyphen.start <= cut <= hyphen.end)
}

spec fn is_hyphen_at(text: [u8], span: Span) -> Bool {
  span.end <= text.size and any hyphen in hyphens { text[span.start..span.end] == hyphen }
}

fn hyphens_in(text: Str) -> List<Span> {
  claim every span in result { is_hyphen_at(text, span) }

  var found = List<Span>()
  for start in 0..text.size {
    if hyphens.first_where(each => text.bytes[start..].starts_with(each)) is some(hyphen) {
      found.push(Span { start, end: start + hyphen.size })
    }
  }

  found
}

// Counts the characters that a correction leaves as they were scanned, but for their capitals.
fn kept_chars(scanned: Str, correction: Str) -> Size {
  align(fold(scanned), fold(correction)).count(step => step.seen == step.meant)
}

// Returns the place in a correction where the scanned word was cut, leaving something on each line
// if it can.
fn matching_cut(scanned: Str, break_at: Size, correction: Str) -> Int {
  var passed = 0, cut = 0
  for step in align(scanned, correction) {
    if passed >= break_at { break }
    (passed, cut) = (passed + step.seen.size, cut + step.meant.size)
  }

  chars = correction.char_list()
  if chars.size < 2 { return cut }
  cut.clamp(chars[0].utf8_size(), correction.size - chars[chars.size - 1].utf8_size())
}

test "the break stays between the same letters" {
  expect share_out("governrnent", 6, "government") == ("govern", "ment")
  expect share_out("cornrnon", 4, "common") == ("com", "mon")
  expect share_out("wellknovvn", 4, "well-known") == ("well", "known")
  expect share_out("farrn", 4, "farm") == ("far", "m") and share_out("xxyy", 2, "") == ("", "")
}

test "the hyphen at the line's end stands for only one that was typed" {
  expect share_out("millaxthe", 5, "mill--the") == ("mill", "-the")
}

test "of two typed hyphens with no scanned letter between, the line breaks at the nearer" {
  expect share_out("sonlaw", 3, "son-in-law") == ("son", "in-law")
  expect share_out("sonmlaw", 4, "son-in-law") == ("son-in", "law")
  expect share_out("soninlaw", 5, "son-in-law") == ("son-in", "law")
}

test "a confusion may lie across the line's end, but not across the typed hyphen" {
  (scanned, break_at, fix, expected) = each(
    ("farrnhouse", 3, "farm-house", "rn>m"),
    ("farrnhouse", 4, "farm-house", "rn>m"),
    ("nortcast", 4, "north-east", ">h c>e"),
    ("xqztvvv", 4, "north-east", ""),
  )
  found = confusions_in(Spelling { ..Spelling.of(scanned), break_at }, fix)
  expect found.map(step => "{step.seen}>{step.meant}").join(" ") == expected
  expect share_out(scanned, break_at, fix) == (fix.cut('-').0, fix.cut('-').1 else "")
}

test "no letter of a correction is lost" (head: Text, tail: Text, correction: Text) {
  (first, second) = share_out(head + tail, head.size, correction)
  expect ([""] + hyphens).any(hyphen => "{first}{hyphen}{second}" == correction)
}
