// The scanned text, and where its words are. A Scan never changes.
//
// The text is kept as bytes, so that whatever isn't UTF-8 survives too. Such bytes are never part
// of a word.
import unicode
import ./written { is_apostrophe, is_speck, is_word_char }

// A passage ends at the first space after this many bytes.
const passage_bytes = 8000

const blanks = ascii_set(" \t")

const soft_hyphen = "\u{ad}"

// Each of these is a hyphen where it ends a line.
pub const hyphens: List<Text> = ["-", "\u{2010}", soft_hyphen, "¬"]

// The bytes from `start` up to `end`.
pub data Span { start: Size, end: Size } where start <= end

// A word that's hyphenated across lines has a `tail` on the second. The hyphen and the line break
// are in neither span. `spelling` is an index into the Scan's spellings.
pub data Word { head: Span, tail: Span?, spelling: Size }

pub fn Word.spans(self) -> List<Span> {
  if @tail is some(tail) { [@head, tail] } else { [@head] }
}

// One way that a word is written, and how many times the text has it. If it's hyphenated across
// lines, `text` has both parts joined, and `break_at` is the size of the first.
pub data Spelling { text: Text, break_at: Size? = none, key: Text, count: Size }

// Returns a spelling that isn't counted as one of the text's.
pub fn Spelling.of(text: Str) -> Spelling { Spelling { text, key: written.key_of(text), count: 0 } }

pub type Scan {
  pub readonly bytes: List<u8>,
  pub readonly words: List<Word>,
  pub readonly spellings: List<Spelling>,
  // The lines without their endings. A very long one is cut into several, so that drawing a screen
  // never has to lay all of it out.
  pub readonly passages: List<Span>,
  line_starts: List<Size>,
}
  // Each word's spans hold its spelling, the words are in order, and none overlaps another.
  claim every word in @words { is_spelled_at(@bytes, @spellings, word) }
  claim are_in_order(@words)
  claim every spelling in @spellings { spelling.key == written.key_of(spelling.text) }

spec fn is_spelled_at(bytes: [u8], spellings: [Spelling], word: Word) -> Bool {
  spelling = spellings.get(word.spelling) else return false
  head = word.head
  head.start < head.end <= bytes.size and match word.tail {
    none => spelling.break_at is none and spelling.text.bytes == bytes[head.start..head.end]
    some(tail) => head.end < tail.start < tail.end <= bytes.size
      and spelling.break_at is some(break_at)
      and break_at == head.end - head.start
      and spelling.text.bytes == bytes[head.start..head.end] + bytes[tail.start..tail.end]
  }
}

spec fn are_in_order(words: [Word]) -> Bool {
  every later in 0..words.size {
    every earlier in 0..later { end_of(words[earlier]) <= words[later].head.start }
  }
}

spec fn end_of(word: Word) -> Int { (word.tail else word.head).end }

pub fn Scan.new(take bytes: List<u8>) -> Scan {
  claim result.bytes == old bytes

  var words = List<Word>(), spellings = List<Spelling>(), indexes = Map<(Text, Size?), Size>()
  var at: Size = 0
  while next_span(bytes, at) is some(head) {
    invariant every word in words { is_spelled_at(bytes, spellings, word) and end_of(word) <= at }
    invariant are_in_order(words)
    invariant every each in spellings { each.key == written.key_of(each.text) }
    invariant every found, index in indexes {
      index < spellings.size and found == (spellings[index].text, spellings[index].break_at)
    }

    tail = continuation(bytes, head)
    var text: Text = text_in(bytes, head), break_at: Size? = none
    if tail is some(span) { (break_at, text) = (text.size, text + text_in(bytes, span)) }

    spelling = indexes.get_or_insert((text, break_at), spellings.size)
    if spelling == spellings.size {
      spellings.push(Spelling { text, break_at, key: written.key_of(text), count: 0 })
    }

    spellings[spelling].count += 1
    words.push(Word { head, tail, spelling })
    at = (tail else head).end
  }

  line_starts = find_line_starts(bytes)
  passages = find_passages(bytes, line_starts)
  Scan { bytes, words, spellings, passages, line_starts }
}

pub fn Scan.spelling_of(self, word: Size) -> read Spelling { @spellings[@words[word].spelling] }

// Returns the word with this index, as it was scanned.
pub fn Scan.text_of(self, word: Size) -> Str { @spelling_of(word).text }

// The span has to be one of a word's.
pub fn Scan.text_at(self, span: Span) -> Str { text_in(@bytes, span) }

// Returns whether only soft hyphens, or a hyphen at a line's end, part this word from the next.
pub fn Scan.runs_on_after(self, word: Size) -> Bool {
  next = @words.get(word + 1) else return false
  var end = (@words[word].tail else @words[word].head).end
  if after_line_end_hyphen(@bytes, end) == next.head.start { return true }

  while @bytes[end..].starts_with(soft_hyphen) { end += soft_hyphen.size }
  end == next.head.start
}

// Returns the number of the line that holds this byte, counting from 1.
pub fn Scan.line_number(self, at: Size) -> Size {
  @line_starts.partition_point(start => start <= at)
}

fn has_word_char(bytes: [u8], at: Int) -> Bool {
  bytes.decode_char(at) is some((char, _)) and is_word_char(char)
}

// Returns the first word that starts at `from` or later.
fn next_span(bytes: [u8], from: Size) -> Span? {
  claim if result is some(span) { from <= span.start < span.end <= bytes.size }

  var start = from
  while start < bytes.size and not has_word_char(bytes, start) { start += 1 }
  if start >= bytes.size { return none }

  var end = start
  while bytes.decode_char(end) is some((char, size)) {
    is_joiner = (is_apostrophe(char) or is_speck(char)) and has_word_char(bytes, end + size)
    if not is_word_char(char) and not is_joiner { break }
    end += size
  }

  Span { start, end }
}

// Returns the rest of a word that's hyphenated at the end of its line. "1861-" and "65" aren't one
// word, and nor are "Anglo-" and "Saxon".
fn continuation(bytes: [u8], head: Span) -> Span? {
  claim if result is some(tail) { head.end < tail.start < tail.end <= bytes.size }

  start = try after_line_end_hyphen(bytes, head.end)
  if not has_word_char(bytes, start) { return none }

  tail = try next_span(bytes, start)
  (first, second) = (text_in(bytes, head).char_list(), text_in(bytes, tail).char_list())
  if not first.any(unicode.is_letter) or not second.any(unicode.is_letter) { return none }
  if unicode.is_upper(second[0]) and first.any(unicode.is_lower) { none } else { tail }
}

// If there's a hyphen here that ends its line, returns where the next line's text starts.
fn after_line_end_hyphen(bytes: [u8], at: Size) -> Size? {
  hyphen = try hyphens.first_where(each => bytes[at..].starts_with(each))
  line_end = bytes.skip(at + hyphen.size, blanks)
  ending = try ["\r\n", "\n", "\r"].first_where(each => bytes[line_end..].starts_with(each))
  bytes.skip(line_end + ending.size, blanks)
}

fn text_in(bytes: [u8], span: Span) -> Str {
  bytes[span.start..span.end].utf8() else panic("a word is made of whole characters")
}

// Lines may end in LF, CR LF or CR.
fn find_line_starts(bytes: [u8]) -> List<Size> {
  var starts: List<Size> = [0]
  for at, byte in bytes {
    if byte == '\n' or (byte == '\r' and bytes.get(at + 1) != '\n') { starts.push(at + 1) }
  }

  starts
}

fn find_passages(bytes: [u8], line_starts: [Size]) -> List<Span> {
  var passages = List<Span>()
  for line, line_start in line_starts {
    var start = line_start, end = line_starts.get(line + 1) else bytes.size
    while end > start and bytes[end - 1] is '\n' | '\r' { end -= 1 }
    while end - start > passage_bytes {
      space = bytes[start + passage_bytes..end].find(' ') else break
      passages.push(Span { start, end: start + passage_bytes + space + 1 })
      start += passage_bytes + space + 1
    }

    passages.push(Span { start, end })
  }

  passages
}
