import ./helpers/scraps { Scraps, scanned_text }

fn words_in(bytes: [u8]) -> List<Text> {
  scan = Scan.new(copy bytes)
  List.filled_by(scan.words.size, word => "{scan.text_of(word)}")
}

test "punctuation and spaces aren't part of a word" {
  expect words_in("The mill, (built 1791) -- well-known!")
    == ["The", "mill", "built", "1791", "well", "known"]
  expect words_in("").is_empty() and words_in(" ...\n").is_empty()
}

test "apostrophes and specks belong to a word only when they're inside it" {
  expect words_in("'tis Ann's o’clock t|me | sons'") == ["tis", "Ann's", "o’clock", "t|me", "sons"]
}

test "accents stay with their word, and bytes that aren't UTF-8 end one" {
  expect words_in("café cafe\u{301}s") == ["café", "cafe\u{301}s"]
  expect words_in([0x93, 'a', 0xe9, 'b', 0xff]) == ["a", "b"]
}

test "each spelling is counted" {
  expect Scan.new(copy "the The the".bytes).spellings == [
    Spelling { text: "the", key: "the", count: 2 },
    Spelling { text: "The", key: "the", count: 1 },
  ]
}

test "lines may end in LF, CR LF or CR" {
  scan = Scan.new(copy "a\nb\r\nc\rd".bytes)
  expect scan.words.map(word => scan.line_number(word.head.start)) == [1, 2, 3, 4]
}

test "words come in order and never overlap, whatever the bytes" (noise: List<u8>, scraps: Scraps) {
  bytes = each(noise, noise + scanned_text(scraps))
  var end = 0
  for word in Scan.new(bytes).words {
    expect end <= word.head.start < word.head.end <= bytes.size
    end = word.head.end
    if word.tail is some(tail) {
      expect end < tail.start < tail.end <= bytes.size
      end = tail.end
    }
  }
}

test "a very long line is cut into passages after spaces" {
  expect Scan.new(copy "{"word ".repeat(2000)}\r\n".bytes).passages == [
    Span { start: 0, end: 8005 },
    Span { start: 8005, end: 10_000 },
    Span { start: 10_002, end: 10_002 },
  ]
}

test "a word that's hyphenated across lines is one word" {
  expect words_in("a settle{each("-", "¬", "- ")}{each("\n", "\r\n  ", "\r")}ment here")
    == ["a", "settlement", "here"]
  expect words_in("SETTLE-\nMENT vil-\n1age") == ["SETTLEMENT", "vil1age"]
}

test "other hyphens at the end of a line join nothing" {
  expect words_in("1861-\n65 Anglo-\nSaxon") == ["1861", "65", "Anglo", "Saxon"]
  expect words_in("so--\nthen end-\n\nnext last-\n") == ["so", "then", "end", "next", "last"]
}
