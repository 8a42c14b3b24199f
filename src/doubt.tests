import unicode
import ./scan { Scan }

// Returns the doubt about the first word of this text.
fn first_doubt(text: Str, word_list: Str = "") -> Doubt? {
  scan = Scan.new(copy text.bytes)
  doubt_about(scan.spellings[0], Lexicon.new(scan, [copy word_list.bytes]), Lessons {})
}

test "common words, numbers, initials and Roman numerals aren't doubted" {
  for word in "the The THE miller's o’clock 1791 22d 1860's J XIV".words() {
    expect first_doubt(word) is none
  }
}

test "a word in no list is doubted until the text has it three times" {
  expect first_doubt("Pruitt and Pruitt") == :rare
  expect first_doubt("Pruitt and Pruitt's PRUITT") is none
}

test "a word in the reader's list isn't doubted" {
  expect first_doubt("Pruitt's", word_list: "Wetherby\r\npruitt\r\n") is none
  expect first_doubt("B12", word_list: "B12") is none
}

test "digits and specks among letters are doubted, however often they appear" {
  expect first_doubt(each("1and 1and 1and", "18O2", "t|me")) == :stray_marks
}

test "a capital inside a word is doubted, unless that's the word's usual spelling" {
  expect first_doubt(each("tHe the", "THe", "McKay")) == :odd_capitals
  expect first_doubt(each("McKay McKay McKay's", "O'Hara O'Hara O'Hara")) is none
  expect first_doubt("McKay", word_list: "McKay") is none
}

test "a look-alike of a better known word is doubted, however often it appears" {
  expect first_doubt("tbe ".repeat(50)) == :misreading and first_doubt("cornrnon") == :misreading
  expect first_doubt("Harrnon Harmon Harmon") == :misreading
  expect first_doubt("Harmon Harmon Harmon Harrnon") is none
}

test "a hyphenated word is judged whole, or else as two words" {
  expect first_doubt(each("settle-\nment", "well-\nknown")) is none
  expect first_doubt("corn-\npany") == :misreading and first_doubt("well-\nknxwn") == :rare
}

test "a listed name only excuses its lower-case form if that looks like no other word" {
  expect first_doubt("horne", word_list: "Horne") == :misreading
  expect first_doubt("pruitt", word_list: "Pruitt") is none
}

test "a number in a heading isn't doubted, and a misreading doesn't pass for one" {
  expect first_doubt(each("4TH", "1860S", "MDCCXCI")) is none
  expect first_doubt("VVILL") == :misreading and first_doubt("1S") == :stray_marks
}

test "no ordinal or decade is doubted, in lower case or in capitals" {
  words = List.filled_by(124, number => "{number}{ordinal_ending(number)}")
    + List.filled_by(30, decade => "{1700 + decade * 10}s")
  for word in words {
    expect written.needs_no_vocabulary(word) and written.needs_no_vocabulary(unicode.upper(word))
  }
}

fn ordinal_ending(number: Size) -> Str {
  if number % 100 / 10 == 1 { "th" } else { ["th", "st", "nd", "rd"].get(number % 10) else "th" }
}

// Every Roman numeral below 5000, with the older "IIII" and "VIIII" too.
fn numerals() -> Set<Text> {
  var written_so_far = List.filled_by(5, count => "M".repeat(count))
  for digits in [
    ",C,CC,CCC,CD,CCCC,D,DC,DCC,DCCC,CM,DCCCC",
    ",X,XX,XXX,XL,XXXX,L,LX,LXX,LXXX,XC,LXXXX",
    ",I,II,III,IV,IIII,V,VI,VII,VIII,IX,VIIII",
  ] {
    written_so_far = written_so_far.flat_map(start => digits.split(',').map(end => start + end))
  }

  Set.of(written_so_far.filter(numeral => not numeral.is_empty()))
}

test "of the words in Roman letters, just the numerals need no vocabulary" {
  valid = numerals()
  for numeral in valid { expect written.needs_no_vocabulary(numeral) }

  var words: List<Text> = [""]
  for _ in 0..5 {
    words = words.flat_map(start => "IVXLCDM".char_list().map(letter => "{start}{letter}"))
    for word in words { expect written.needs_no_vocabulary(word) == valid.has(word) }
  }
}

test "a word is listed even if the line before it ends in a hyphen" {
  expect first_doubt("tannery", word_list: "sub-\ntannery\n") is none
}

test "a list gives just its words, whatever marks and line breaks are between them" {
  gap = each("", "-", "- ", "¬", "\u{ad}", ",", ".") + each(" ", "\t", "\n", "\r\n", "\r", "\n  ")
  list = "sub{gap}tannery{gap}"
  expect first_doubt(each("sub", "tannery"), word_list: list) is none
  expect first_doubt("subtannery", word_list: list) == :rare
}
