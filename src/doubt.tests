// Which words are flagged: at the start, after keeps and after fixes. capitals_flags.tests,
// joins.tests and suspects.tests have the rest.
import unicode
import server/scenarios
import ./helpers/machine { expect_copy, on_machine, open_text, press }
import ./helpers/reviews { flagged, review_of }
import ./scan { Scan }

// Returns the doubt about the first word of this text.
fn first_doubt(text: Str, word_list: Str = "") -> Doubt? {
  scan = Scan.new(copy text.bytes)
  doubt_about(scan.spellings[0], Lexicon.new(scan, [copy word_list.bytes]), Lessons {})
}

test "common words, numbers, initials and Roman numerals aren't doubted" {
  for word in "the The THE miller's o’clock 1791 22d 1860's J XIV".words() {
    expect first_doubt(word) is none
  }
}

test "a word in no list is doubted until the text has it three times" {
  expect first_doubt("Pruitt and Pruitt") == :rare
  expect first_doubt("Pruitt and Pruitt's PRUITT") is none
}

test "a word in the reader's list isn't doubted" {
  expect first_doubt("Pruitt's", word_list: "Wetherby\r\npruitt\r\n") is none
  expect first_doubt("B12", word_list: "B12") is none
}

test "digits and specks among letters are doubted, however often they appear" {
  expect first_doubt(each("1and 1and 1and", "18O2", "t|me")) == :stray_marks
}

test "a capital inside a word is doubted, unless that's the word's usual spelling" {
  expect first_doubt(each("tHe the", "THe", "McKay")) == :odd_capitals
  expect first_doubt(each("McKay McKay McKay's", "O'Hara O'Hara O'Hara")) is none
  expect first_doubt("McKay", word_list: "McKay") is none
}

test "a look-alike of a better known word is doubted, however often it appears" {
  expect first_doubt("tbe ".repeat(50)) == :misreading and first_doubt("cornrnon") == :misreading
  expect first_doubt("Harrnon Harmon Harmon") == :misreading
  expect first_doubt("Harmon Harmon Harmon Harrnon") is none
}

test "a hyphenated word is judged whole, or else as two words" {
  expect first_doubt(each("settle-\nment", "well-\nknown")) is none
  expect first_doubt("corn-\npany") == :misreading and first_doubt("well-\nknxwn") == :rare
}

test "a listed name only excuses its lower-case form if that looks like no other word" {
  expect first_doubt("horne", word_list: "Horne") == :misreading
  expect first_doubt("pruitt", word_list: "Pruitt") is none
}

test "a number in a heading isn't doubted, and a misreading doesn't pass for one" {
  expect first_doubt(each("4TH", "1860S", "MDCCXCI")) is none
  expect first_doubt("VVILL") == :misreading and first_doubt("1S") == :stray_marks
}

test "no ordinal or decade is doubted, in lower case or in capitals" {
  words = List.filled_by(124, number => "{number}{ordinal_ending(number)}")
    + List.filled_by(30, decade => "{1700 + decade * 10}s")
  for word in words {
    expect written.needs_no_vocabulary(word) and written.needs_no_vocabulary(unicode.upper(word))
  }
}

fn ordinal_ending(number: Size) -> Str {
  if number % 100 / 10 == 1 { "th" } else { ["th", "st", "nd", "rd"].get(number % 10) else "th" }
}

// Every Roman numeral below 5000, with the older "IIII" and "VIIII" too.
fn numerals() -> Set<Text> {
  var written_so_far = List.filled_by(5, count => "M".repeat(count))
  for digits in [
    ",C,CC,CCC,CD,CCCC,D,DC,DCC,DCCC,CM,DCCCC",
    ",X,XX,XXX,XL,XXXX,L,LX,LXX,LXXX,XC,LXXXX",
    ",I,II,III,IV,IIII,V,VI,VII,VIII,IX,VIIII",
  ] {
    written_so_far = written_so_far.flat_map(start => digits.split(',').map(end => start + end))
  }

  Set.of(written_so_far.filter(numeral => not numeral.is_empty()))
}

test "of the words in Roman letters, just the numerals need no vocabulary" {
  valid = numerals()
  for numeral in valid { expect written.needs_no_vocabulary(numeral) }

  var words: List<Text> = [""]
  for _ in 0..5 {
    words = words.flat_map(start => "IVXLCDM".char_list().map(letter => "{start}{letter}"))
    for word in words { expect written.needs_no_vocabulary(word) == valid.has(word) }
  }
}

test "a word is listed even if the line before it ends in a hyphen" {
  expect first_doubt("tannery", word_list: "sub-\ntannery\n") is none
}

test "a list gives just its words, whatever marks and line breaks are between them" {
  gap = each("", "-", "- ", "¬", "\u{ad}", ",", ".") + each(" ", "\t", "\n", "\r\n", "\r", "\n  ")
  list = "sub{gap}tannery{gap}"
  expect first_doubt(each("sub", "tannery"), word_list: list) is none
  expect first_doubt("subtannery", word_list: list) == :rare
}

test "a surname that's kept stops being flagged, however it's written" {
  var review = review_of("McKay met Pruitt. McKay's son left.")
  expect flagged(review) == ["McKay", "Pruitt", "McKay's"]
  review.decide(:keep(0))
  expect flagged(review) == ["Pruitt"] and review.flagged_count() == 1
}

test "a kept word is no longer flagged in other capitals, as a possessive or across lines" {
  forms = each(
    ["Pruitt", "PRUITT", "pruitt", "PruITT", "Pru-\nitt", "PRU-\r\n ITT"],
    ["O'Héa", "O’HÉA", "o'he\u{301}a"],
    ["Ζηκος", "ΖΗΚΟΣ", "ζηκος"],
  )
  endings = ["", "'s", "’S"]
  var review = review_of("{each(forms)}{each(endings)} Wetherby {each(forms)}{each(endings)}")
  expect flagged(review).size == 3
  review.decide(:keep(0))
  expect flagged(review) == ["Wetherby"] and review.flagged_count() == 1
}

test "a kept name isn't flagged in a heading that has two capitals for one of its letters" {
  names =
    each("Weiß WEISS", "Weiß WEISS-\nOWNED", "Weiß WEIS\u{ad}S", "WEISS Weiß", "Scoﬁeld SCOFIELD")
  var review = review_of(names)
  review.decide(:keep(0))
  expect flagged(review).is_empty()
}

test "keeping a surname doesn't hide a misreading that has the same letters" {
  var review = review_of("Mr. Horne went horne to HORNE")
  review.decide(:keep(1))
  expect flagged(review) == ["horne"]
  expect review.suggestions_at(3).any(suggestion => suggestion.text == "home")
  review.restore([:keep(3)])
  expect flagged(review).is_empty()
}

test "a frequent word is flagged once the reader has fixed it somewhere" {
  var review = review_of("Pruxtt Pruxtt Pruxtt and Pruitt")
  expect flagged(review) == ["Pruitt"]
  review.decide(:fix([0], "Pruitt"))
  expect flagged(review) == ["Pruxtt", "Pruxtt"]
}

test "fixing a common word doesn't put it in doubt elsewhere" {
  var review = review_of("be said it would be so")
  review.decide(:fix([0], "he"))
  expect flagged(review).is_empty()
}

test "dropping a possessive doesn't put the word itself in doubt" {
  var review = review_of("Pruitt's Pruitt Pruitt Pruitt's")
  review.decide(:fix([0], "Pruitts"))
  expect flagged(review).is_empty()
}

test "a name is flagged elsewhere once it's fixed, though its possessive was typed straight" {
  var review = review_of("Pruxtt’s Pruxtt’s Pruxtt")
  review.decide(:fix([0], "Pruitt's"))
  expect flagged(review) == ["Pruxtt’s", "Pruxtt"]
}

test "a fix flags a frequent word elsewhere just if it changed more than the possessive" {
  ending = each("'s", "’s", "'S")
  (name, typed_ending) = (each("Pruxtt", "Pruitt", "Pruxt"), each("'s", "’s", "’S", "s", "s'", ""))
  var review = review_of("Pruxtt{ending} Pruxtt{ending} PRUXTT")
  review.decide(:fix([0], name + typed_ending))

  // A fix of just the possessive's capital flags the one other place with that very spelling.
  is_recased =
    typed_ending is "'s" | "’s" | "’S" and typed_ending.last_bytes(1) != ending.last_bytes(1)
  expect review.flagged_count() == if name != "Pruxtt" { 2 } else if is_recased { 1 } else { 0 }
}

test "a confusion that's been fixed twice puts frequent words in doubt, until it's undone" {
  var review = review_of("loolc talce boolc boolc boolc")
  review.decide(:fix([0], "look"))
  expect flagged(review) == ["talce"]
  review.decide(:fix([1], "take"))
  expect flagged(review) == ["boolc", "boolc", "boolc"]
  _ = review.undo()
  expect flagged(review) == ["talce"]
}

// A confusion of each shape that no look-alike covers, and a name before and after it's put right.
table Taught  | seen: Str | meant: Str | misread: Str | right: Str {
  one_for_one | "g"       | "q"        | "Marguand"   | "Marquand"
  two_for_one | "lc"      | "k"        | "Lcimball"   | "Kimball"
  one_for_two | "w"       | "vv"       | "Sawides"    | "Savvides"
  extra       | "j"       | ""         | "Pruittj"    | "Pruitt"
  missing     | ""        | "é"        | "Duprs"      | "Duprés"
  one_of_two  | "lc"      | "k"        | "Alcolc"     | "Alcok"
  everywhere  | "lc"      | "k"        | "Lcirlcby"   | "Kirkby"
  overlapping | "ll"      | "u"        | "Alllby"     | "Aluby"
}

// Returns the decisions that fix this confusion in so many other words.
fn Taught.fixes(self, times: Size) -> Text { "xq{@seen}q>xq{@meant}q ".repeat(times) }

test "a frequent name is a likely error just if three fixes make it another word of the text" {
  (taught, times, count) = (each(Taught.all), each(2, 3), each(0, 1, 5))
  other = each("{taught.right} ", "{unicode.upper(taught.right)}'S ")
  text = "{taught.misread} ".repeat(3) + other.repeat(count)
  review = review_of("xq{taught.seen}q ".repeat(3 - times) + text, taught.fixes(times))
  expect review.doubt_at(3)?.is_likely_error == if times == 3 and count > 0 { true } else { none }
}

test "three fixes put no listed or kept name in doubt" {
  taught = each(Taught.all)
  text = "{taught.misread} {taught.right}"
  expect review_of(text, taught.fixes(3), taught.misread).doubt_at(3) is none

  var review = review_of(text, taught.fixes(3))
  expect review.doubt_at(3)?.is_likely_error == true
  review.decide(:keep(3))
  expect review.doubt_at(3) is none
}

test "a name is offered whether or not three fixes put it in doubt" {
  taught = each(Taught.all)
  text = "{taught.misread}x {"{taught.misread} ".repeat(each(1, 3))}{each("", taught.right)}"
  review = review_of(text, taught.fixes(3))
  expect review.suggestions_at(3).any(suggestion => suggestion.text == taught.misread)
}

test "three fixes flag a surname that's misread more often than not" with scenarios {
  on_machine(() => {
    process = open_text("The rnan had sorne tirne. Harrnon and Harrnon and Harrnon met Harmon.")
    press(process, "\r\r", " 2 doubtful")
    press(process, "\r", " 4 doubtful")
    press(process, "u", " 2 doubtful")
    press(process, "\r\ra", " 0 doubtful")
    expect_copy(process, "", "The man had some time. Harmon and Harmon and Harmon met Harmon.")
  })
}
